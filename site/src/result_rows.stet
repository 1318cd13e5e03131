// The rows of the table of a class's results, on the screen and in a spreadsheet.
import csv
import fields
import ../../share/traverse { Meters, Percent, Traverse }
import ../../src/comparison { Summary }
import ../../src/results { Newest, StudentResult }
import ../../src/sheet { Status }
import ./csv_file
import ./words

// All that a row shows. The fields from `versions` on are about the newest version, if there is
// one.
pub data ResultRow {
  id: Text,
  name: Text,
  email: Text,
  status: Status,
  lateness: Text?,  // The badge's word, since the table's search doesn't read a Bool.
  versions: Int?,
  gap: Meters?,
  error: Percent?,
  finding: Text,
  course: Text,
  handed_in: Moment?,
  traverse: Traverse?,
  tone: Literal?,
}

// These are only drawn, so the table needn't read them to sort or search.
pub ResultRow is fields.Fields { skip traverse, tone }

pub fn ResultRow.is_late(self) -> Bool { @lateness is not none }

pub fn ResultRow.new(student: StudentResult) -> ResultRow {
  StudentResult { id, name, email, status, is_late, newest } = student
  ResultRow {
    id,
    name,
    email,
    status,
    lateness: if is_late { words.late } else { none },
    versions: newest?.number,
    gap: newest?.traverse.gap(),
    error: newest?.traverse.gap_percent(),
    finding: if newest is some(version) { finding(version) } else { "" },
    course: if newest?.comparison is some(summary) { against_course(summary) } else { "" },
    handed_in: newest?.handed_in,
    traverse: newest?.traverse,
    tone: newest.map(version => words.tone(version.closes, version.suspects)),
  }
}

fn finding(version: Newest) -> Text {
  if version.closes { return "Closes" }
  if version.suspects.is_empty() {
    "Unexplained gap"
  } else {
    "Suspect {words.legs(version.suspects)}"
  }
}

fn against_course(summary: Summary) -> Text {
  match summary {
    :other_count(legs, course_legs) => "{legs} legs, not {course_legs}"
    :off_legs(off) => if off.is_empty() {
      "Matches"
    } else {
      "{words.capitalized(words.legs(off))} off"
    }
  }
}

const headings: List<Text> = [
  "Student", "Email", "Status", "Late", "Versions", "Gap (m)", "Closure error (%)", "Finding",
  "Course",
]

// Students choose their own names, so these cells are quoted, and none is left as a formula.
pub fn spreadsheet(rows: [ResultRow]) -> Text {
  csv_file.text(
    csv.Writer.for_people(',', [:words, :words]),
    headings,
    rows.map(row => row.cells()),
  )
}

fn ResultRow.cells(self) -> List<Text> {
  [
    @name,
    @email,
    words.status(@status),
    if @is_late() { "Yes" } else { "No" },
    @versions.map(count => "{count}") else "",
    @gap.map(gap => "{gap}") else "",
    @error.map(error => "{error}") else "",
    @finding,
    @course,
  ]
}
