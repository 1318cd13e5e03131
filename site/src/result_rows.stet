// The rows of the table of a class's results, on the screen and in a spreadsheet.
import csv
import fields
import ../../share/traverse { Meters, Percent }
import ../../src/comparison { Summary }
import ../../src/results { Newest, StudentResult }
import ../../src/sheet { Status }
import ./words

pub data ResultRow {
  id: Text,
  name: Text,
  email: Text,
  status: Status,
  is_late: Bool,
  lateness: Text,  // The badge's word, since the table's search doesn't read a Bool.
  versions: Int?,
  gap: Meters?,
  error: Percent?,
  finding: Text,
  course: Text,
  handed_in: Moment?,
}

pub ResultRow is fields.Fields

pub fn ResultRow.new(student: StudentResult) -> ResultRow {
  StudentResult { id, name, email, status, is_late, newest } = student
  ResultRow {
    id,
    name,
    email,
    status,
    is_late,
    lateness: if is_late { words.late } else { "" },
    versions: newest?.number,
    gap: newest?.traverse.gap(),
    error: newest?.traverse.gap_percent(),
    finding: if newest is some(version) { finding(version) } else { "" },
    course: if newest?.comparison is some(summary) { against_course(summary) } else { "" },
    handed_in: newest?.handed_in,
  }
}

fn finding(version: Newest) -> Text {
  if version.closes { return "Closes" }
  if version.suspects.is_empty() {
    "Unexplained gap"
  } else {
    "Suspect {words.legs(version.suspects)}"
  }
}

fn against_course(summary: Summary) -> Text {
  match summary {
    :other_count(legs, course_legs) => "{legs} legs, not {course_legs}"
    :off_legs(off) => if off.is_empty() {
      "Matches"
    } else {
      "{words.capitalized(words.legs(off))} off"
    }
  }
}

const headings: List<Text> = [
  "Student", "Email", "Status", "Late", "Versions", "Gap (m)", "Closure error (%)", "Finding",
  "Course",
]

pub fn spreadsheet(rows: [ResultRow]) -> Text {
  var writer = csv.Writer.for_people(',', [:words, :words])
  writer.write_row(headings)
  for row in rows {
    writer.write_row([
      row.name,
      row.email,
      words.status(row.status),
      if row.is_late { "Yes" } else { "No" },
      row.versions.map(count => "{count}") else "",
      row.gap.map(gap => "{gap}") else "",
      row.error.map(error => "{error}") else "",
      row.finding,
      row.course,
    ])
  }

  // Without the byte-order mark, Excel garbles names that have accents.
  "\u{feff}{writer.take_text()}"
}
