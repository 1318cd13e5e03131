// The rows of the table of a class's results.
import fields
import ../../share/traverse { Meters, Percent }
import ../../src/results { Newest, StudentResult }
import ../../src/sheet { Status }
import ./words

pub data ResultRow {
  id: Text,
  name: Text,
  email: Text,
  status: Status,
  is_late: Bool,
  versions: Int?,
  gap: Meters?,
  error: Percent?,
  finding: Text,
  handed_in: Moment?,
}

pub ResultRow is fields.Fields

pub fn ResultRow.new(student: StudentResult) -> ResultRow {
  StudentResult { id, name, email, status, is_late, newest } = student
  ResultRow {
    id,
    name,
    email,
    status,
    is_late,
    versions: newest?.number,
    gap: newest?.traverse.gap(),
    error: newest?.traverse.gap_percent(),
    finding: if newest is some(version) { finding(version) } else { "" },
    handed_in: newest?.handed_in,
  }
}

fn finding(version: Newest) -> Text {
  if version.closes { return "Closes" }
  if version.suspects.is_empty() {
    "Unexplained gap"
  } else {
    "Suspect {words.legs(version.suspects)}"
  }
}
