// How the whole class is doing, for instructors.
import server/backend { Staff }
import server/members { Member }
import ../share/traverse { Traverse }
import ./access
import ./account
import ./exercise { Brief }
import ./roles
import ./sheet { Sheet, Status }
import ./state { database, State }
import ./suspects
import ./tolerance { Tolerance }

pub data Results { exercise: Brief, tolerance: Text, students: List<StudentResult> }

pub data StudentResult {
  key id: Text,
  name: Text,
  email: Text,
  status: Status,
  is_late: Bool,
  newest: Newest?,
}

// A sheet's newest version.
pub data Newest {
  number: Int,
  handed_in: Moment,
  traverse: Traverse,
  closes: Bool,
  suspects: List<Int>,
}

export query for_exercise(staff: Staff, id: Text) -> Results {
  gather(database.state(), database.members().list().items, staff, id)
}

fn gather(db: State, everyone: [Member], staff: Staff, id: Str) -> Results {
  exercise = access.find_exercise(db, id)
  tolerance = access.tolerance_of(db, staff, id)
  var sheets = access.sheets_to_review(db, staff, id), students = List<StudentResult>()
  for member in everyone {
    if not sheets.has(member.id) and not owes_sheets(member) { continue }
    sheet = sheets.swap_remove(member.id) else Sheet {}
    students.push(StudentResult {
      id: member.id,
      name: account.name_of(db, member.id),
      email: member.name,
      status: sheet.status(),
      is_late: sheet.is_late(exercise.due),
      newest: newest_of(sheet, tolerance),
    })
  }

  Results { exercise: exercise.brief(id), tolerance: tolerance.label(), students }
}

fn owes_sheets(member: Member) -> Bool {
  not member.disabled and not roles.is_instructor(member.role)
}

fn newest_of(sheet: Sheet, tolerance: Tolerance) -> Newest? {
  version = try sheet.versions.last()
  finding = suspects.examine(version.traverse, tolerance)
  Newest {
    number: sheet.versions.size,
    handed_in: version.handed_in,
    traverse: version.traverse,
    closes: finding.closes,
    suspects: finding.suspects,
  }
}
