// How the whole class is doing, for instructors.
import server/backend { Staff }
import server/members { Member }
import ../share/course { Course }
import ../share/traverse { Traverse }
import ./access
import ./account
import ./comparison { Summary }
import ./exercise { Brief }
import ./roles
import ./sheet { Sheet, Status }
import ./state { database, State }
import ./suspects
import ./tolerance { Tolerance }

pub data Results {
  exercise: Brief,
  tolerance: Text,
  has_course: Bool,
  students: List<StudentResult>,
}

pub data StudentResult {
  key id: Text,
  name: Text,
  email: Text,
  status: Status,
  is_late: Bool,
  newest: Newest?,
}

// A sheet's newest version.
pub data Newest {
  number: Int,
  handed_in: Moment,
  traverse: Traverse,
  closes: Bool,
  suspects: List<Int>,
  comparison: Summary?,
}

spec fn StudentResult.reports(self, sheet: Sheet, due: Moment?, tolerance: Tolerance) -> Bool {
  if @status != sheet.status() or @is_late != sheet.is_late(due) { return false }
  kept = sheet.versions.last() else return @newest is none
  @newest is some(shown)
    and shown.number == sheet.versions.size
    and shown.handed_in == kept.handed_in
    and shown.traverse == kept.traverse
    and shown.closes == tolerance.allows(kept.traverse)
    and shown.suspects == suspects.find(kept.traverse, tolerance)
}

spec fn Newest.is_compared_with(self, course: Course?) -> Bool {
  measured = course else return @comparison is none
  match comparison.compare(@traverse, measured) {
    :matched(found) => @comparison is some(:off_legs(off)) and off == found.off_legs
    :other_count(legs, course_legs) => @comparison == some(:other_count(legs, course_legs))
  }
}

export query for_exercise(staff: Staff, id: Text) -> Results {
  claim if succeeds { roles.is_instructor(staff.role) }
  claim if succeeds {
    any gather(_, _, asker, asked) returned gathered {
      asker.id == staff.id and asked == id and gathered == result
    }
  }

  gather(database.state(), database.members().list().items, staff, id)
}

fn gather(db: State, everyone: [Member], staff: Staff, id: Str) -> Results {
  claim if db.is_valid() {
    succeeds == (roles.is_instructor(staff.role) and db.exercises.row(id) is not none)
  }

  // Each row is about that student's own sheet, by this exercise's tolerance.
  claim if succeeds {
    db.exercises.row(id) is some(set)
      and db.saved_tolerance(id) is some(chosen)
      and result.tolerance == chosen.label()
      and every row in result.students {
        row.id == staff.id or row.reports(db.saved_sheet(id, row.id), set.due, chosen)
      }
  }

  // And by this exercise's course, if it has one.
  claim if succeeds {
    result.has_course == (db.saved_course(id) is not none) and every row in result.students {
      if row.newest is some(shown) { shown.is_compared_with(db.saved_course(id)) }
    }
  }

  // No sheet waits unseen, and no student is left out who still has to hand one in.
  claim if succeeds {
    every member in everyone {
      if member.id != staff.id
          and (db.sheets.row((id, member.id)) is not none
            or (member.role == 0 and not member.disabled)) {
        any row in result.students { row.id == member.id }
      }
    }
  }

  // A student who is made an instructor isn't shown their own suspects.
  claim if succeeds {
    every row in result.students { row.id != staff.id or row.newest is none }
  }

  exercise = access.find_exercise(db, id)
  tolerance = access.tolerance_of(db, staff, id)
  course = access.course_of(db, staff, id)
  sheets = access.sheets_to_review(db, staff, id)
  var students = List<StudentResult>()
  for member in everyone {
    if not sheets.has(member.id) and not owes_sheets(member) { continue }
    sheet = sheets.get(member.id) else Sheet {}
    students.push(StudentResult {
      id: member.id,
      name: account.name_of(db, member.id),
      email: member.name,
      status: sheet.status(),
      is_late: sheet.is_late(exercise.due),
      newest: newest_of(sheet, tolerance, course),
    })
  }

  Results {
    exercise: exercise.brief(id),
    tolerance: tolerance.label(),
    has_course: course is not none,
    students,
  }
}

fn owes_sheets(member: Member) -> Bool {
  not member.disabled and not roles.is_instructor(member.role)
}

fn newest_of(sheet: Sheet, tolerance: Tolerance, course: Course?) -> Newest? {
  version = try sheet.versions.last()
  finding = suspects.examine(version.traverse, tolerance)
  Newest {
    number: sheet.versions.size,
    handed_in: version.handed_in,
    traverse: version.traverse,
    closes: finding.closes,
    suspects: finding.suspects,
    comparison: course.map(measured => comparison.compare(version.traverse, measured).summary()),
  }
}
