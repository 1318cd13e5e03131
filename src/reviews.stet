// Instructors look over a sheet, and accept it or return some of its legs.
import calls { Seen }
import server/backend { Staff, Tx }
import server/private_rows { Private }
import ../share/course { Course }
import ./access
import ./account
import ./comparison { Comparison }
import ./exercise { Brief, Remarks }
import ./history { History }
import ./roles
import ./sheet { Decision, Sheet, Verdict }
import ./state { State }
import ./suspects { Finding }
import ./tolerance { Tolerance }

// What a decision rests on. If any of it has changed, the instructor has to look again.
pub data Basis { revision: Int, tolerance: Text, course: Course? }

fn Basis.new(sheet: Sheet, tolerance: Tolerance, course: Course?) -> Basis {
  Basis { revision: sheet.revision(), tolerance: tolerance.label(), course }
}

// There's a finding for each version, and a comparison too if the exercise has a course.
pub data Review {
  exercise: Brief,
  student_id: Text,
  student: Text,
  history: History,
  findings: List<Finding>,
  comparisons: List<Comparison>,
  basis: Basis,
}

export query one(staff: Staff, db: State, exercise_id: Text, student_id: Text) -> Review {
  spec saved = db.saved_sheet(exercise_id, student_id)

  claim if succeeds { roles.is_instructor(staff.role) }

  // Any instructor but its student can open a sheet that's been handed in, and nobody else can.
  claim if db.is_valid() {
    succeeds
      == (roles.is_instructor(staff.role)
        and staff.id != student_id
        and db.sheets.row((exercise_id, student_id)) is not none)
  }

  claim if succeeds {
    result.exercise.id == exercise_id
      and result.student_id == student_id
      and db.exercises.row(exercise_id) is some(set)
      and result.history.shows(db, saved, set.due)
  }

  // Each finding is about the version that it's shown beside, by this exercise's tolerance.
  claim if succeeds {
    db.saved_tolerance(exercise_id) is some(chosen)
      and result.basis.tolerance == chosen.label()
      and result.findings.size == saved.versions.size
      and every at in 0..saved.versions.size {
        result.findings[at] == suspects.examine(saved.versions[at].traverse, chosen)
      }
  }

  // So is each comparison, by this exercise's course.
  claim if succeeds { result.basis.course == db.saved_course(exercise_id) }
  claim if succeeds {
    if db.saved_course(exercise_id) is some(measured) {
      result.comparisons.size == saved.versions.size and every at in 0..saved.versions.size {
        result.comparisons[at] == comparison.compare(saved.versions[at].traverse, measured)
      }
    } else {
      result.comparisons.is_empty()
    }
  }

  exercise = access.find_exercise(db, exercise_id)
  tolerance = access.tolerance_of(db, staff, exercise_id)
  course = access.course_of(db, staff, exercise_id)
  sheet = access.sheet_to_review(db, staff, exercise_id, student_id)
  Review {
    exercise: exercise.brief(exercise_id),
    student_id,
    student: account.name_of(db, student_id),
    history: history.of(db, sheet, exercise.due),
    findings: sheet.versions.map(version => suspects.examine(version.traverse, tolerance)),
    comparisons: if course is some(measured) {
      sheet.versions.map(version => comparison.compare(version.traverse, measured))
    } else {
      []
    },
    basis: Basis(sheet, tolerance, course),
  }
}

// allow(mass-assignment): The course that they saw is only compared.
export mutation decide(
  staff: Staff,
  edit db: State,
  edit tx: Tx,
  exercise_id: Text,
  student_id: Text,
  seen: Seen<Basis>,
  verdict: Verdict,
  comment: Remarks,
) {
  spec earlier = (old db).saved_sheet(exercise_id, student_id)
  spec sent = Decision {
    version: earlier.versions.size,
    verdict,
    comment,
    instructor_id: old tx.user_id,
    made: old tx.now,
  }

  // Just what was sent is saved, and on no other sheet.
  claim db.sheets.differs_only_at(old db.sheets, (exercise_id, student_id))
  claim if succeeds {
    db.saved_sheet(exercise_id, student_id).decisions == earlier.decisions + [sent]
  }

  // A decision that fits is always taken from another instructor, if their screen is up to date.
  claim succeeds
    == (roles.is_instructor(staff.role)
      and student_id != staff.id
      and student_id != sent.instructor_id
      and earlier.fits(sent)
      and seen.value.revision == earlier.versions.size + earlier.decisions.size
      and (old db).saved_tolerance(exercise_id) is some(chosen)
      and seen.value.tolerance == chosen.label()
      and seen.value.course == (old db).saved_course(exercise_id))

  // The rules go by the transaction's user, and a proof doesn't know that it's `staff`.
  instructor_id = tx.user_id
  access.check_reviewer(instructor_id, student_id)

  var sheet = access.sheet_to_review(db, staff, exercise_id, student_id)
  seen.check_unchanged(
    Basis(
      sheet,
      access.tolerance_of(db, staff, exercise_id),
      access.course_of(db, staff, exercise_id),
    ),
    message: "This sheet, its tolerance or its course has changed since you saw it. Look again, and then decide.",
  )
  version = sheet.versions.size
  sheet.decide(Decision { version, verdict, comment, instructor_id, made: tx.now })
  db.sheets.put((exercise_id, student_id), Private(student_id, sheet))
}
