// Who may see and do what. Queries and mutations get their rows from these functions, and don't
// test the user themselves.
import calls
import server/backend { Staff, User }
import server/private_rows { Private }
import ../share/course { Course }
import ./exercise { Brief, Exercise }
import ./roles
import ./sheet { Sheet }
import ./state { State, instructors }
import ./tolerance { Tolerance }

// ## Exercises

// Everyone who is signed in may see the exercises. The newest comes first.
pub fn exercises(db: State) -> List<Brief> {
  claim every id: Text {
    (db.exercises.row(id) is not none) == any brief in result { brief.id == id }
  }

  claim every brief in result { db.exercises.row(brief.id)?.brief(brief.id) == brief }

  db.exercises.all()
    .reversed()
    .keys()
    .map(id => (db.exercises.get(id) else panic("it was just listed")).brief(id))
}

const no_exercise = "There's no such exercise. It may have been deleted."

pub fn find_exercise(db: State, id: Str) -> Exercise {
  db.exercises.get(id) else fail calls.not_found(no_exercise)
}

// ## Tolerances and courses
// Suspects are never saved, and can't be found without the tolerance. So hiding that hides them.

pub fn for_instructors<T: Owned>(take chosen: T) -> Private<T> { Private(instructors, chosen) }

pub fn tolerance_of(db: State, staff: Staff, exercise_id: Str) -> Tolerance {
  claim if succeeds { roles.is_instructor(staff.role) }
  claim if succeeds { db.saved_tolerance(exercise_id) == result }

  roles.check_at_least(staff.role, :instructor)
  stored = db.tolerances.get(exercise_id) else fail calls.not_found(no_exercise)
  stored.read(private_rows.read_as(instructors)) else panic("instructors own every tolerance")
}

// A student is refused before it's looked up, so they can't tell whether there is one.
pub fn course_of(db: State, staff: Staff, exercise_id: Str) -> Course? {
  claim succeeds == roles.is_instructor(staff.role)
  claim if succeeds { result == db.saved_course(exercise_id) }

  roles.check_at_least(staff.role, :instructor)
  stored = try db.courses.get(exercise_id)
  some(stored.read(private_rows.read_as(instructors)) else panic("instructors own every course"))
}

// ## Sheets

// A student who has handed nothing in has an empty sheet.
pub fn own_sheet(db: State, user: User, exercise_id: Str) -> Sheet {
  claim before private_rows.read_as(owner) { owner == user.id }
  claim result == db.saved_sheet(exercise_id, user.id)

  stored = db.sheets.get((exercise_id, user.id)) else return Sheet {}
  stored.read(private_rows.read_as(user.id)) else panic("a sheet is kept under its owner's id")
}

pub fn may_hand_in(user: User) -> Bool { not roles.is_instructor(user.role) }

pub fn sheet_to_hand_in(db: State, user: User, exercise_id: Str) -> Sheet {
  if not may_hand_in(user) { fail calls.forbidden("Only students hand in sheets.") }
  if not db.exercises.has(exercise_id) { fail calls.not_found(no_exercise) }
  own_sheet(db, user, exercise_id)
}

pub fn sheet_to_review(db: State, staff: Staff, exercise_id: Str, student_id: Str) -> Sheet {
  claim if succeeds { roles.is_instructor(staff.role) and student_id != staff.id }
  claim if succeeds { result == db.saved_sheet(exercise_id, student_id) }

  roles.check_at_least(staff.role, :instructor)
  check_reviewer(staff.id, student_id)
  stored = db.sheets.get((exercise_id, student_id))
    else fail calls.not_found("That sheet hasn't been handed in.")
  stored.read(private_rows.read_as(student_id)) else panic("a sheet is kept under its owner's id")
}

// All of an exercise's sheets but the instructor's own, by student id.
pub fn sheets_to_review(db: State, staff: Staff, exercise_id: Str) -> Map<Text, Sheet> {
  claim if roles.is_instructor(staff.role) { succeeds }
  claim if succeeds {
    every id: Text {
      result.has(id) == (id != staff.id and db.sheets.row((exercise_id, id)) is not none)
    }
  }

  claim if succeeds {
    every id, sheet in result { sheet == db.saved_sheet(exercise_id, id) }
  }

  var sheets = Map<Text, Sheet>()
  for (_, student_id) in db.sheets.all().under(exercise_id).keys() {
    invariant every id, _ in sheets { db.sheets.row((exercise_id, id)) is not none }

    if student_id == staff.id { continue }
    sheets[student_id] = sheet_to_review(db, staff, exercise_id, student_id)
  }

  sheets
}

// A student who is made an instructor mustn't see their own suspects, or accept their own sheet.
pub fn check_reviewer(reviewer_id: Str, student_id: Str) {
  if reviewer_id == student_id {
    fail calls.forbidden("Another instructor has to review your sheet.")
  }
}
