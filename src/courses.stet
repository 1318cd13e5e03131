// Instructors give an exercise a measured course, change it and remove it.
import calls { Seen }
import server/backend { Staff }
import ../share/course { Course }
import ./access
import ./exercise { Brief }
import ./roles
import ./state { State }

pub data ExerciseCourse { exercise: Brief, course: Course? }

export query one(staff: Staff, db: State, exercise_id: Text) -> ExerciseCourse {
  claim succeeds == (roles.is_instructor(staff.role) and db.exercises.row(exercise_id) is not none)
  claim if succeeds { result.course == db.saved_course(exercise_id) }

  course = access.course_of(db, staff, exercise_id)
  ExerciseCourse { exercise: access.find_exercise(db, exercise_id).brief(exercise_id), course }
}

// allow(mass-assignment): An instructor chooses every part of a course.
export mutation set(
  staff: Staff,
  edit db: State,
  exercise_id: Text,
  seen: Seen<Course?>,
  course: Course,
) {
  claim succeeds == may_change(old db, staff, exercise_id, seen.value)
  claim if succeeds { db.saved_course(exercise_id) == course }
  claim differ_only_in_course(db, old db, exercise_id)

  check_seen(db, staff, exercise_id, seen)
  db.courses.put(exercise_id, access.for_instructors(course))
}

// allow(mass-assignment): What they saw is only compared.
export mutation remove(staff: Staff, edit db: State, exercise_id: Text, seen: Seen<Course?>) {
  claim succeeds == may_change(old db, staff, exercise_id, seen.value)
  claim if succeeds { db.saved_course(exercise_id) is none }
  claim differ_only_in_course(db, old db, exercise_id)

  check_seen(db, staff, exercise_id, seen)
  db.courses.remove(exercise_id)
}

fn check_seen(db: State, staff: Staff, exercise_id: Str, seen: Seen<Course?>) {
  saved = access.course_of(db, staff, exercise_id)
  _ = access.find_exercise(db, exercise_id)
  seen.check_unchanged(
    saved,
    message: "This course has changed since you saw it. Look it over, and then try again.",
  )
}

// Any instructor whose screen is up to date may, whatever has been handed in or decided.
spec fn may_change(db: State, staff: Staff, exercise_id: Str, seen: Course?) -> Bool {
  roles.is_instructor(staff.role)
    and db.exercises.row(exercise_id) is not none
    and seen == db.saved_course(exercise_id)
}

// So no version, decision or tolerance has changed, and no other exercise's course.
spec fn differ_only_in_course(after: State, before: State, exercise_id: Str) -> Bool {
  identical(after, State { ..before, courses: after.courses })
    and after.courses.differs_only_at(before.courses, exercise_id)
}
