// What instructors and students do, by the calls that the page would make. A function whose name is
// like `handing_in` only makes its call, which may be sent later.
import calls { ExportCall, Seen }
import server/scenarios { TestClient }
import ../../share/course { Course }
import ../../share/traverse { Stride, walked }
import ../courses
import ../exercise { Remarks }
import ../exercises { Terms }
import ../history { History }
import ../my_sheets
import ../reviews
import ../sheet { Verdict }

pub const meadow_terms = Terms { title: "Meadow loop", tolerance: 2.0 }

// Sets an exercise whose tolerance is 2%, and returns its id.
pub fn set_meadow(instructor: TestClient) -> Text {
  instructor.send(Server.exercises.add(meadow_terms))
}

pub fn course_of(instructor: TestClient, exercise_id: Str) -> Course? {
  instructor.send(Server.courses.one(exercise_id)).course
}

// A change from a screen that's up to date. None removes the course.
pub fn changing_course(instructor: TestClient, exercise_id: Str, to: Course?) -> ExportCall<()> {
  seen = Seen.of(course_of(instructor, exercise_id))
  course = to else return Server.courses.remove(exercise_id, seen)
  Server.courses.set(exercise_id, seen, course)
}

pub fn set_course(instructor: TestClient, exercise_id: Str, course: Course?) {
  instructor.send(changing_course(instructor, exercise_id, course))
}

pub fn history_of(student: TestClient, exercise_id: Str) -> History {
  student.send(Server.my_sheets.one(exercise_id)).history
}

pub fn handing_in(
  exercise_id: Str,
  revision: Int,
  legs: Str,
  note: Remarks = "",
  stride: Stride = 1.00,
) -> ExportCall<()> {
  Server.my_sheets.hand_in(exercise_id, Seen.of(revision), walked(legs, stride: stride), note)
}

// Hands in a version from a screen that's up to date.
pub fn hand_in_as(
  student: TestClient,
  exercise_id: Str,
  legs: Str,
  note: Remarks = "",
  stride: Stride = 1.00,
) {
  revision = history_of(student, exercise_id).revision
  student.send(handing_in(exercise_id, revision, legs, note: note, stride: stride))
}

// A decision on the sheet as it is now.
pub fn deciding(
  instructor: TestClient,
  exercise_id: Str,
  student_id: Str,
  verdict: Verdict,
  comment: Remarks = "",
) -> ExportCall<()> {
  seen = Seen.of(instructor.send(Server.reviews.one(exercise_id, student_id)).basis)
  Server.reviews.decide(exercise_id, student_id, seen, verdict, comment)
}

// Makes a change, and returns whether its caller was told that it was saved.
pub fn is_confirmed(caller: TestClient, call: ExportCall<()>) -> Bool {
  caller.send(call) catch _ { return false }
  true
}
