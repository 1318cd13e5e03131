// Proves that nothing a student is sent depends on a tolerance, a course or anyone else's sheet.
// Suspects can't be found without a tolerance, nor off legs without a course, so that hides them
// too. Nothing calls this code.
import calls { CallError, Edit, Seen }
import error
import server/backend { Staff, Tx, User }
import ../share/course { Course }
import ../share/traverse { Traverse }
import ./account
import ./camp { Listing }
import ./courses
import ./exercise { Remarks }
import ./exercises { Terms }
import ./my_sheets { OwnSheet }
import ./reviews { Basis }
import ./sheet { Verdict }
import ./state { State }
import ./tolerance { Tolerance }

// The two camps may differ in any tolerance, in any course or whether there is one, and in any
// sheet but this student's.
pub spec fn differ_only_in_secrets(one: State, other: State, student_id: Str) -> Bool {
  identical(one.names, other.names)
    and identical(one.exercises, other.exercises)
    and every id: Text {
      identical(one.sheets.row((id, student_id)), other.sheets.row((id, student_id)))
    }
}

// ## What a student calls

// Every query that reads the tables and doesn't take `Staff`. Add a case for each new one.
pub type Query = my_name | exercises | my_sheet(exercise_id: Text)

type Reply =
  | name(Text)
  | listings(List<Listing>)
  | sheet(OwnSheet)
  | saved
  | refused(CallError)
  | failed(error.Error)

fn reply_to(query: Query, user: User, db: State) -> Reply fails nothing {
  match query {
    :my_name => :name(account.my_name(user, db))
    :exercises => :listings(camp.exercises(user, db))
    :my_sheet(id) => :sheet(my_sheets.one(user, db, id))
  } catch refusal {
    match refusal {
      CallError(why) => :refused(why)
      error.Error(why) => :failed(why)
    }
  }
}

pub fn secrets_change_no_query(
  one: State,
  other: State,
  user: User,
  query: Query,
) -> ProofOnly<Bool> fails nothing {
  proved require differ_only_in_secrets(one, other, user.id)
  claim result

  (first, second) = (reply_to(query, user, one), reply_to(query, user, other))
  proof_only(identical(first, second))
}

pub data HandIn { exercise_id: Text, revision: Seen<Int>, traverse: Traverse, note: Remarks }

fn HandIn.send(self, user: User, edit db: State, edit tx: Tx) -> Reply fails nothing {
  my_sheets.hand_in(
    user,
    edit db,
    edit tx,
    @exercise_id,
    @revision,
    @traverse,
    @note,
  ) catch refusal {
    return match refusal {
      CallError(why) => :refused(why)
      error.Error(why) => :failed(why)
    }
  }

  :saved
}

// The camps still differ only in secrets afterward, so no later call can tell them apart either.
pub fn secrets_change_no_hand_in(
  edit one: State,
  edit other: State,
  user: User,
  edit tx: Tx,
  call: HandIn,
) -> ProofOnly<Bool> fails nothing {
  proved require differ_only_in_secrets(one, other, user.id)
  claim result

  first = call.send(user, edit one, edit tx)
  second = call.send(user, edit other, edit tx)
  proof_only(identical(first, second) and differ_only_in_secrets(one, other, user.id))
}

// ## What an instructor saves

// Every mutation that can read a tolerance or a course, with the arguments that students may come
// to know.
pub type Change =
  | add(Terms)
  | update(id: Text, terms: Terms)
  | delete(id: Text)
  | change_course(exercise_id: Text)
  | decide(exercise_id: Text, student_id: Text, verdict: Verdict, comment: Remarks)

// The rest of their arguments: the tolerance that the instructor typed, the course that they typed
// or none if they removed it, and what their screen showed.
pub data Secrets {
  typed: Tolerance,
  typed_course: Course?,
  terms: Seen<Terms>,
  course: Seen<Course?>,
  basis: Seen<Basis>,
}

fn Secrets.put_in(self, terms: Terms) -> Terms {
  Terms { ..terms, tolerance: @typed.amount, unit: @typed.unit }
}

// allow(lost-edit): Each camp gets a copy of one transaction, so that both draw the same ids.
fn Change.make(self, secrets: Secrets, staff: Staff, edit db: State, take tx: Tx) {
  match self {
    :add(terms) => _ = exercises.add(staff, edit db, edit tx, secrets.put_in(terms))
    :update(id, terms) =>
      _ = exercises.update(staff, edit db, id, Edit.of(secrets.terms.value, secrets.put_in(terms)))
    :delete(id) => exercises.delete(staff, edit db, id, secrets.terms)
    :change_course(id) => if secrets.typed_course is some(typed) {
      courses.set(staff, edit db, id, secrets.course, typed)
    } else {
      courses.remove(staff, edit db, id, secrets.course)
    }
    :decide(exercise_id, student_id, verdict, comment) => reviews.decide(
      staff,
      edit db,
      edit tx,
      exercise_id,
      student_id,
      secrets.basis,
      verdict,
      comment,
    )
  }
}

// No change copies a secret to where a student could read it, such as a comment or a title. Only
// the instructor is told of a refusal, and it saves nothing.
pub fn no_change_copies_a_secret(
  edit one: State,
  edit other: State,
  student_id: Str,
  staff: Staff,
  tx: Tx,
  change: Change,
  secrets: (Secrets, Secrets),
) -> ProofOnly<Bool> fails nothing {
  proved require differ_only_in_secrets(one, other, student_id)
  claim result

  change.make(secrets.0, staff, edit one, copy tx) catch _ { return proof_only(true) }
  change.make(secrets.1, staff, edit other, copy tx) catch _ { return proof_only(true) }
  proof_only(differ_only_in_secrets(one, other, student_id))
}
