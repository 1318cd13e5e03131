// What the server saves, and the rules that it follows. Rows are held in memory, and each change is
// synced to a log on disk before the reply is sent.
import server/members
import server/private_rows { Private }
import server/saved_state
import server/store
import ../share/course { Course }
import ./exercise { Exercise }
import ./roles { Role }
import ./sheet { Sheet }
import ./tolerance { Tolerance }

// A form shows the message that follows each `where`.
pub type UserName = Text
  where not it.is_blank() and it.char_count() <= 100, "Enter a name of up to 100 characters."

// Only access.stet and the rules below can look inside a private row.
pub type State {
  // By user id. Show these to others, and not email addresses.
  pub names: store.Table<Text, UserName> = store.Table(),
  pub exercises: store.Table<Text, Exercise> = store.Table(),             // by id
  pub tolerances: store.Table<Text, Private<Tolerance>> = store.Table(),  // by exercise id
  pub courses: store.Table<Text, Private<Course>> = store.Table(),        // by exercise id

  // By exercise id and student id. Each is owned by its student.
  pub sheets: store.Table<(Text, Text), Private<Sheet>> = store.Table(),
}

pub State is store.Tables

// The owner of every tolerance and course. No user has this id.
pub const instructors = "instructors"

pub const database = saved_state.Database<State>.new()

// Users sign in with an email address that they've shown is theirs. Their session is in a cookie.
pub const store_options: saved_state.Options = saved_state.Options {
  members: members.Options {
    token_transport: :cookie,
    names: :confirmed_emails,
    // So that an admin who leaves can be removed by another. Any admin can then demote or disable
    // the rest.
    top_role: Role.admin.rank(),
  },
}

pub State is saved_state.Stored {
  keeps_members = true
  keeps_jobs = true
  staff_role = Role.instructor.rank()  // The lowest rank for an export that takes `Staff`.

  // This runs after every change, whichever mutation, job or sign-up made it. If a rule is broken,
  // nothing is saved. Each `proved require` shows that no change can break its rule.
  fn rules(before: State, after: State, edit tx: saved_state.Tx) {
    State { names, exercises, tolerances, courses, sheets } = after
    is_instructor = roles.is_instructor(tx.role)

    only_own_name = names.all_changes(before.names, (member_id, _, _) => member_id == tx.user_id)
    tx.guard_rule("only instructors set someone else's name", only_own_name or is_instructor)

    kept_exercises = tx.keeps_rule(
      "only instructors set, change or delete an exercise or its tolerance",
      exercises.all_changes(before.exercises, (_, _, _) => is_instructor)
        and tolerances.all_changes(before.tolerances, (_, _, _) => is_instructor),
    )
    proved require kept_exercises

    kept_courses = tx.keeps_rule(
      "only instructors set, change or remove a course",
      courses.all_changes(before.courses, (_, _, _) => is_instructor),
    )
    proved require kept_courses

    only_grows = sheets.all_changes(before.sheets, (_, old_row, new_row) => {
      opened(new_row).continues(opened(old_row))
    })

    kept_history = tx.keeps_rule("every version and decision is kept unchanged", only_grows)
    proved require kept_history

    versions_are_fair = sheets.all_changes(before.sheets, ((_, student_id), old_row, new_row) => {
      (earlier, sheet) = (opened(old_row), opened(new_row))
      added = sheet.versions.get(earlier.versions.size) else return true
      sheet.revision() == earlier.revision() + 1
        and student_id == tx.user_id
        and earlier.admits(added.traverse)
    })

    kept_versions = tx.keeps_rule(
      "only its student hands in a version, which changes only what's open to them",
      versions_are_fair,
    )
    proved require kept_versions

    decisions_are_fair = sheets.all_changes(before.sheets, ((_, student_id), old_row, new_row) => {
      (earlier, sheet) = (opened(old_row), opened(new_row))
      added = sheet.decisions.get(earlier.decisions.size) else return true
      sheet.revision() == earlier.revision() + 1
        and is_instructor
        and added.instructor_id == tx.user_id
        and student_id != tx.user_id
        and earlier.fits(added)
    })

    kept_decisions = tx.keeps_rule(
      "only an instructor decides, on the newest version of someone else's sheet",
      decisions_are_fair,
    )
    proved require kept_decisions

    // This follows from the last three rules, so it needs no guard of its own.
    if not tx.skips_proof {
      proved require if before.has_orderly_sheets() { after.has_orderly_sheets() }
    }
  }

  // How the tables agree with one another. These are kept as the rules above are, and a start also
  // tests them on any rows that another build saved.
  fn invariants(before: State, after: State, edit checks: saved_state.Checks) {
    State { names: _, exercises, tolerances, courses, sheets } = after

    kept_sheet_owners = checks.keeps_rule(
      "a sheet is owned by its student",
      sheets.all_changes(before.sheets, ((_, student_id), _, new_row) => {
        row = new_row else return true
        row.owner == student_id
      }),
    )
    proved require kept_sheet_owners

    kept_sheet_exercises = checks.keeps_rule(
      "a new sheet's exercise exists",
      sheets.all_changes(before.sheets, ((exercise_id, _), old_row, _) => {
        old_row is not none or exercises.has(exercise_id)
      }),
    )
    proved require kept_sheet_exercises

    kept_sheets_in_reach = checks.keeps_rule(
      "an exercise that has a sheet is never deleted",
      exercises.all_changes(before.exercises, (id, _, _) => {
        exercises.has(id) or sheets.count_under(id) == 0
      }),
    )
    proved require kept_sheets_in_reach

    kept_pairs = checks.keeps_rule(
      "each exercise has a tolerance, and each tolerance has an exercise",
      exercises.all_changes(before.exercises, (id, _, _) => exercises.has(id) == tolerances.has(id))
        and tolerances.all_changes(
          before.tolerances,
          (id, _, _) => exercises.has(id) == tolerances.has(id),
        ),
    )
    proved require kept_pairs

    kept_tolerance_owners = checks.keeps_rule(
      "the instructors own every tolerance",
      tolerances.all_new_values(before.tolerances, row => row.owner, owner => owner == instructors),
    )
    proved require kept_tolerance_owners

    kept_course_exercises = checks.keeps_rule(
      "each course has an exercise",
      exercises.all_changes(
        before.exercises,
        (id, _, _) => exercises.has(id) or not courses.has(id),
      )
        and courses.all_changes(
          before.courses,
          (id, _, _) => exercises.has(id) or not courses.has(id),
        ),
    )
    proved require kept_course_exercises

    kept_course_owners = checks.keeps_rule(
      "the instructors own every course",
      courses.all_new_values(before.courses, row => row.owner, owner => owner == instructors),
    )
    proved require kept_course_owners

    // Each of those only looks at the rows that changed. This shows that they leave no gap.
    proved require if before.is_valid() and checks.have_passed() { after.is_valid() }
  }
}

fn opened(row: Private<Sheet>?) -> Sheet {
  stored = row else return Sheet {}
  stored.read(private_rows.read_as(stored.owner)) else never
}

// ## For claims
// A spec function is never built, so no code can reach a private row through these.

pub spec fn State.saved_sheet(self, exercise_id: Str, student_id: Str) -> Sheet {
  opened(@sheets.row((exercise_id, student_id)))
}

pub spec fn State.saved_tolerance(self, exercise_id: Str) -> Tolerance? {
  row = try @tolerances.row(exercise_id)
  row.read(private_rows.read_as(row.owner))
}

pub spec fn State.saved_course(self, exercise_id: Str) -> Course? {
  row = try @courses.row(exercise_id)
  row.read(private_rows.read_as(row.owner))
}

pub spec fn State.is_valid(self) -> Bool {
  (every id: Text {
    @tolerances.row(id)?.owner == if @exercises.row(id) is none { none } else { instructors }
  })
    and (every id: Text {
      if @courses.row(id) is some(row) {
        @exercises.row(id) is not none and row.owner == instructors
      }
    })
    and every key: (Text, Text) {
      if @sheets.row(key) is some(row) { @exercises.row(key.0) is not none and row.owner == key.1 }
    }
}

spec fn State.has_orderly_sheets(self) -> Bool {
  every key: (Text, Text) { opened(@sheets.row(key)).is_orderly() }
}

pub proof fn new_state_is_valid() { claim State {}.is_valid() and State {}.has_orderly_sheets() }
