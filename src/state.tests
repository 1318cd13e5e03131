// These tests break each rule in `State.rules` and `State.invariants` on purpose. The mutations
// never do, so nothing else would notice if a rule were weakened or removed. Each names the rule
// that it expects to break, or another rule could refuse the change in its place.

import ../share/course { meadow_course }
import ./helpers/samples { decision, mended, slipped, version }
import ./sheet { Decision }

const meadow = Exercise { title: "Meadow loop" }
const strict = Tolerance { amount: 1.0, unit: :percent }

fn returned_sheet() -> Sheet {
  Sheet { versions: [version(slipped)], decisions: [decision(1, :returned([1]))] }
}

fn State.set(edit self, id: Str, chosen: Exercise) {
  @exercises.put(id, chosen)
  @tolerances.put(id, Private(instructors, strict))
}

fn State.delete(edit self, id: Str) {
  @exercises.remove(id)
  @tolerances.remove(id)
}

// Ida is an instructor, and everyone else is a student. Ann and Ida each have a returned sheet for
// the meadow, and nobody has one for the creek or the marsh. Only the marsh has a course.
fn broken_by(user_id: Str, make_edit: fn(edit State)) -> Text? {
  var before = State {}
  for id in ["meadow", "creek", "marsh"] { before.set(id, meadow) }
  before.courses.put("marsh", Private(instructors, meadow_course()))
  for id in ["ann", "ida"] {
    before.sheets.insert(("meadow", id), Private(id, returned_sheet()))
  }

  role = if user_id == "ida" { Role.instructor } else { Role.student }
  var after = copy before, tx = saved_state.fake_tx(user_id, Moment.epoch(), role.rank())
  make_edit(edit after)
  saved_state.run_rules(before, after, edit tx)
  tx.broken_rule.map(broken => "{broken}")
}

fn broken_on_sheet(user_id: Str, owner: Str = "ann", make_edit: fn(edit Sheet)) -> Text? {
  var sheet = returned_sheet()
  make_edit(edit sheet)
  broken_by(user_id, db => db.sheets.put(("meadow", owner), Private(owner, sheet)))
}

test "only instructors set someone else's name" {
  expect broken_by(each("ann", "ida"), db => db.names.put("ann", "Ann")) is none
  expect broken_by("bo", db => db.names.put("ann", "Ann"))
    == "only instructors set someone else's name"
}

const only_instructors = "only instructors set, change or delete an exercise or its tolerance"

test "only instructors set, change or delete an exercise" {
  (id, ridge) = (each("meadow", "ridge"), Exercise { title: "Ridge loop" })
  expect broken_by("ida", db => db.set(id, ridge)) is none
  expect broken_by("ann", db => db.exercises.put(id, ridge)) == only_instructors
  expect broken_by("ann", db => db.exercises.remove(each("meadow", "creek"))) == only_instructors
}

test "only instructors set a tolerance" {
  generous = Private(instructors, Tolerance { amount: 99.9, unit: :percent })
  expect broken_by("ida", db => db.tolerances.put("meadow", generous)) is none
  expect broken_by("ann", db => db.tolerances.put("meadow", generous)) == only_instructors
}

test "an exercise that has a sheet is never deleted" {
  expect broken_by("ida", db => db.delete("creek")) is none
  expect broken_by("ida", db => db.delete("meadow"))
    == "an exercise that has a sheet is never deleted"
}

test "every version and decision is kept unchanged" {
  (rule, user_id) = ("every version and decision is kept unchanged", each("ann", "ida"))
  expect broken_by(user_id, db => db.sheets.remove(("meadow", "ann"))) == rule
  expect broken_on_sheet(user_id, sheet => { sheet.versions[0] = version(mended) }) == rule
  expect broken_on_sheet(user_id, sheet => { sheet.versions[0].note = "It was windy." }) == rule
  expect broken_on_sheet(user_id, sheet => sheet.versions.insert(0, version(mended))) == rule
  expect broken_on_sheet(user_id, sheet => { sheet.decisions[0].verdict = :accepted }) == rule
  expect broken_on_sheet(user_id, sheet => sheet.decisions.clear()) == rule
}

test "only its student hands in a version, which changes only what's open to them" {
  rule = "only its student hands in a version, which changes only what's open to them"
  (fair, other_leg) = (version(mended), version("90/41 0/30 233.1/50"))
  expect broken_on_sheet("ann", sheet => sheet.versions.push(fair)) is none
  expect broken_on_sheet(each("bo", "ida"), sheet => sheet.versions.push(fair)) == rule
  expect broken_on_sheet("ann", sheet => sheet.versions.push(other_leg)) == rule
  expect broken_on_sheet("ann", sheet => sheet.versions.extend([fair, other_leg])) == rule
}

test "only an instructor decides, on the newest version of someone else's sheet" {
  rule = "only an instructor decides, on the newest version of someone else's sheet"
  expect broken_by_decision("ida", decision(1, :accepted)) is none
  expect broken_by_decision("ida", decision(1, :accepted), owner: "ida") == rule
  expect broken_by_decision("ida", decision(1, :accepted, by: "ivo")) == rule
  expect broken_by_decision("ida", decision(each(0, 2), :accepted)) == rule
  expect broken_by_decision("ida", decision(1, :returned([3]))) == rule
  student = each("ann", "bo")
  expect broken_by_decision(student, decision(1, :accepted, by: student)) == rule
}

fn broken_by_decision(user_id: Str, made: Decision, owner: Str = "ann") -> Text? {
  broken_on_sheet(user_id, owner, sheet => sheet.decisions.push(made))
}

fn first_sheet(owner: Str) -> Private<Sheet> {
  Private(owner, Sheet { versions: [version(slipped)] })
}

test "a sheet is owned by its student" {
  rule = "a sheet is owned by its student"
  expect broken_by("bo", db => db.sheets.put(("meadow", "bo"), first_sheet("bo"))) is none
  expect broken_by("bo", db => db.sheets.put(("meadow", "bo"), first_sheet("ann"))) == rule
  taken_over = Private("bo", returned_sheet())
  expect broken_by("bo", db => db.sheets.put(("meadow", "ann"), taken_over)) == rule
}

test "a new sheet's exercise exists" {
  expect broken_by("bo", db => db.sheets.put(("ridge", "bo"), first_sheet("bo")))
    == "a new sheet's exercise exists"
}

test "each exercise has a tolerance, and each tolerance has an exercise" {
  rule = "each exercise has a tolerance, and each tolerance has an exercise"
  expect broken_by("ida", db => db.exercises.put("ridge", meadow)) == rule
  expect broken_by("ida", db => db.tolerances.remove("creek")) == rule
  expect broken_by("ida", db => db.tolerances.put("ridge", Private(instructors, strict))) == rule
  expect broken_by("ida", db => db.exercises.remove("creek")) == rule
}

test "the instructors own every tolerance" {
  given_away = Private(each("ann", "ida"), strict)
  expect broken_by("ida", db => db.tolerances.put("meadow", given_away))
    == "the instructors own every tolerance"
}

test "only instructors set, change or remove a course" {
  (rule, id) = ("only instructors set, change or remove a course", each("marsh", "creek"))
  lenient = Private(instructors, Course { ..meadow_course(), bearing_limit: 45.0 })
  expect broken_by("ida", db => db.courses.put(id, lenient)) is none
  expect broken_by("ida", db => db.courses.remove("marsh")) is none
  expect broken_by("ann", db => db.courses.put(id, lenient)) == rule
  expect broken_by("ann", db => db.courses.remove("marsh")) == rule
}

test "each course has an exercise" {
  (rule, stray) = ("each course has an exercise", Private(instructors, meadow_course()))
  expect broken_by("ida", db => db.courses.put("ridge", stray)) == rule
  left_behind = broken_by("ida", db => {
    db.exercises.remove("marsh")
    db.tolerances.remove("marsh")
  })

  expect left_behind == rule
}

test "the instructors own every course" {
  given_away = Private(each("ann", "ida"), meadow_course())
  expect broken_by("ida", db => db.courses.put("meadow", given_away))
    == "the instructors own every course"
}
