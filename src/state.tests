// These tests break each rule in `State.rules` on purpose. The mutations never do, so nothing else
// would notice if a rule were weakened or removed.

import ./sheet { Decision, decision, mended, slipped, version }

const meadow = Exercise { title: "Meadow loop" }

fn returned_sheet() -> Sheet {
  Sheet { versions: [version(slipped)], decisions: [decision(1, :returned([1]))] }
}

// Ida is an instructor, and everyone else is a student. Ann and Ida each have a returned sheet.
fn is_allowed(user_id: Str, make_edit: fn(edit State)) -> Bool {
  var before = State {}
  before.exercises.insert("meadow", meadow)
  for id in ["ann", "ida"] {
    before.sheets.insert(("meadow", id), Private(id, returned_sheet()))
  }

  role = if user_id == "ida" { Role.instructor } else { Role.student }
  var after = copy before, tx = saved_state.fake_tx(user_id, Moment.epoch(), role.rank())
  make_edit(edit after)
  saved_state.run_rules(before, after, edit tx)
  tx.broken_rule is none
}

fn may_change_sheet(user_id: Str, owner: Str = "ann", make_edit: fn(edit Sheet)) -> Bool {
  var sheet = returned_sheet()
  make_edit(edit sheet)
  is_allowed(user_id, db => db.sheets.put(("meadow", owner), Private(owner, sheet)))
}

test "only instructors set someone else's name" {
  expect is_allowed(each("ann", "ida"), db => db.names.put("ann", "Ann"))
  expect not is_allowed("bo", db => db.names.put("ann", "Ann"))
}

test "only instructors set, change or delete an exercise" {
  (id, ridge) = (each("meadow", "ridge"), Exercise { title: "Ridge loop" })
  expect is_allowed("ida", db => db.exercises.put(id, ridge))
  expect not is_allowed("ann", db => db.exercises.put(id, ridge))
  expect not is_allowed("ann", db => db.exercises.remove("meadow"))
}

test "only instructors set a tolerance" {
  generous = Private("instructors", Tolerance { amount: 99.9, unit: :percent })
  expect is_allowed("ida", db => db.tolerances.put("meadow", generous))
  expect not is_allowed("ann", db => db.tolerances.put("meadow", generous))
}

test "an exercise that has a sheet is never deleted" {
  expect not is_allowed("ida", db => db.exercises.remove("meadow"))
}

test "every version and decision is kept unchanged" {
  user_id = each("ann", "ida")
  expect not is_allowed(user_id, db => db.sheets.remove(("meadow", "ann")))
  expect not may_change_sheet(user_id, sheet => { sheet.versions[0] = version(mended) })
  expect not may_change_sheet(user_id, sheet => { sheet.versions[0].note = "It was windy." })
  expect not may_change_sheet(user_id, sheet => sheet.versions.insert(0, version(mended)))
  expect not may_change_sheet(user_id, sheet => { sheet.decisions[0].verdict = :accepted })
  expect not may_change_sheet(user_id, sheet => sheet.decisions.clear())
}

test "only its student hands in a version, which changes only what's open to them" {
  other_leg = version("90/41 0/30 233.1/50")
  expect may_change_sheet("ann", sheet => sheet.versions.push(version(mended)))
  expect not may_change_sheet(each("bo", "ida"), sheet => sheet.versions.push(version(mended)))
  expect not may_change_sheet("ann", sheet => sheet.versions.push(other_leg))
  expect not may_change_sheet("ann", sheet => sheet.versions.extend([version(mended), other_leg]))
}

test "only an instructor decides, on the newest version of someone else's sheet" {
  expect may_decide("ida", decision(1, :accepted))
  expect not may_decide("ida", decision(1, :accepted), owner: "ida")
  expect not may_decide("ida", decision(1, :accepted, by: "ivo"))
  expect not may_decide("ida", decision(each(0, 2), :accepted))
  expect not may_decide("ida", decision(1, :returned([3])))
  student = each("ann", "bo")
  expect not may_decide(student, decision(1, :accepted, by: student))
}

fn may_decide(user_id: Str, made: Decision, owner: Str = "ann") -> Bool {
  may_change_sheet(user_id, owner, sheet => sheet.decisions.push(made))
}
