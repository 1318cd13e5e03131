// These tests break each rule in `State.rules` on purpose. The mutations never do, so nothing else
// would notice if a rule were weakened or removed.

const meadow = Exercise { title: "Meadow loop" }

// Ida is an instructor, and everyone else is a student.
fn is_allowed(user_id: Str, make_edit: fn(edit State)) -> Bool {
  var before = State {}
  before.exercises.insert("meadow", meadow)
  role = if user_id == "ida" { Role.instructor } else { Role.student }
  var after = copy before, tx = saved_state.fake_tx(user_id, Moment.epoch(), role.rank())
  make_edit(edit after)
  saved_state.run_rules(before, after, edit tx)
  tx.broken_rule is none
}

test "only instructors set someone else's name" {
  expect is_allowed(each("ann", "ida"), db => db.names.put("ann", "Ann"))
  expect not is_allowed("bo", db => db.names.put("ann", "Ann"))
}

test "only instructors set, change or delete an exercise" {
  (id, ridge) = (each("meadow", "ridge"), Exercise { title: "Ridge loop" })
  expect is_allowed("ida", db => db.exercises.put(id, ridge))
  expect not is_allowed("ann", db => db.exercises.put(id, ridge))
  expect not is_allowed("ann", db => db.exercises.remove("meadow"))
}

test "only instructors set a tolerance" {
  generous = Private("instructors", Tolerance { amount: 99.9, unit: :percent })
  expect is_allowed("ida", db => db.tolerances.put("meadow", generous))
  expect not is_allowed("ann", db => db.tolerances.put("meadow", generous))
}
