// Instructors set exercises, change them and delete them.
import calls { Edit, Seen }
import server/backend { Staff, Tx }
import ./access
import ./exercise { Exercise, Remarks, Title }
import ./state { State }
import ./tolerance { Amount, Tolerance, Unit }

// All that an instructor chooses about an exercise.
pub data Terms {
  title: Title,
  instructions: Remarks = "",
  due: Moment? = none,
  tolerance: Amount,
  unit: Unit = :percent,
}

spec fn Terms.are_saved(self, db: State, id: Str) -> Bool {
  db.exercises.row(id) == Exercise { title: @title, instructions: @instructions, due: @due }
    and db.saved_tolerance(id) == Tolerance { amount: @tolerance, unit: @unit }
}

export query terms(staff: Staff, db: State, id: Text) -> Terms {
  claim if succeeds { result.are_saved(db, id) }

  saved_terms(db, staff, id)
}

export mutation add(_: Staff, edit db: State, edit tx: Tx, new_terms: Terms) -> Text {
  claim succeeds and new_terms.are_saved(db, result)

  id = tx.new_id()
  save(edit db, id, new_terms)
  id
}

export mutation update(staff: Staff, edit db: State, id: Text, change: Edit<Terms>) -> Terms {
  claim if succeeds {
    result == change.over(saved_terms(old db, staff, id)) and result.are_saved(db, id)
  }

  // It changes no decision, and no other exercise's tolerance.
  claim identical(db.sheets, old db.sheets) and db.tolerances.differs_only_at(old db.tolerances, id)

  new_terms = change.over(saved_terms(db, staff, id))
  save(edit db, id, new_terms)
  new_terms
}

export mutation delete(staff: Staff, edit db: State, id: Text, seen: Seen<Terms>) {
  seen.check_unchanged(saved_terms(db, staff, id))
  if db.sheets.count_under(id) > 0 {
    fail calls.invalid("Students have handed in sheets for this exercise, so it has to be kept.")
  }

  db.exercises.remove(id)
  db.tolerances.remove(id)
  db.courses.remove(id)
}

fn saved_terms(db: State, staff: Staff, id: Str) -> Terms {
  Exercise { title, instructions, due } = access.find_exercise(db, id)
  Tolerance { amount, unit } = access.tolerance_of(db, staff, id)
  Terms { title, instructions, due, tolerance: amount, unit }
}

fn save(edit db: State, id: Str, chosen: Terms) {
  Terms { title, instructions, due, tolerance, unit } = chosen
  db.exercises.put(id, Exercise { title, instructions, due })
  db.tolerances.put(id, access.for_instructors(Tolerance { amount: tolerance, unit }))
}
