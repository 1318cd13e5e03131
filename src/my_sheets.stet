// A student's own sheets. Nothing here reads a tolerance, so no reply can give away a suspect.
import calls { Seen }
import server/backend { Tx, User }
import server/private_rows { Private }
import ../share/traverse { Traverse }
import ./access
import ./exercise { Brief, Remarks }
import ./history { History }
import ./roles
import ./sheet { Scope, Version }
import ./state { State }

pub data OwnSheet { exercise: Brief, history: History, scope: Scope }

export query one(user: User, db: State, exercise_id: Text) -> OwnSheet {
  claim succeeds == (db.exercises.row(exercise_id) is not none)
  claim if succeeds and db.exercises.row(exercise_id) is some(set) {
    result.history.shows(db, db.saved_sheet(exercise_id, user.id), set.due)
  }

  exercise = access.find_exercise(db, exercise_id)
  sheet = access.own_sheet(db, user, exercise_id)
  OwnSheet {
    exercise: exercise.brief(exercise_id),
    history: history.of(db, sheet, exercise.due),
    scope: if access.may_hand_in(user) { sheet.scope() } else { :nothing },
  }
}

export mutation hand_in(
  user: User,
  edit db: State,
  edit tx: Tx,
  exercise_id: Text,
  revision: Seen<Int>,
  traverse: Traverse,
  note: Remarks,
) {
  spec earlier = (old db).saved_sheet(exercise_id, user.id)

  // Just what was sent is saved, and on no other sheet.
  claim db.sheets.differs_only_at(old db.sheets, (exercise_id, user.id))
  claim if succeeds {
    db.saved_sheet(exercise_id, user.id).versions
      == earlier.versions + [Version { traverse, note, handed_in: tx.now }]
  }

  // Only a student whose screen is up to date can hand in. Their first version is always taken, and
  // so is a fair answer to a return.
  spec is_entitled = not roles.is_instructor(user.role)
    and (old db).exercises.row(exercise_id) is not none
    and revision.value == earlier.versions.size + earlier.decisions.size
  claim if succeeds { is_entitled }
  claim if is_entitled
      and earlier.status() is :not_handed_in | :returned
      and earlier.admits(traverse) {
    succeeds
  }

  var sheet = access.sheet_to_hand_in(db, user, exercise_id)
  revision.check_unchanged(
    sheet.revision(),
    message: "Your sheet has changed since you opened it. Look it over before you hand this in.",
  )
  sheet.hand_in(Version { traverse, note, handed_in: tx.now })
  db.sheets.put((exercise_id, user.id), Private(user.id, sheet))
}
