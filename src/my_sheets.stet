// A student's own sheets. Nothing here reads a tolerance, so no reply can give away a suspect.
import calls { Seen }
import server/backend { Tx, User }
import server/private_rows { Private }
import ../share/traverse { Traverse }
import ./access
import ./exercise { Brief, Remarks }
import ./history { History }
import ./sheet { Scope, Version }
import ./state { State }

pub data OwnSheet { exercise: Brief, history: History, scope: Scope }

export query one(user: User, db: State, exercise_id: Text) -> OwnSheet {
  exercise = access.find_exercise(db, exercise_id)
  sheet = access.own_sheet(db, user, exercise_id)
  OwnSheet {
    exercise: exercise.brief(exercise_id),
    history: history.of(db, sheet, exercise.due),
    scope: if access.may_hand_in(user) { sheet.scope() } else { :nothing },
  }
}

export mutation hand_in(
  user: User,
  edit db: State,
  edit tx: Tx,
  exercise_id: Text,
  revision: Seen<Int>,
  traverse: Traverse,
  note: Remarks,
) {
  var sheet = access.sheet_to_hand_in(db, user, exercise_id)
  revision.check_unchanged(
    sheet.revision(),
    message: "Your sheet has changed since you opened it. Look it over before you hand this in.",
  )
  sheet.hand_in(Version { traverse, note, handed_in: tx.now })
  db.sheets.put((exercise_id, user.id), Private(user.id, sheet))
}
