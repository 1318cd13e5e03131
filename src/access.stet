// Who may see and do what. Queries and mutations get their rows from these functions, and don't
// test the user themselves.
import ./exercise { Brief }
import ./state { State }

// Everyone who is signed in may see the exercises. The newest comes first.
pub fn exercises(db: State) -> List<Brief> {
  db.exercises.all().reversed().map(row => row.value().brief(row.key()))
}
