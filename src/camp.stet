// What the first screen shows.
import server/backend { Staff, User }
import ../share/traverse { Traverse }
import ./access
import ./exercise { Brief }
import ./sheet { Sheet, Status }
import ./state { State }

// An exercise, and how the user's own sheet for it stands.
pub data Listing { exercise: Brief, status: Status, is_late: Bool, newest: Traverse? }

spec fn Listing.sums_up(self, sheet: Sheet) -> Bool {
  @status == sheet.status()
    and @is_late == sheet.is_late(@exercise.due)
    and @newest == sheet.versions.last()?.traverse
}

export query exercises(user: User, db: State) -> List<Listing> {
  claim succeeds and every listing in result {
    listing.sums_up(db.saved_sheet(listing.exercise.id, user.id))
  }

  // No exercise is left out.
  claim succeeds and every id: Text {
    if db.exercises.row(id) is some(set) {
      any listing in result { listing.exercise == set.brief(id) }
    }
  }

  access.exercises(db).map(exercise => {
    sheet = access.own_sheet(db, user, exercise.id)
    Listing {
      exercise,
      status: sheet.status(),
      is_late: sheet.is_late(exercise.due),
      newest: sheet.versions.last()?.traverse,
    }
  })
}

// How many of an exercise's sheets have each status.
pub data Tally { waiting: Int, returned: Int, accepted: Int }

export query tally(staff: Staff, db: State, exercise_id: Text) -> Tally {
  statuses = access.sheets_to_review(db, staff, exercise_id).values().map(sheet => sheet.status())
  Tally {
    waiting: statuses.count(status => status is :waiting),
    returned: statuses.count(status => status is :returned),
    accepted: statuses.count(status => status is :accepted),
  }
}
