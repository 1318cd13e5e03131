// What the first screen shows.
import server/backend { User }
import ./access
import ./exercise { Brief }
import ./state { State }

export query exercises(_: User, db: State) -> List<Brief> { access.exercises(db) }
