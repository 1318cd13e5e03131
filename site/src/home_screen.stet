// The first screen, which lists the exercises.
import icons { Icon }
import ../../src/account
import ../../src/camp { Listing }
import ./layout { Shell }
import ./plot { Thumbnail }
import ./sheet_parts { StatusBadges }
import ./words

view HomeScreen() at "/" in Shell {
  live listings = await Server.camp.exercises()
  live is_instructor = await Server.account.is_instructor()

  <title>"Exercises"</title>
  <header>
    <h1>"Exercises"</h1>
    if @is_instructor {
      <a class="button primary" href="/new-exercise">"Set an exercise"</a>
    }
  </header>
  if @listings.is_empty() { <p class="empty">"No exercises have been set yet."</p> }
  <ul class="exercises">
    for listing in @listings key listing.exercise.id {
      <li class="card">
        if @is_instructor { <ClassCard listing={listing}/> } else { <OwnCard listing={listing}/> }
      </li>
    }
  </ul>
}

view OwnCard(listing: Listing) {
  live exercise = listing.exercise

  <div class="swatch">
    if listing.newest is some(traverse) {
      <Thumbnail traverse={traverse}/>
    } else {
      <Icon name={icons.footprints}/>
    }
  </div>
  <div class="summary">
    <h2><a href="/sheets/{@exercise.id}">{@exercise.title}</a></h2>
    <p class="muted">
      {words.due(@exercise.due)}
      if listing.newest is some(traverse) { " · Gap {words.meters(traverse.gap())}" }
    </p>
    <StatusBadges status={listing.status} is_late={listing.is_late}/>
  </div>
}

view ClassCard(listing: Listing) {
  live exercise = listing.exercise
  live tally = Server.camp.tally(@exercise.id)

  <div class="swatch"><Icon name={icons.waypoints}/></div>
  <div class="summary">
    <h2><a href="/exercises/{@exercise.id}">{@exercise.title}</a></h2>
    <p class="muted">{words.due(@exercise.due)}</p>
    if @tally is some(tally) {
      <span class="badges">
        <span class="badge" class.primary={tally.waiting > 0}>"{tally.waiting} to review"</span>
        <span class="badge" class.warning={tally.returned > 0}>"{tally.returned} returned"</span>
        <span class="badge" class.success={tally.accepted > 0}>"{tally.accepted} accepted"</span>
      </span>
    }
    // An instructor who was once a student may have a sheet too.
    if listing.newest is not none {
      <a class="own" href="/sheets/{@exercise.id}">"Your own sheet"</a>
    }
  </div>
}
