// The first screen, which lists the exercises.
import ../../src/account
import ../../src/camp
import ./layout { Shell }

view HomeScreen() at "/" in Shell {
  live listings = await Server.camp.exercises()
  live is_instructor = await Server.account.is_instructor()

  <title>"Exercises"</title>
  <header>
    <h1>"Exercises"</h1>
    if @is_instructor {
      <a class="button primary" href="/new-exercise">"Set an exercise"</a>
    }
  </header>
  if @listings.is_empty() { <p class="empty">"No exercises have been set yet."</p> }
  <ul class="list">
    for listing in @listings { <li>{listing.title}</li> }
  </ul>
}
