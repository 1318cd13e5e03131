// The first screen, which lists the exercises.
import ../../src/camp
import ./layout { Shell }

view HomeScreen() at "/" in Shell {
  live listings = await Server.camp.exercises()

  <title>"Exercises"</title>
  <h1>"Exercises"</h1>
  if @listings.is_empty() { <p class="empty">"No exercises have been set yet."</p> }
  <ul class="list">
    for listing in @listings { <li>{listing.title}</li> }
  </ul>
}
