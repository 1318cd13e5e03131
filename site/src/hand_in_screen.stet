// The screen on which a student hands in a version. Its form is in entry.stet.
import ../../src/my_sheets
import ./controls { BackLink }
import ./entry { EntryForm }
import ./layout { Shell }
import ./sheet_parts { Instructions, ReturnNotice }

view HandInScreen(id: Text) at "/sheets/{id}/hand-in" in Shell {
  live sheet = await Server.my_sheets.one(id)

  <title>"Hand in {@sheet.exercise.title}"</title>
  <BackLink href="/sheets/{id}">"Your sheet"</BackLink>
  <hgroup>
    <h1>{@sheet.exercise.title}</h1>
    <p>"Version {@sheet.history.versions.size + 1}"</p>
  </hgroup>
  <Instructions exercise={@sheet.exercise}/>
  <ReturnNotice history={@sheet.history}/>
  if @sheet.scope is :nothing {
    <p class="empty">"You can't hand in another version of this sheet."</p>
  } else {
    // The form starts over if the scope changes, or a leg could be locked with an edit still in it.
    <EntryForm sheet={@sheet} key={@sheet.scope}/>
  }
}
