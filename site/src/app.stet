// The page. Each screen is a view with an address. To add one, write it in a file of its own and
// import that file here.
import calls { CallError }
import site
import ../../share/bearing { Bearing }
import ./layout { Layout }
import ./account_screen
import ./course_screen
import ./exercise_screens
import ./hand_in_screen
import ./home_screen
import ./people_screen
import ./reset_screens
import ./results_screen
import ./review_screen
import ./sheet_screen
import ./sign_out
import ./welcome { Welcome }

// Only an instructor's review draws a bearing reversed, so no student's screen hints at a suspect.
claim never uses Bearing.reversed except [review_screen.ReviewScreen]

// Signing out erases what's been typed, so no screen does it without the warning.
claim never uses Server.sign_out except [sign_out.sign_out]

// Students borrow their instructors' laptops, and a draft of a course holds all of its figures.
const config = site.Config { erase_unsent_at_sign_out: true }

// This takes a screen's place if there's no such address, or if a query that the screen awaits is
// refused.
view ErrorPage(error: CallError) at else in Layout {
  // If a session has just ended, the layout is already offering a sign-in.
  if error.kind is :signed_out and not Server.session_ended {
    <Welcome/>
  } else {
    <main class="flow narrow">
      <h1>{error.message}</h1>
      <a href="/">"Go to the exercises"</a>
    </main>
  }
}
