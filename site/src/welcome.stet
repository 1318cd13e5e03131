// What a visitor sees, beside the sign-in form.
import ../../share/bearing { Bearing }
import ../../share/traverse { Leg }
import ./plot { Plot }
import ./sign_in { SignInForm }

const example: List<Leg> = [(24, 62), (88, 95), (151, 70), (232, 64), (287, 88)].map(
  ((degrees, paces)) => Leg { bearing: Bearing { azimuth: degrees * 10 }, paces }
)

pub view Welcome() {
  <main class="welcome">
    <hgroup>
      <h1>"Closing the Traverse"</h1>
      <p>
        "Walk the loop, enter your bearings and paces, and see how near you came to your start."
      </p>
    </hgroup>
    <SignInForm/>
    <div class="wide-only"><Plot stride={0.75} legs={example}/></div>
  </main>
}
