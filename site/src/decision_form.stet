// Where an instructor accepts a sheet, or returns the legs that they've ticked.
import calls
import widgets/dialog
import widgets/toasts
import ../../src/exercise { Remarks }
import ../../src/reviews { Review }
import ../../src/sheet { Verdict }
import ./words

// Which button was pressed.
type Outcome = accepted | returned

pub view DecisionForm(review: Review, ticked: [Int], on.decide) {
  live on_screen = calls.deciding_on(review.basis)
  live status = review.history.status

  // Returns false if the instructor thinks better of it.
  fn decide(outcome: Outcome, comment: Remarks) -> Bool {
    verdict: Verdict = if outcome is :accepted { :accepted } else { :returned(ticked) }
    if outcome is :accepted and review.findings.last()?.closes == false {
      is_sure = await dialog.confirm("Accept a loop that doesn't close?", accept: "Accept anyway")
      if not is_sure { return false }
    }

    Review { exercise, student_id, student, .. } = review
    await Server.reviews.decide(exercise.id, student_id, @on_screen.seen, verdict, comment)
    toasts.show("{student}'s sheet has been {outcome.name}.", kind: :success)
    true
  }

  <form
    class="card"
    on.submit={
      if await decide(form) {
        form.reset()
        await on.decide()
      }
    }
  >
    <hgroup>
      <h2>
        if @status is :waiting { "Your decision" } else { "Change the decision" }
      </h2>
      <p>
        "Tick the legs to be walked again. Tick them all to let the stride or the number of legs change too."
      </p>
    </hgroup>
    <div>
      <label>"Comment to the student (optional)" <textarea name="comment"></textarea></label>
    </div>
    <footer>
      <button
        name="outcome"
        value="returned"
        class.primary={not ticked.is_empty()}
        disabled={ticked.is_empty()}
      >
        {return_label(ticked)}
      </button>
      <button
        name="outcome"
        value="accepted"
        class.primary={ticked.is_empty() and @status is :waiting}
        disabled={not ticked.is_empty() or @status is :accepted}
      >
        "Accept the sheet"
      </button>
    </footer>
  </form>
}

fn return_label(ticked: [Int]) -> Text {
  match ticked.size {
    0 => "Return legs"
    1..=3 => "Return {words.legs(ticked)}"
    else => "Return {ticked.size} legs"
  }
}
