// Where an instructor accepts a sheet, or returns the legs that they've ticked.
import calls
import widgets/dialog
import widgets/toasts
import ../../src/exercise { Remarks }
import ../../src/reviews { Review }
import ../../src/sheet { Verdict }
import ./words

pub view DecisionForm(review: Review, ticked: [Int], on.decide) {
  live decision = calls.deciding_on(review.basis)
  live is_accepted = review.history.status is :accepted

  // Returns false if the instructor thinks better of it.
  fn decide(comment: Remarks) -> Bool {
    verdict: Verdict = if ticked.is_empty() { :accepted } else { :returned(ticked) }
    if verdict is :accepted and review.findings.last()?.closes == false {
      is_sure = await dialog.confirm("Accept a loop that doesn't close?", accept: "Accept anyway")
      if not is_sure { return false }
    }

    await Server.reviews.decide(
      review.exercise.id, review.student_id, @decision.seen, verdict, comment,
    )
    outcome = if verdict is :accepted { "accepted" } else { "returned" }
    toasts.show("{review.student}'s sheet has been {outcome}.", kind: :success)
    true
  }

  <form
    class="card"
    on.submit={
      if await decide(form) {
        form.reset()
        await on.decide()
      }
    }
  >
    <hgroup>
      <h2>
        if review.history.status is :waiting { "Your decision" } else { "Change the decision" }
      </h2>
      <p>
        "Tick the legs to be walked again. Tick them all to let the stride or the number of legs change too."
      </p>
    </hgroup>
    <div>
      <label>"Comment to the student (optional)" <textarea name="comment"></textarea></label>
    </div>
    <footer>
      <button class="primary" disabled={ticked.is_empty() and @is_accepted}>
        if ticked.is_empty() {
          "Accept the sheet"
        } else if ticked.size <= 3 {
          "Return {words.legs(ticked)}"
        } else {
          "Return {ticked.size} legs"
        }
      </button>
    </footer>
  </form>
}
