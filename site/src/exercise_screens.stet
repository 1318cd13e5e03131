// The forms in which an instructor sets an exercise, and changes or deletes one.
import calls
import editing { Draft }
import router
import widgets/dialog
import ../../src/exercises { Terms }
import ./controls { BackLink, Field }
import ./layout { Shell }

view NewExerciseScreen() at "/new-exercise" in Shell {
  var draft = Draft<Terms>.blank()

  <title>"Set an exercise"</title>
  <BackLink href="/">"All exercises"</BackLink>
  <h1>"Set an exercise"</h1>
  <form
    class="card short-form"
    edits={edit @draft}
    key={1}
    on.submit={
      id = await Server.exercises.add(form)
      router.push("/exercises/{id}")
    }
  >
    <TermsFields terms={edit @draft}/>
    <footer><button class="primary">"Set exercise"</button></footer>
  </form>
}

view EditExerciseScreen(id: Text) at "/exercises/{id}/edit" in Shell {
  live terms = await Server.exercises.terms(id)
  live on_screen = calls.deciding_on(@terms)
  var draft = Draft.of(@terms)

  fn delete() {
    if await dialog.confirm("Delete {@terms.title}?", accept: "Delete", is_destructive: true) {
      await Server.exercises.delete(id, @on_screen.seen)
      router.push("/")
    }
  }

  <title>"Edit {@terms.title}"</title>
  <BackLink href="/exercises/{id}">{@terms.title}</BackLink>
  <h1>"Edit the exercise"</h1>
  <form
    class="card short-form"
    edits={edit @draft}
    key={id}
    on.submit={
      await Server.exercises.update(id, form)
      router.push("/exercises/{id}")
    }
  >
    <TermsFields terms={edit @draft}/>
    <footer>
      <button class="primary">"Save"</button>
      <button type="button" class="ghost danger end" on.click={await delete()}>
        "Delete exercise"
      </button>
    </footer>
  </form>
}

view TermsFields(edit terms: Draft<Terms>) {
  <Field label="Title" value={edit @terms.title} required/>
  <div>
    <label>
      "Instructions"
      <textarea
        rows="4"
        placeholder="Where to start, and which stations to visit"
        value={edit @terms.instructions}
      ></textarea>
    </label>
  </div>
  <Field label="Due (optional)" type="datetime-local" value={edit @terms.due}/>
  <div class="field-pair">
    <Field label="Tolerance" inputmode="decimal" value={edit @terms.tolerance} required/>
    <label>
      "Measured in"
      <select value={edit @terms.unit}>
        <option value="percent">"percent of the loop's length"</option>
        <option value="meters">"meters"</option>
      </select>
    </label>
  </div>
  <small class="muted">
    "The tolerance is the largest gap that counts as closed. Students aren't shown it."
  </small>
}
