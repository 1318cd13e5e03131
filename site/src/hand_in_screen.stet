// The form in which a student enters a loop, which is drawn as they type.
import calls
import drafts
import editing { Draft }
import router
import widgets/toasts
import ../../share/traverse { Leg, Legs, Traverse }
import ../../src/my_sheets { OwnSheet }
import ./entry { Entry }
import ./layout { BackLink, Shell }
import ./leg_fields { FreeLegs, ReturnedLegs }
import ./plot { Legend, Plot }
import ./sheet_parts { Closure }
import ./sheet_screen { Instructions, ReturnNotice }
import ./words

view HandInScreen(id: Text) at "/sheets/{id}/hand-in" in Shell {
  live sheet = await Server.my_sheets.one(id)

  <title>"Hand in {@sheet.exercise.title}"</title>
  <BackLink href="/sheets/{id}">"Your sheet"</BackLink>
  <hgroup>
    <h1>{@sheet.exercise.title}</h1>
    <p>"Version {@sheet.history.versions.size + 1}"</p>
  </hgroup>
  <Instructions exercise={@sheet.exercise}/>
  <ReturnNotice history={@sheet.history}/>
  if @sheet.scope is :nothing {
    <p class="empty">"You can't hand in another version of this sheet."</p>
  } else {
    // The form starts over if the scope changes, or a leg could be locked with an edit still in it.
    <EntryForm sheet={@sheet} key={@sheet.scope}/>
  }
}

view EntryForm(sheet: OwnSheet) {
  live id = sheet.exercise.id
  live returned: List<Int> = if sheet.scope is :legs(legs) { legs } else { [] }
  live decision = calls.deciding_on(sheet.history.revision)

  // A saved leg is only known by its position, so what's typed can't be merged into a newer
  // version. Each version has a draft of its own, and an older one is listed for them to copy.
  live number = sheet.history.versions.size + 1

  // allow(unchecked-edit): Handing in overwrites nothing, and `decision` notices other changes.
  var draft = Draft.of(entry.starting_from(sheet.history))

  fn hand_in(entered: Entry) {
    traverse = entered.traverse() else fail calls.invalid("Fill in your stride and every leg.")
    await Server.my_sheets.hand_in(@id, @decision.seen, traverse, entered.note)
  }

  <div class="workbench">
    <form
      edits={edit @draft}
      key={(@id, @number)}
      on.submit={
        await hand_in(form)
        form.reset()
        toasts.show("Your sheet has been handed in.", kind: :success)
        router.push("/sheets/{@id}")
      }
    >
      <EntryFields draft={edit @draft} returned={@returned}/>
      <drafts.Autosave name="version {@number}"/>
      <footer>
        <small class="muted">"Every version that you hand in is kept."</small>
        <button class="primary">"Hand in"</button>
      </footer>
    </form>
    <Preview draft={@draft} returned={@returned}/>
  </div>
}

view EntryFields(edit draft: Draft<Entry>, returned: [Int]) {
  <div>
    <label>
      "Stride in meters"
      <input
        class="stride"
        inputmode="decimal"
        value={edit @draft.stride}
        disabled={not returned.is_empty()}
        required
        on.keydown.enter.prevent={Window.focus("bearing-1")}
      />
    </label>
    <small class="muted">"This is the distance that one of your paces covers."</small>
  </div>
  <hgroup>
    <h2>"Bearings and paces"</h2>
    <p>"Write a bearing as an azimuth, such as 135, or by its quadrant, such as S45E."</p>
    if not returned.is_empty() { <p>"Only {words.legs(returned)} can be changed."</p> }
  </hgroup>
  if returned.is_empty() {
    <FreeLegs draft={edit @draft}/>
  } else {
    <ReturnedLegs draft={edit @draft} returned={returned}/>
  }
  <div>
    <label>
      "Note to your instructor (optional)" <textarea value={edit @draft.note}></textarea>
    </label>
  </div>
}

view Preview(draft: Draft<Entry>, returned: [Int]) {
  live legs = legs_so_far(draft)

  <figure class="stack">
    if draft.stride.value() is some(stride) and not @legs.is_empty() {
      <div>
        <Plot stride={stride} legs={@legs} marked={returned}/>
        <Legend marked={if returned.is_empty() { "" } else { "Returned" }}/>
      </div>
      if @legs.size == draft.legs.size and Legs.of(@legs) is some(legs) {
        <Closure traverse={Traverse { stride, legs }}/>
      }
    } else {
      <p class="blank-paper">"Enter your stride and a leg, and your path is drawn here."</p>
    }
  </figure>
}

// The path stops at the first leg that's unfinished, since there's no telling where the next began.
fn legs_so_far(draft: Draft<Entry>) -> List<Leg> {
  var legs = List<Leg>()
  for row in draft.legs {
    leg = row.value()?.leg() else break
    legs.push(leg)
  }

  legs
}
