// The form in which a student copies a loop from their notebook, which is drawn as they type.
import calls
import drafts
import editing { Draft }
import router
import widgets/toasts
import ../../share/bearing { Bearing }
import ../../share/traverse { Leg, Legs, Paces, Stride, Traverse }
import ../../src/exercise { Remarks }
import ../../src/history { History }
import ../../src/my_sheets { OwnSheet }
import ./leg_form { LegFields, LegHeadings, LegList, Preview, focus_after }
import ./plot { Legend, Plot }
import ./sheet_parts { Closure }
import ./words

// Stored drafts name this type, its file and its fields, so none of those can be renamed.
data EntryLeg { key id: Int, bearing: Bearing? = none, paces: Paces? = none }

data Entry { stride: Stride? = none, legs: List<EntryLeg>, note: Remarks = "" }

// A new version begins as a copy of the newest one, if there is one.
fn starting_from(history: History) -> Entry {
  newest: read Traverse? = history.versions.last()?.traverse
  legs = leg_form.starting_rows(newest?.legs else [], (id, leg) => {
    EntryLeg { id, bearing: leg?.bearing, paces: leg?.paces }
  })

  Entry { stride: newest?.stride, legs }
}

fn EntryLeg.leg(self) -> Leg? { Leg { bearing: try @bearing, paces: try @paces } }

// This is none if any figure is missing.
fn Entry.traverse(self) -> Traverse? {
  legs = try leg_form.all_legs(@legs.map(row => row.leg()))
  Traverse { stride: try @stride, legs: try Legs.of(legs) }
}

pub view EntryForm(sheet: OwnSheet) {
  live id = sheet.exercise.id
  live returned: List<Int> = if sheet.scope is :legs(legs) { legs } else { [] }
  live on_screen = calls.deciding_on(sheet.history.revision)

  // A saved leg is only known by its position, so what's typed can't be merged into a newer
  // version. Each version has a draft of its own, and an older one is listed for them to copy.
  live number = sheet.history.versions.size + 1

  // allow(unchecked-edit): Handing in overwrites nothing, and `on_screen` notices other changes.
  var draft = Draft.of(starting_from(sheet.history))

  fn hand_in(entered: Entry) {
    traverse = entered.traverse() else fail calls.invalid("Fill in your stride and every leg.")
    await Server.my_sheets.hand_in(@id, @on_screen.seen, traverse, entered.note)
  }

  <div class="workbench">
    <form
      edits={edit @draft}
      key={(@id, @number)}
      on.submit={
        await hand_in(form)
        form.reset()
        toasts.show("Your sheet has been handed in.", kind: :success)
        router.push("/sheets/{@id}")
      }
    >
      <EntryFields draft={edit @draft} returned={@returned}/>
      <drafts.Autosave name="version {@number}"/>
      <footer>
        <small class="muted">"Every version that you hand in is kept."</small>
        <button class="primary">"Hand in"</button>
      </footer>
    </form>
    <EntryPreview draft={@draft} returned={@returned}/>
  </div>
}

view EntryFields(edit draft: Draft<Entry>, returned: [Int]) {
  <div>
    <label>
      "Stride in meters"
      <input
        class="stride"
        inputmode="decimal"
        value={edit @draft.stride}
        disabled={not returned.is_empty()}
        required
        on.keydown.enter.prevent={Window.focus("bearing-1")}
      />
    </label>
    <small class="muted">"This is the distance that one of your paces covers."</small>
  </div>
  <hgroup>
    <h2>"Bearings and paces"</h2>
    <p>"Write a bearing as an azimuth, such as 135, or by its quadrant, such as S45E."</p>
    if not returned.is_empty() { <p>"Only {words.legs(returned)} can be changed."</p> }
  </hgroup>
  if returned.is_empty() {
    <FreeLegs draft={edit @draft}/>
  } else {
    <ReturnedLegs draft={edit @draft} returned={returned}/>
  }
  <div>
    <label>
      "Note to your instructor (optional)" <textarea value={edit @draft.note}></textarea>
    </label>
  </div>
}

view FreeLegs(edit draft: Draft<Entry>) {
  <LegList
    ids={@draft.legs.filter_map(leg => leg.id.value())}
    length_heading="Paces"
    on.change={
      rows = value.applied_to(@draft.legs[..], id => Draft.of(EntryLeg { id }))
      @draft.legs.replace_range(0, @draft.legs.size, rows)
    }
  >
    view fields(at) {
      <PacedLeg
        number={at + 1}
        leg={edit @draft.legs[at]}
        on.next={focus_after(at, @draft.legs.size)}
      />
    }
  </LegList>
}

// All of the legs, of which only those that were returned can be changed.
view ReturnedLegs(edit draft: Draft<Entry>, returned: [Int]) {
  <LegHeadings length="Paces"/>
  <ul class="leg-list" aria-label="Legs">
    for at, _leg in @draft.legs {
      <li class.returned={returned.has(at)}>
        <PacedLeg number={at + 1} leg={edit @draft.legs[at]} is_locked={not returned.has(at)}/>
      </li>
    }
  </ul>
}

view PacedLeg(number: Int, edit leg: Draft<EntryLeg>, is_locked: Bool = false, on.next) {
  <LegFields
    number={number}
    bearing={edit @leg.bearing}
    is_locked={is_locked}
    on.next={on.next()}
    aria-label="Paces of leg {number}"
    placeholder="Paces"
    inputmode="numeric"
    value={edit @leg.paces}
  />
}

view EntryPreview(draft: Draft<Entry>, returned: [Int]) {
  live stride = draft.stride.value()

  // No leg has a length until there's a stride.
  <Preview
    entered={if @stride is none { [] } else { draft.legs.map(row => row.value()?.leg()) }}
    prompt="Enter your stride and a leg, and your path is drawn here."
  >
    view plot(legs) {
      if @stride is some(stride) { <Plot stride={stride} legs={legs} marked={returned}/> }
      <Legend marked={if returned.is_empty() { "" } else { "Returned" }}/>
    }
    view figures(finished) {
      if @stride is some(stride) and Legs.of(finished) is some(legs) {
        <Closure traverse={Traverse { stride, legs }}/>
      }
    }
  </Preview>
}
