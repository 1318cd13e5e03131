// The rows of the forms in which a student enters their legs, and an instructor a course's.
import editing { Draft }
import icons { Icon }
import extra/sortable { Move, Sortable }
import ../../share/bearing { Bearing }
import ../../share/traverse { max_legs, min_legs }
import ./entry { Entry, EntryLeg }

pub view FreeLegs(edit draft: Draft<Entry>) {
  <LegList
    ids={@draft.legs.filter_map(leg => leg.id.value())}
    length_heading="Paces"
    on.add={@draft.legs.add().id.set(value)}
    on.remove={_ = @draft.legs.remove(value)}
    on.move={
      moved = @draft.legs.remove(value.from.index)
      @draft.legs.insert(value.to.index, moved)
    }
  >
    view fields(at) {
      <PacedLeg
        number={at + 1}
        leg={edit @draft.legs[at]}
        on.next={focus_after(at, @draft.legs.size)}
      />
    }
  </LegList>
}

// All of the legs, of which only those that were returned can be changed.
pub view ReturnedLegs(edit draft: Draft<Entry>, returned: [Int]) {
  <Headings length="Paces"/>
  <ul class="leg-list" aria-label="Legs">
    for at, _leg in @draft.legs {
      <li class.returned={returned.has(at)}>
        <PacedLeg number={at + 1} leg={edit @draft.legs[at]} is_locked={not returned.has(at)}/>
      </li>
    }
  </ul>
}

view PacedLeg(number: Int, edit leg: Draft<EntryLeg>, is_locked: Bool = false, on.next) {
  <LegFields
    number={number}
    bearing={edit @leg.bearing}
    is_locked={is_locked}
    on.next={on.next()}
    aria-label="Paces of leg {number}"
    placeholder="Paces"
    inputmode="numeric"
    value={edit @leg.paces}
  />
}

// Legs that can all be changed, added to, removed and put in another order. `fields` and
// `on.remove` are given a leg's position, and `on.add` an id for the new one.
pub view LegList(
  ids: [Int],
  length_heading: Str,
  fields: view(Int),
  on.add: Int,
  on.remove: Int,
  on.move: Move<Int>,
) {
  fn add_leg() {
    number = ids.size + 1
    on.add(Random.below(1 << 50))
    Window.focus("bearing-{number}")
  }

  <Headings length={length_heading} class="movable"/>
  <Sortable
    items={ids}
    id={id => id}
    name={id => "leg {(ids.find(id) else 0) + 1}"}
    label="Legs"
    by_handle_only={true}
    class="leg-list"
    on.move={on.move(value)}
  >
    view row(id) {
      at = ids.find(id) else return
      fields(at)
      <button
        type="button"
        class="ghost icon"
        aria-label="Remove leg {at + 1}"
        disabled={ids.size <= min_legs}
        on.click={on.remove(at)}
      >
        <Icon name={icons.x}/>
      </button>
    }
  </Sortable>
  <div>
    <button type="button" id="add-leg" disabled={ids.size >= max_legs} on.click={add_leg()}>
      <Icon name={icons.plus}/>"Add a leg"
    </button>
  </div>
}

// Moves on from the leg at this position in a LegList.
pub fn focus_after(at: Int, count: Int) {
  if at + 1 < count { Window.focus("bearing-{at + 2}") } else { Window.focus("add-leg") }
}

// Each field has a label of its own, so a screen reader has no use for these.
view Headings(length: Str, ...div) {
  <div class="leg-headings" aria-hidden="true" ...><span>"Bearing"</span><span>{length}</span></div>
}

// Other attributes go to the field for the leg's length. Enter moves on, since it would otherwise
// send a loop that's only partly copied.
pub view LegFields(
  number: Int,
  edit bearing: Draft<Bearing?>,
  is_locked: Bool = false,
  on.next,
  ...input,
) {
  <div class="leg-fields">
    <strong>"Leg {number}"</strong>
    <div>
      <input
        id="bearing-{number}"
        aria-label="Bearing of leg {number}"
        placeholder="Bearing"
        autocomplete="off"
        autocapitalize="characters"
        value={edit @bearing}
        disabled={is_locked}
        required
        on.keydown.enter.prevent={Window.focus("length-{number}")}
      />
    </div>
    <div>
      <input
        id="length-{number}"
        autocomplete="off"
        disabled={is_locked}
        required
        on.keydown.enter.prevent={on.next()}
        ...
      />
    </div>
  </div>
}
