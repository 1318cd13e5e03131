// The rows of the form in which a student enters their legs.
import editing { Draft }
import icons { Icon }
import extra/sortable { Sortable }
import ../../share/traverse { max_legs, min_legs }
import ./entry { Entry, EntryLeg }

// Legs that can all be changed, added to, removed and put in another order.
pub view FreeLegs(edit draft: Draft<Entry>) {
  live ids = @draft.legs.filter_map(leg => leg.id.value())

  fn add_leg() {
    @draft.legs.add().id.set(Random.below(1 << 50))
    Window.focus("bearing-{@draft.legs.size}")
  }

  fn move_leg(from: Int, to: Int) {
    moved = @draft.legs.remove(from)
    @draft.legs.insert(to, moved)
  }

  <Headings class="movable"/>
  <Sortable
    items={@ids}
    id={id => id}
    name={id => "leg {(@ids.find(id) else 0) + 1}"}
    label="Legs"
    by_handle_only={true}
    class="leg-list"
    on.move={move_leg(value.from.index, value.to.index)}
  >
    view row(id) {
      at = @ids.find(id) else return
      <LegFields
        number={at + 1}
        leg={edit @draft.legs[at]}
        on.next={
          if at + 1 < @ids.size {
            Window.focus("bearing-{at + 2}")
          } else {
            Window.focus("add-leg")
          }
        }
      />
      <button
        type="button"
        class="ghost icon"
        aria-label="Remove leg {at + 1}"
        disabled={@ids.size <= min_legs}
        on.click={_ = @draft.legs.remove(at)}
      >
        <Icon name={icons.x}/>
      </button>
    }
  </Sortable>
  <div>
    <button type="button" id="add-leg" disabled={@ids.size >= max_legs} on.click={add_leg()}>
      <Icon name={icons.plus}/>"Add a leg"
    </button>
  </div>
}

// All of the legs, of which only those that were returned can be changed.
pub view ReturnedLegs(edit draft: Draft<Entry>, returned: [Int]) {
  <Headings/>
  <ul class="leg-list" aria-label="Legs">
    for at, _leg in @draft.legs {
      <li class.returned={returned.has(at)}>
        <LegFields number={at + 1} leg={edit @draft.legs[at]} is_locked={not returned.has(at)}/>
      </li>
    }
  </ul>
}

// Each field has a label of its own, so a screen reader has no use for these.
view Headings(...div) {
  <div class="leg-headings" aria-hidden="true" ...><span>"Bearing"</span><span>"Paces"</span></div>
}

// Enter moves on, since it would otherwise hand in a loop that's only partly copied.
view LegFields(number: Int, edit leg: Draft<EntryLeg>, is_locked: Bool = false, on.next) {
  <div class="leg-fields">
    <strong>"Leg {number}"</strong>
    <div>
      <input
        id="bearing-{number}"
        aria-label="Bearing of leg {number}"
        placeholder="Bearing"
        autocomplete="off"
        autocapitalize="characters"
        value={edit @leg.bearing}
        disabled={is_locked}
        required
        on.keydown.enter.prevent={Window.focus("paces-{number}")}
      />
    </div>
    <div>
      <input
        id="paces-{number}"
        aria-label="Paces of leg {number}"
        placeholder="Paces"
        autocomplete="off"
        inputmode="numeric"
        value={edit @leg.paces}
        disabled={is_locked}
        required
        on.keydown.enter.prevent={on.next()}
      />
    </div>
  </div>
}
