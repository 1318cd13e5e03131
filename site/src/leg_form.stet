// What the student's form of legs, in entry.stet, shares with the course's, in course_screen.stet.
// A Draft can't be generic, so each form has its own type of row, and passes its rows in.
import editing { Draft }
import icons { Icon }
import extra/sortable { Sortable }
import ../../share/bearing { Bearing }
import ../../share/traverse { max_legs, min_legs }

// ## Rows and legs

// A form begins with a row for each saved leg, or else with as few blank ones as a loop may have.
// `row` is given an id, which stays with that row as others are added, moved and removed.
pub fn starting_rows<L: Copy, R: Owned>(saved: [L], row: fn(Int, L?) -> R) -> List<R> {
  List.filled_by(max(saved.size, min_legs), id => row(id, saved.get(id)))
}

// The path stops at the first leg that's unfinished, since there's no telling where the next began.
fn legs_so_far<L: Copy + Owned>(entered: [L?]) -> List<L> {
  var legs = List<L>()
  for leg in entered { legs.push(leg else break) }
  legs
}

// This is none if any leg is unfinished.
pub fn all_legs<L: Copy + Owned>(entered: [L?]) -> List<L>? {
  legs = legs_so_far(entered)
  if legs.size == entered.size { legs } else { none }
}

pub type Change = add(id: Int) | remove(at: Int) | move(from: Int, to: Int)

// `blank` makes a new row from its id.
pub fn Change.applied_to<R: Copy + Owned>(self, before: [R], blank: fn(Int) -> R) -> List<R> {
  var rows: List<R> = before
  match self {
    :add(id) => rows.push(blank(id))
    :remove(at) => rows.remove(at)
    :move(from, to) => {
      moved = rows.remove(from)
      rows.insert(to, moved)
    }
  }

  rows
}

// ## Views

// Draws the legs as they're typed, and gives their figures once all of them are finished.
pub view Preview<L: Copy + Owned>(entered: [L?], prompt: Str, plot: view([L]), figures: view([L])) {
  live legs = legs_so_far(entered)

  <figure class="stack">
    if @legs.is_empty() {
      <p class="blank-paper">{prompt}</p>
    } else {
      <div>plot(@legs)</div>
      if @legs.size == entered.size { figures(@legs) }
    }
  </figure>
}

// Legs that can all be changed, added to, removed and put in another order. `fields` is given a
// leg's position.
pub view LegList(ids: [Int], length_heading: Str, fields: view(Int), on.change: Change) {
  fn add_leg() {
    number = ids.size + 1
    on.change(:add(Random.below(1 << 50)))
    Window.focus("bearing-{number}")
  }

  <LegHeadings length={length_heading} class="movable"/>
  <Sortable
    items={ids}
    id={id => id}
    name={id => "leg {(ids.find(id) else 0) + 1}"}
    label="Legs"
    by_handle_only={true}
    class="leg-list"
    on.move={on.change(:move(value.from.index, value.to.index))}
  >
    view row(id) {
      at = ids.find(id) else return
      fields(at)
      <button
        type="button"
        class="ghost icon"
        aria-label="Remove leg {at + 1}"
        disabled={ids.size <= min_legs}
        on.click={on.change(:remove(at))}
      >
        <Icon name={icons.x}/>
      </button>
    }
  </Sortable>
  <div>
    <button type="button" id="add-leg" disabled={ids.size >= max_legs} on.click={add_leg()}>
      <Icon name={icons.plus}/>"Add a leg"
    </button>
  </div>
}

// Moves on from the leg at this position in a LegList.
pub fn focus_after(at: Int, count: Int) {
  if at + 1 < count { Window.focus("bearing-{at + 2}") } else { Window.focus("add-leg") }
}

// Each field has a label of its own, so a screen reader has no use for these.
pub view LegHeadings(length: Str, ...div) {
  <div class="leg-headings" aria-hidden="true" ...><span>"Bearing"</span><span>{length}</span></div>
}

// Other attributes go to the field for the leg's length. Enter moves on, since it would otherwise
// send a loop that's only partly copied.
pub view LegFields(
  number: Int,
  edit bearing: Draft<Bearing?>,
  is_locked: Bool = false,
  on.next,
  ...input,
) {
  <div class="leg-fields">
    <strong>"Leg {number}"</strong>
    <div>
      <input
        id="bearing-{number}"
        aria-label="Bearing of leg {number}"
        placeholder="Bearing"
        autocomplete="off"
        autocapitalize="characters"
        value={edit @bearing}
        disabled={is_locked}
        required
        on.keydown.enter.prevent={Window.focus("length-{number}")}
      />
    </div>
    <div>
      <input
        id="length-{number}"
        autocomplete="off"
        disabled={is_locked}
        required
        on.keydown.enter.prevent={on.next()}
        ...
      />
    </div>
  </div>
}
