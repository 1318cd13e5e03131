// How the screens put figures and states into words.
import locale
import ../../share/traverse { Meters }
import ../../src/sheet { Status }

pub fn meters(distance: Meters) -> Text { "{locale.number(distance, decimals: 2)} m" }

// Names legs by their numbers, as in "leg 2", "legs 2 and 5" or "legs 1 to 8".
pub fn legs(positions: [Int]) -> Text {
  count = positions.size
  if count > 2 and count.all_below(at => positions[at] == positions[0] + at) {
    return "legs {positions[0] + 1} to {positions[0] + count}"
  }

  numbers = locale.list(positions.map(at => "{at + 1}"))
  if count == 1 { "leg {numbers}" } else { "legs {numbers}" }
}

// For a phrase from this file that begins a sentence.
pub fn capitalized(phrase: Str) -> Text { "{phrase[..1].upper_ascii()}{phrase[1..]}" }

pub fn due(deadline: Moment?) -> Text {
  if deadline is some(at) { "Due {locale.date_time(at)}" } else { "No due time" }
}

pub table status(of: Status) -> Str {
  :waiting       => "Awaiting review"
  :returned      => "Returned"
  :accepted      => "Accepted"
  :not_handed_in => "Not handed in"
}

pub const late = "Late"

// The class that colors what was found about a loop.
pub fn tone(closes: Bool, suspects: [Int]) -> Literal {
  if closes { "success" } else if suspects.is_empty() { "danger" } else { "warning" }
}
