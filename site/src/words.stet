// How the screens put figures and states into words.
import locale
import ../../share/traverse { Meters }
import ../../src/sheet { Status }

pub fn meters(distance: Meters) -> Text { "{locale.number(distance, decimals: 2)} m" }

// Names legs by their numbers, as in "leg 2" or "legs 2 and 5".
pub fn legs(positions: [Int]) -> Text {
  numbers = locale.list(positions.map(at => "{at + 1}"))
  if positions.size == 1 { "leg {numbers}" } else { "legs {numbers}" }
}

pub fn due(deadline: Moment?) -> Text {
  if deadline is some(at) { "Due {locale.date_time(at)}" } else { "No due time" }
}

pub table status(of: Status) -> Str {
  :waiting       => "Awaiting review"
  :returned      => "Returned"
  :accepted      => "Accepted"
  :not_handed_in => "Not handed in"
}

// The class that colors what was found about a loop.
pub fn tone(closes: Bool, suspects: [Int]) -> Literal {
  if closes { "success" } else if suspects.is_empty() { "danger" } else { "warning" }
}
