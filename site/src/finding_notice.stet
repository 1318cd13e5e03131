// Tells an instructor whether a loop closes, and whether one slip would explain it if not.
import ../../share/traverse { Traverse }
import ../../src/suspects { Finding }
import ./words

pub view FindingNotice(traverse: Traverse, finding: Finding, tolerance: Str) {
  <div class="alert finding {words.tone(finding.closes, finding.suspects)}">
    <div>
      <p><strong>{headline(finding)}</strong></p>
      for at in finding.suspects {
        bearing = traverse.legs[at].bearing
        gap = words.meters(finding.gaps_if_reversed[at])
        <p>"If leg {at + 1} was {bearing.reversed()} and not {bearing}, the gap is {gap}."</p>
      }
      <p>
        "The tolerance of {tolerance} allows this loop a gap of {words.meters(finding.allowance)}."
      </p>
    </div>
  </div>
}

fn headline(finding: Finding) -> Text {
  if finding.closes { return "This loop closes." }
  match finding.suspects {
    [] => "This loop doesn't close, and no single reversed bearing explains it."
    [only] => "Leg {only + 1} is a suspect."
    else =>
      "The suspects are {words.legs(finding.suspects)}. Any one of them would explain the gap."
  }
}
