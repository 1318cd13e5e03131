// One student's work on one exercise: each version that they've handed in, and each decision that
// an instructor has made. Both lists only grow, and the sheet's status follows from them.
import calls
import ../share/traverse { Traverse }
import ./exercise { Remarks }

pub data Version { traverse: Traverse, note: Remarks, handed_in: Moment }

// A return has the positions of the legs to walk again, which count from 0.
pub type Verdict = accepted | returned(legs: List<Int>)

// `version` is the number of the version that was judged, which counts from 1.
pub data Decision {
  version: Int,
  verdict: Verdict,
  comment: Remarks,
  instructor_id: Text,
  made: Moment,
}

pub data Sheet { versions: List<Version> = [], decisions: List<Decision> = [] }

pub type Status = waiting | returned | accepted | not_handed_in

pub fn Sheet.status(self) -> Status {
  claim (result is :not_handed_in) == @versions.is_empty()
  claim if not @versions.is_empty() {
    (result is :accepted) == (@decisions.last()?.verdict is some(:accepted))
  }

  // A return only shows until it's answered. In every case that's left, the sheet is waiting.
  claim if not @versions.is_empty() {
    (result is :returned)
      == (@decisions.last() is some(decided)
        and decided.verdict is :returned(_)
        and decided.version == @versions.size)
  }

  if @versions.is_empty() { return :not_handed_in }
  newest = @decisions.last() else return :waiting
  match newest.verdict {
    :accepted => :accepted
    :returned(_) => if newest.version == @versions.size { :returned } else { :waiting }
  }
}

// This goes up with every change, so it tells whether a screen is out of date.
pub fn Sheet.revision(self) -> Int { @versions.size + @decisions.size }

// Screens show times to the minute, and students use the last one.
pub fn Sheet.is_late(self, due: Moment?) -> Bool {
  claim result
    == (due is some(deadline)
      and @versions.first() is some(first)
      and minute_of(first.handed_in) > minute_of(deadline))

  // A form sets a due time on the minute. All of that minute is in time, and nothing after it is.
  claim if due is some(deadline) and @versions.first() is some(first) {
    (if first.handed_in <= deadline { not result })
      and (if first.handed_in - deadline >= 1m { result })
      and if deadline.micros() % 60_000_000 == 0 and first.handed_in - deadline < 1m { not result }
  }

  due is some(deadline)
    and @versions.first() is some(first)
    and first.handed_in.round_down(1m) > deadline.round_down(1m)
}

spec fn minute_of(time: Moment) -> Int { time.micros().floor_div(60_000_000) }

// Nobody is made late by answering a return, and nobody stops being late by handing in again.
pub proof fn lateness_is_settled_by_the_first_version(earlier: Sheet, later: Sheet, due: Moment?) {
  claim if later.continues(earlier) and not earlier.versions.is_empty() {
    later.is_late(due) == earlier.is_late(due)
  }
}

// Whether all that the earlier sheet had is still here, unchanged and in the same order.
pub fn Sheet.continues(self, earlier: Sheet) -> Bool {
  claim if result {
    (every at in 0..earlier.versions.size { @versions.get(at) == earlier.versions[at] })
      and every at in 0..earlier.decisions.size { @decisions.get(at) == earlier.decisions[at] }
  }

  (versions, decisions) = (earlier.versions.size, earlier.decisions.size)
  versions <= @versions.size
    and decisions <= @decisions.size
    and @versions[..versions] == earlier.versions
    and @decisions[..decisions] == earlier.decisions
}

// Each decision is about a version that's here, and a sheet is never shown as accepted unless it's
// the newest version that was accepted.
pub spec fn Sheet.is_orderly(self) -> Bool {
  (every decision in @decisions { 1 <= decision.version <= @versions.size })
    and if @status() is :accepted { @decisions.last()?.version == @versions.size }
}

// ## Handing in

// What the next version may change.
pub type Scope = everything | legs(List<Int>) | nothing

// A return stays in force while the student corrects their answer to it. Otherwise they could
// change any leg by handing in twice.
pub fn Sheet.scope(self) -> Scope {
  decision = @decisions.last() else return :everything
  :returned(legs) = decision.verdict else return :nothing
  judged = @versions[decision.version - 1]
  if judged.traverse.legs.size.all_below(at => legs.has(at)) { :everything } else { :legs(legs) }
}

// Whether these figures may be the next version.
pub fn Sheet.admits(self, next: Traverse) -> Bool {
  claim if @decisions.is_empty() { result }
  claim if @decisions.last() is some(decided) and @versions.last() is some(newest) {
    match decided.verdict {
      :accepted => not result
      :returned(returned) => result
        == ((every at in 0..@versions[decided.version - 1].traverse.legs.size { returned.has(at) })
          or differs_only_in(returned, newest.traverse, next))
    }
  }

  match @scope() {
    :everything => true
    :legs(legs) => @versions.last() is some(last) and differs_only_in(legs, last.traverse, next)
    :nothing => false
  }
}

fn differs_only_in(legs: [Int], last: Traverse, next: Traverse) -> Bool {
  claim result
    == (next.stride == last.stride
      and next.legs.size == last.legs.size
      and every at in 0..last.legs.size { legs.has(at) or next.legs[at] == last.legs[at] })

  if next.stride != last.stride or next.legs.size != last.legs.size { return false }
  for at, leg in last.legs {
    if next.legs[at] != leg and not legs.has(at) { return false }
  }

  true
}

// Nothing is ever removed, so this keeps one student from filling the server with corrections.
const max_unrequested_versions = 20

pub fn Sheet.hand_in(edit self, take version: Version) {
  claim if succeeds {
    @versions == (old @versions) + [old version] and @decisions == old @decisions
  }

  claim if fails { self == old self }

  // Nobody is left unable to hand in a first version, or a fair answer to a return.
  claim if (old self).status() is :not_handed_in | :returned
      and (old self).admits(old version.traverse) {
    succeeds
  }

  // A sheet that's waiting takes a fair correction that changes something, until it has 20
  // versions.
  claim if (old self).status() is :waiting and (old @versions).last() is some(newest) {
    succeeds
      == ((old self).admits(old version.traverse)
        and (newest.traverse != old version.traverse or newest.note != old version.note)
        and (old @versions).size < 20)
  }

  // A sheet that's shown as accepted can't be changed.
  claim if (old self).status() is :accepted { fails }

  // What's handed in always comes up for review.
  claim if succeeds and (old self).is_orderly() { @status() is :waiting }

  if @scope() is :nothing {
    fail calls.invalid("This sheet has been accepted, so it can't be changed.")
  }

  if not @admits(version.traverse) {
    fail calls.invalid("You can only change the legs that were returned.")
  }

  if @status() is :waiting { @check_correction(version) }
  @versions.push(version)
}

fn Sheet.check_correction(self, next: Version) {
  if @versions.last() is some(last) and last.traverse == next.traverse and last.note == next.note {
    fail calls.invalid("That's the same as the version that you've already handed in.")
  }

  if @versions.size >= max_unrequested_versions {
    fail calls.invalid(
      "This sheet can't take more corrections. Wait for an instructor to review it."
    )
  }
}

// ## Deciding

// Whether this may be the next decision.
pub fn Sheet.fits(self, decision: Decision) -> Bool {
  claim if result { decision.version == @versions.size }
  claim if result and decision.verdict is :returned(returned) {
    returned.size > 0 and every at in returned {
      @versions.last() is some(judged) and 0 <= at < judged.traverse.legs.size
    }
  }

  // An instructor can always accept the newest version, or return any of its legs, listed in order.
  claim if @versions.last() is some(judged) and decision.version == @versions.size {
    match decision.verdict {
      :accepted => result
      :returned(returned) => result
        == (returned.size > 0
          and (every at in returned { 0 <= at < judged.traverse.legs.size })
          and every at in 1..returned.size { returned[at - 1] < returned[at] })
    }
  }

  claim if @versions.is_empty() { not result }

  newest = @versions.last() else return false
  if decision.version != @versions.size { return false }
  :returned(legs) = decision.verdict else return true
  not legs.is_empty() and legs.all(at => 0 <= at < newest.traverse.legs.size) and is_rising(legs)
}

fn is_rising(numbers: [Int]) -> Bool {
  numbers.size.all_below(at => at == 0 or numbers[at - 1] < numbers[at])
}

pub fn Sheet.decide(edit self, take decision: Decision) {
  claim succeeds == (old self).fits(old decision)
  claim if succeeds {
    @decisions == (old @decisions) + [old decision] and @versions == old @versions
  }

  claim if fails { self == old self }

  // The newest decision is the one that counts, whatever came before it.
  claim if succeeds {
    @status() == if (old decision).verdict is :accepted { :accepted } else { :returned }
  }

  if not @fits(decision) {
    fail calls.invalid("Choose which of this sheet's legs to return.")
  }

  @decisions.push(decision)
}
