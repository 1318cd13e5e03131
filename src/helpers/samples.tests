// Loops and other values that several files' tests use. A loop's legs are bearing/paces.
import time
import ../../share/traverse { walked }
import ../sheet { Decision, Verdict, Version }
import ../tolerance { Amount, Tolerance }

// The second bearing of a 3-4-5 triangle was written backward.
pub const slipped = "90/40 180/30 233.1/50"
pub const mended = "90/40 0/30 233.1/50"

// This misses by 62 m in 122, and by about 2 m with its second leg reversed.
pub const doubtful = "90/40 180/32 233.1/50"

// Students' walks round the meadow's course.
pub const east_for_west = "0/80 90/40 S36.9W/50 240/81"
pub const at_the_limits = "355/88 95/36 143/50 240/81"
pub const over_the_limits = "354.9/88 95/36 143/56 240/81"
pub const backward_with_a_slip = "270/50 0/100 60/101 323/63"  // with a stride of 0.80 m
pub const turned = "12/80 102/40 155/50 252/81"
pub const stretched = "0/100 90/50 143/63 240/101"
pub const triangle = "90/40 180/30 306.9/50"
pub const miscounted = "2/80 90/60 143/50 240/81"

// A time on the day that a scene starts.
pub fn today_at(clock: Str) -> Moment { time.parse("2027-03-01T{clock}Z") else panic("not a time") }

pub fn percent(amount: Amount) -> Tolerance { Tolerance { amount, unit: :percent } }
pub fn meters(amount: Amount) -> Tolerance { Tolerance { amount, unit: :meters } }

pub fn version(legs: Str) -> Version {
  Version { traverse: walked(legs), note: "", handed_in: Moment.epoch() }
}

pub fn decision(number: Int, take verdict: Verdict, by: Str = "ida") -> Decision {
  Decision { version: number, verdict, comment: "", instructor_id: by, made: Moment.epoch() }
}
