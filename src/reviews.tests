import tasks
import server/scenarios { power_loss, start }
import ../share/course { meadow_course, measured }
import ../share/traverse { walked }
import ./exercises { Terms }
import ./helpers/accounts { joined, signed_in }
import ./helpers/actions { hand_in_as, handing_in, history_of, is_confirmed, meadow_terms }
import ./helpers/camps { Camp }
import ./helpers/samples { doubtful, east_for_west, mended, miscounted, slipped, triangle }
import ./main { play }
import ./people
import ./sheet { Status }
import ./tolerance { Tenths, Unit }

with scenarios

test "a suspect is returned and walked again, and the sheet is accepted" {
  play(() => {
    camp = Camp()
    expect camp.review().findings[0].suspects == [1]
    camp.ida.send(camp.deciding(:returned([1])))
    expect hand_in_as(camp.ann, camp.meadow, "90/41 0/30 233.1/50") fails e
      and e.message == "You can only change the legs that were returned."

    hand_in_as(camp.ann, camp.meadow, mended)
    expect camp.review().findings.map(finding => finding.closes) == [false, true]
    camp.ida.send(camp.deciding(:accepted))
    expect hand_in_as(camp.ann, camp.meadow, slipped) fails e
      and e.message.contains("has been accepted")
  })
}

test "a student can't review or decide any sheet" {
  play(() => {
    camp = Camp()
    for student in [copy camp.ann, joined("bo")] {
      expect student.send(Server.reviews.one(camp.meadow, camp.ann_id)) fails e
        and e.kind is :forbidden
      expect student.send(camp.deciding(:accepted)) fails e and e.kind is :forbidden
    }
  })
}

test "a student who is made an instructor still can't review their own sheet" {
  play(() => {
    camp = Camp()
    signed_in("admin").send(Server.people.set_role(camp.ann_id, :instructor))
    refusal = "Another instructor has to review your sheet."
    expect camp.ann.send(Server.reviews.one(camp.meadow, camp.ann_id)) fails e
      and e.message == refusal
    expect camp.ann.send(camp.deciding(:accepted)) fails e and e.message == refusal
  })
}

test "a decision is refused if the sheet or the tolerance has changed since it was seen" {
  play(() => {
    camp = Camp()
    accepting = camp.deciding(:accepted)
    match each(1, 2, 3) {
      1 => hand_in_as(camp.ann, camp.meadow, mended)
      2 => signed_in("admin").send(camp.deciding(:returned([1])))
      else => camp.change_terms(Terms { ..meadow_terms, unit: :meters })
    }

    expect camp.ida.send(accepting) fails e and e.message.contains("has changed since you saw it")
  })
}

test "a decision is refused if the course or its limits have changed since it was seen" {
  play(() => {
    usual = meadow_course()
    (seen, now): (Course?, Course?) = each(
      (none, some(usual)),
      (some(usual), none),
      (some(usual), some(Course { ..usual, bearing_limit: 5.1 })),
      (some(usual), some(Course { ..usual, distance_limit: 50.0 })),
      (some(usual), some(measured("0/80 90/40 143.1/50 240.3/80.61"))),
    )
    camp = Camp(miscounted)
    camp.set_course(seen)
    accepting = camp.deciding(:accepted)
    camp.set_course(now)
    expect camp.ida.send(accepting) fails e and e.message.contains("has changed since you saw it")

    // It's taken if the course is again as it was shown.
    camp.set_course(seen)
    camp.ida.send(accepting)
  })
}

test "every version's comparison follows the course, and nothing else in a review does" {
  play(() => {
    camp = Camp(triangle)
    hand_in_as(camp.ann, camp.meadow, "90/40 0/30 306.9/50")
    hand_in_as(camp.ann, camp.meadow, east_for_west)
    camp.ida.send(camp.deciding(:returned([2])))
    without = camp.review()
    expect without.comparisons.is_empty() and without.findings[1].suspects == [1]
    cases: List<(Course, List<List<Int>?>)> = [
      (meadow_course(), [none, none, some([2])]),
      (measured("90/45 180/30 306.9/50"), [some([0]), some([0, 1]), none]),
    ]
    for (course, expected) in cases {
      camp.set_course(course)
      review = camp.review()
      expect review.comparisons.map(it => if it is :matched(found) {
        some(found.off_legs)
      } else {
        none
      }) == expected

      expect (review.history, review.findings) == (without.history, without.findings)
    }

    camp.set_course(none)
    expect camp.review() == without
  })
}

// A Basis only has the label, so a change between two that read alike would go unnoticed.
test "no two tolerances have the same label" {
  var labels = Set<Text>()
  for tenths in 1..=999 {
    for unit in Unit.all {
      labels.add(Tolerance { amount: Tenths.units(tenths), unit }.label())
    }
  }

  expect labels.size == 1_998
}

test "a return has to name legs that the sheet has" {
  play(() => {
    camp = Camp()
    expect camp.ida.send(camp.deciding(each(:returned([]), :returned([3])))) fails e
      and e.message == "Choose which of this sheet's legs to return."
  })
}

test "suspects follow the tolerance, and decisions don't" {
  play(() => {
    camp = Camp(doubtful)
    expect camp.review().findings[0].suspects == [1]
    camp.ida.send(camp.deciding(:returned([1])))
    camp.change_terms(Terms { ..meadow_terms, tolerance: 1.0 })
    expect camp.review().findings[0].suspects.is_empty()
    expect camp.review().history.status is :returned
  })
}

test "of two instructors and a student who all act at once, just one succeeds" {
  play(() => {
    (camp, admin) = (Camp(), signed_in("admin"))
    attempts = [
      (copy camp.ida, camp.deciding(:accepted)),
      (admin, camp.deciding(:returned([0]))),
      (copy camp.ann, handing_in(camp.meadow, 1, mended)),
    ]
    simulate(only: [], () => {
      replies = tasks.map_index(attempts.size, at => attempts[at].0.post_call(attempts[at].1))
      expect replies.count(reply => reply.status() == 200) == 1
      expect history_of(camp.ann, camp.meadow).revision == 2
    })
  })
}

test "a decision is saved whole and once, even if the server crashes or its disk fails" {
  set_time_limit(2m)
  (verdict, status) = each((Verdict.accepted, Status.accepted), (:returned([0, 2]), :returned))
  play(() => {
    camp = Camp()
    same_call = camp.ida.with_header("idempotency-key", "first-decision")
    deciding = camp.deciding(verdict, comment: "Seen at the creek")
    expected: List<(Verdict, Text, Text)> = [(verdict, "Seen at the creek", "ida")]
    was_confirmed = simulate(() => is_confirmed(same_call, deciding))

    // It may have been lost, but not if Ida was told that it was saved.
    saved = camp.decisions_after_power_cut()
    expect saved == expected or (saved.is_empty() and not was_confirmed)

    same_call.send(deciding)
    expect camp.decisions_after_power_cut() == expected
    expect history_of(camp.ann, camp.meadow).status == status
    expect hand_in_as(camp.ann, camp.meadow, mended) fails e and e.kind is :invalid
  })
}

// As Ann is shown them. Her only version has to be just as it was.
fn Camp.decisions_after_power_cut(self) -> List<(Verdict, Text, Text)> {
  power_loss()
  start([])
  versions = history_of(@ann, @meadow).versions
  expect versions.map(version => version.traverse) == [walked(slipped)]
  versions[0].decisions.map(made => (made.verdict, made.comment, made.instructor))
}

test "a crash while a decision is being changed never loses the earlier one" {
  set_time_limit(2m)
  play(() => {
    camp = Camp()
    camp.ida.send(camp.deciding(:accepted))
    returning = camp.deciding(:returned([1]))
    _ = simulate(() => camp.ida.post_call(returning))

    // Ida presses again on her old screen, which is out of date if the first press was saved.
    if camp.review().history.status is :returned {
      expect camp.ida.send(returning) fails e and e.message.contains("has changed since you saw it")
    } else {
      camp.ida.send(returning)
    }

    expect camp.decisions_after_power_cut() == [(:accepted, "", "ida"), (:returned([1]), "", "ida")]
  })
}
