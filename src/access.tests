import calls { Edit, Seen }
import server/access_test { Customer }
import server/scenarios { Reply, TestClient, anonymous }
import server/two_worlds
import ../share/course { meadow_course, measured }
import ./courses
import ./exercises { Terms }
import ./helpers/accounts { invited, joined, signed_in }
import ./helpers/actions {
  changing_course, hand_in_as, handing_in, history_of, meadow_terms, set_meadow,
}
import ./helpers/camps { Camp }
import ./helpers/samples { doubtful, east_for_west, mended, meters, percent, slipped }
import ./main { play }
import ./people
import ./tolerance { Tolerance }

// This fails if a student can see or change what's another's, or use what's only for instructors.
// It finds each export by itself.
test "each route keeps users apart" with scenarios {
  set_time_limit(5m)
  access_test.run(play, set_up_users, [
    :shared("/_calls/account/join"),
    :shared("/_calls/reset/*"),
  ])
}

// Each of the next six plays a scene twice, changing only a secret, and fails if any route then
// sends an outsider something different.
test "a student can't tell whether their sheet has a suspect" with scenarios {
  set_time_limit(5m)

  // At 3% the second leg is a suspect. At 1% nothing explains the gap, and at 99% it passes.
  check_hidden(percent(3.0), each(percent(1.0), percent(99.0)))
}

test "nor can they if the tolerance is in meters, or tell which unit it's in" with scenarios {
  set_time_limit(5m)
  check_hidden(meters(3.0), each(meters(1.0), meters(99.0), percent(3.0)))
}

// Ann has a waiting sheet, a returned one and an accepted one, both when their tolerances are set
// and when the scene ends.
fn check_hidden(one: Tolerance, other: Tolerance) {
  two_worlds.run(play, worlds => {
    waiting = Camp(doubtful)
    (returned, accepted) =
      (waiting.with_new_exercise(doubtful), waiting.with_new_exercise(doubtful))
    Camp { ida, ann, .. } = waiting
    ida.send(returned.deciding(:returned([0, 1])))
    ida.send(accepted.deciding(:accepted))
    ids = [copy waiting.meadow, copy returned.meadow, copy accepted.meadow]
    _ = worlds.secretly_either(
      owner: ida,
      outsiders: [copy ann, anonymous()],
      () => set_tolerances(ida, ids, one),
      () => set_tolerances(ida, ids, other),
    )

    // She tries each leg reversed, in case being refused or not gives the suspect away.
    for id in ids {
      for legs in [
        "270/40 180/32 233.1/50",
        "90/40 0/32 233.1/50",
        "90/40 180/32 53.1/50",
        doubtful,
      ] {
        _ = ann.post_call(handing_in(id, history_of(ann, id).revision, legs))
      }
    }

    try_changing_course(ann, waiting.meadow)
    ida.send(waiting.deciding(:returned([1])))
    expect ids.map(id => history_of(ann, id)).map(it => (it.status, it.versions.size))
      == [(:returned, 5), (:waiting, 4), (:accepted, 1)]
  })
}

fn set_tolerances(instructor: TestClient, ids: [Text], chosen: Tolerance) -> Reply {
  change =
    Edit.of(meadow_terms, Terms { ..meadow_terms, tolerance: chosen.amount, unit: chosen.unit })
  replies = ids.map(id => instructor.post_call(Server.exercises.update(id, change)))
  expect replies.all(reply => reply.status() == 200)
  replies[0]
}

test "a student can't tell what the course is, or whether there is one" with scenarios {
  set_time_limit(5m)
  other = each(some(measured("0/80 70/40 150/50 200/60 295/55")), none)
  two_worlds.run(play, worlds => {
    camp = Camp.without_sheet()
    Camp { ida, ann, meadow, .. } = camp
    (one_way, other_way) =
      (changing_course(ida, meadow, meadow_course()), changing_course(ida, meadow, other))
    _ = worlds.secretly_either(
      owner: ida,
      outsiders: [copy ann, anonymous()],
      () => ida.post_call(one_way),
      () => ida.post_call(other_way),
    )
    hand_in_as(ann, meadow, east_for_west)
    ida.send(camp.deciding(:returned([2])))
    hand_in_as(ann, meadow, "0/80 90/40 143/50 240/81")
    try_changing_course(ann, meadow)
  })
}

test "a student can't tell what was decided about another's sheet" with scenarios {
  set_time_limit(5m)
  two_worlds.run(play, worlds => {
    (camp, (bo, _)) = (Camp(), invited("bo"))
    hand_in_as(bo, camp.meadow, slipped)
    (accepting, returning) =
      (camp.deciding(:accepted), camp.deciding(:returned([1]), comment: "Backward?"))
    _ = worlds.secretly_either(
      owner: camp.ida,
      outsiders: [copy bo, anonymous()],
      () => camp.ida.post_call(accepting),
      () => camp.ida.post_call(returning),
    )
    hand_in_as(bo, camp.meadow, mended)
    try_changing_course(bo, camp.meadow)
  })
}

test "a student can't tell whether another has handed in a sheet" with scenarios {
  set_time_limit(5m)
  two_worlds.run(play, worlds => {
    admin = signed_in("admin")
    (id, ann, (bo, _)) = (set_meadow(admin), joined("ann"), invited("bo"))
    _ = worlds.secretly(
      owner: ann,
      outsiders: [copy bo, anonymous()],
      () => ann.post_call(handing_in(id, 0, slipped)),
    )
    hand_in_as(bo, id, slipped)

    // A later exercise's id mustn't count the changes that came before it.
    _ = set_meadow(admin)
  })
}

test "only instructors can tell what a student's email address is" with scenarios {
  set_time_limit(5m)
  two_worlds.run(play, worlds => {
    (admin, (bo, _)) = (signed_in("admin"), invited("bo"))
    id = set_meadow(admin)
    _ = worlds.secretly_either(
      owner: admin,
      outsiders: [copy bo, anonymous()],
      () => admin.post_call(Server.people.invite("Ann", "ann@example.com", :student)),
      () => admin.post_call(Server.people.invite("Ann", "amy@example.com", :student)),
    )
    hand_in_as(bo, id, slipped)
    try_changing_course(bo, id)
  })
}

// two_worlds can't make up these calls' arguments. They try each guess at what's there.
fn try_changing_course(student: TestClient, id: Str) {
  for outsider in [copy student, anonymous()] {
    for guess in [none, some(meadow_course())] {
      _ = outsider.post_call(Server.courses.set(id, Seen.of(guess), meadow_course()))
      _ = outsider.post_call(Server.courses.remove(id, Seen.of(guess)))
    }
  }
}

// List what a lower role may use after `except`, so that a route that's added later is refused too.
const only_for_admins = """
  /_calls/people/* except /_calls/people/list /_calls/people/invite /_calls/people/withdraw
  /_calls/people/set_disabled
  """

// This is called for each of two users, on one server. If the test can't make an export work, it
// prints a line to add here, and a release waits for that.
fn set_up_users(name: Str) -> Customer {
  (user, signed_out, admin) = (joined(name), joined("old-{name}"), signed_in("admin"))
  expect signed_out.post("/_calls/sign_out", "").status() == 204
  ((clerk, _), (leaver, leaver_id)) =
    (invited("clerk-{name}", :instructor), invited("left-{name}", :instructor))
  exercise_id = set_meadow(admin)
  hand_in_as(user, exercise_id, slipped, note: "Walked by {name}")
  Customer {
    people: [user],
    staff: [copy admin, copy clerk],  // They may see every user's data.
    staff_only: [
      "/_calls/camp/tally", "/_calls/people/*", "/_calls/exercises/*", "/_calls/results/*",
      "/_calls/reviews/*", "/_calls/courses/*",
    ],
    refused: [(signed_out, "/_calls/account/my_name"), (clerk, only_for_admins)],
    leavers: [(leaver, admin.new_call(Server.people.set_disabled(leaver_id, true)))],
  }
}
