import calls { Edit }
import server/access_test { Customer }
import server/scenarios { Reply, anonymous }
import server/two_worlds
import ./account { joined, signed_in }
import ./exercises { Terms, meadow_terms, set_meadow }
import ./main { play }
import ./my_sheets { hand_in_as, handing_in }
import ./people { invited }
import ./reviews { Camp }
import ./sheet { slipped }
import ./tolerance { Amount }

// This fails if a student can see or change what's another's, or use what's only for instructors.
// It finds each export by itself.
test "each route keeps users apart" with scenarios {
  set_time_limit(5m)
  access_test.run(play, set_up_users, [
    :shared("/_calls/account/join"),
    :shared("/_calls/reset/*"),
  ])
}

// Each of the next three plays a scene twice, changing only a secret, and fails if any route then
// sends an outsider something different.
test "a student can't tell whether their sheet has a suspect" with scenarios {
  set_time_limit(5m)

  // At 3% the second leg is a suspect. At 1% nothing explains the gap, and at 99% it passes.
  other: Amount = each(1.0, 99.0)
  two_worlds.run(play, worlds => {
    camp = Camp("90/40 180/32 233.1/50")
    _ = worlds.secretly_either(
      owner: camp.ida,
      outsiders: [copy camp.ann, anonymous()],
      () => set_tolerance(camp, 3.0),
      () => set_tolerance(camp, other),
    )
    hand_in_as(camp.ann, camp.meadow, "90/40 180/32 233.1/50", note: "Is this close enough?")
  })
}

fn set_tolerance(camp: Camp, tolerance: Amount) -> Reply {
  change = Edit.of(meadow_terms, Terms { ..meadow_terms, tolerance })
  camp.ida.post_call(Server.exercises.update(camp.meadow, change))
}

test "a student can't tell whether another has handed in a sheet" with scenarios {
  set_time_limit(5m)
  two_worlds.run(play, worlds => {
    (id, ann, (bo, _)) = (set_meadow(signed_in("admin")), joined("ann"), invited("bo"))
    _ = worlds.secretly(
      owner: ann,
      outsiders: [copy bo, anonymous()],
      () => ann.post_call(handing_in(id, 0, slipped)),
    )
    hand_in_as(bo, id, slipped)
  })
}

test "only instructors can tell what a student's email address is" with scenarios {
  set_time_limit(5m)
  two_worlds.run(play, worlds => {
    (admin, (bo, _)) = (signed_in("admin"), invited("bo"))
    id = set_meadow(admin)
    _ = worlds.secretly_either(
      owner: admin,
      outsiders: [copy bo, anonymous()],
      () => admin.post_call(Server.people.invite("Ann", "ann@example.com", :student)),
      () => admin.post_call(Server.people.invite("Ann", "amy@example.com", :student)),
    )
    hand_in_as(bo, id, slipped)
  })
}

// List what a lower role may use after `except`, so that a route that's added later is refused too.
const only_for_admins = """
  /_calls/people/* except /_calls/people/list /_calls/people/invite /_calls/people/withdraw
  /_calls/people/set_disabled
  """

// This is called for each of two users, on one server. If the test can't make an export work, it
// prints a line to add here, and a release waits for that.
fn set_up_users(name: Str) -> Customer {
  (user, signed_out, admin) = (joined(name), joined("old-{name}"), signed_in("admin"))
  expect signed_out.post("/_calls/sign_out", "").status() == 204
  ((clerk, _), (leaver, leaver_id)) =
    (invited("clerk-{name}", :instructor), invited("left-{name}", :instructor))
  exercise_id = set_meadow(admin)
  hand_in_as(user, exercise_id, slipped, note: "Walked by {name}")
  Customer {
    people: [user],
    staff: [copy admin, copy clerk],  // They may see every user's data.
    staff_only: [
      "/_calls/camp/tally", "/_calls/people/*", "/_calls/exercises/*", "/_calls/results/*",
      "/_calls/reviews/*",
    ],
    refused: [(signed_out, "/_calls/account/my_name"), (clerk, only_for_admins)],
    leavers: [(leaver, admin.new_call(Server.people.set_disabled(leaver_id, true)))],
  }
}
