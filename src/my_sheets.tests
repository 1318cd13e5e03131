import calls { ExportCall }
import tasks
import server/scenarios { anonymous, kill, power_loss, start, wait }
import ../share/traverse { walked }
import ./camp
import ./exercises { Terms }
import ./helpers/accounts { joined, signed_in }
import ./helpers/actions {
  hand_in_as, handing_in, history_of, is_confirmed, meadow_terms, set_meadow,
}
import ./helpers/samples { mended, slipped }
import ./main { play }

test "each version is kept as it was handed in, even after a restart" with scenarios {
  play(() => {
    (id, ann) = (set_meadow(signed_in("admin")), joined("ann"))
    hand_in_as(ann, id, slipped, note: "Windy")
    hand_in_as(ann, id, "N90E/40 0/30 S53.1W/50")
    kill()
    start([])
    expect history_of(ann, id).versions.map(it => (it.number, it.traverse, it.note))
      == [(1, walked(slipped), "Windy"), (2, walked("N90E/40 0/30 S53.1W/50"), "")]
    expect history_of(joined("bo"), id).status is :not_handed_in
  })
}

// The proofs stop short of the network and the disk, which this goes through.
test "any figures and note come back unchanged after a restart" (traverse: Traverse, note: Remarks)
    with scenarios {
  play(() => {
    (id, ann) = (set_meadow(signed_in("admin")), joined("ann"))
    ann.send(Server.my_sheets.hand_in(id, Seen.of(0), traverse, note))
    kill()
    start([])
    expect history_of(ann, id).versions.map(it => (it.traverse, it.note)) == [(traverse, note)]
  })
}

test "a version is saved once, even if the server crashes or its disk fails" with scenarios {
  play(() => {
    (id, ann) = (set_meadow(signed_in("admin")), joined("ann"))
    same_call = ann.with_header("idempotency-key", "first-version")
    was_confirmed = simulate(() => is_confirmed(same_call, handing_in(id, 0, slipped)))
    if was_confirmed {
      power_loss()
      start([])
      expect history_of(ann, id).versions.map(it => it.traverse) == [walked(slipped)]
    }

    same_call.send(handing_in(id, 0, slipped))
    expect history_of(ann, id).versions.size == 1
  })
}

test "a version from a device that's behind is refused" with scenarios {
  play(() => {
    (id, ann) = (set_meadow(signed_in("admin")), joined("ann"))
    ann.send(handing_in(id, 0, mended))
    expect ann.send(handing_in(id, 0, slipped)) fails e and e.message.contains("has changed since")
  })
}

test "only a student hands in, and only for an exercise that exists" with scenarios {
  play(() => {
    admin = signed_in("admin")
    id = set_meadow(admin)
    expect anonymous().send(handing_in(id, 0, mended)) fails e and e.kind is :signed_out
    expect admin.send(handing_in(id, 0, mended)) fails e and e.kind is :forbidden
    admin.send(Server.exercises.delete(id, Seen.of(meadow_terms)))
    expect joined("ann").send(handing_in(id, 0, mended)) fails e and e.kind is :not_found
  })
}

test "an exercise can't be deleted once it has a sheet" with scenarios {
  play(() => {
    admin = signed_in("admin")
    id = set_meadow(admin)
    hand_in_as(joined("ann"), id, mended)
    expect admin.send(Server.exercises.delete(id, Seen.of(meadow_terms))) fails e
      and e.message.contains("has to be kept")
  })
}

test "if an exercise is deleted as its first sheet comes in, just one of the two succeeds"
    with scenarios {
  play(() => {
    (admin, ann) = (signed_in("admin"), joined("ann"))
    id = set_meadow(admin)
    attempts = [
      (copy ann, handing_in(id, 0, mended)),
      (copy admin, Server.exercises.delete(id, Seen.of(meadow_terms))),
    ]
    confirmed = simulate(only: [], () => {
      tasks.map_index(attempts.size, at => is_confirmed(attempts[at].0, attempts[at].1))
    })

    statuses = ann.send(Server.camp.exercises()).map(listing => listing.status)
    if confirmed[0] {
      expect not confirmed[1] and statuses == [:waiting]
    } else {
      expect confirmed[1] and statuses.is_empty()
    }
  })
}

test "a first version after the due time is taken, and marked late" with scenarios {
  play(() => {
    terms = Terms { ..meadow_terms, due: Clock.now() + 1h }
    (id, ann, bo) =
      (signed_in("admin").send(Server.exercises.add(terms)), joined("ann"), joined("bo"))
    hand_in_as(ann, id, slipped)
    wait(2h)
    hand_in_as(ann, id, mended)
    hand_in_as(bo, id, mended)
    expect history_of(bo, id).is_late and not history_of(ann, id).is_late
  })
}

test "figures that the form would refuse are refused without it" with scenarios {
  play(() => {
    (id, ann) = (set_meadow(signed_in("admin")), joined("ann"))
    fair = handing_in(id, 0, mended)
    for (good, bad) in [
      ("090°", "400°"),
      (`"paces":40`, `"paces":0`),
      ("1.00", "0.00"),
      (`{"bearing":"090°","paces":40},`, ""),
    ] {
      expect fair.body.contains(good)
      expect ann.send(ExportCall { ..fair, body: fair.body.replace(good, bad) }) fails e
        and e.kind is :invalid
    }

    expect history_of(ann, id).versions.is_empty()
  })
}
