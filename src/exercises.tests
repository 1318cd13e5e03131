import test_tabs { css }
import server/scenarios
import ./camp
import ./helpers/accounts { joined, signed_in }
import ./helpers/actions { meadow_terms, set_meadow }
import ./main { play }

test "an instructor sets an exercise, changes it and deletes it" with scenarios, test_tabs {
  play(() => {
    (admin, ann) = (signed_in("admin"), joined("ann"))
    tab = admin.open_tab("/")
    tab.click("Set an exercise")
    tab.type("Title", "Meadow loop")
    tab.type("Tolerance", "0")
    tab.click("Set exercise")
    expect tab.is_visible("Enter a tolerance from 0.1 to 99.9.")
    tab.type("Tolerance", "2")
    tab.click("Set exercise")
    id = copy ann.send(Server.camp.exercises())[0].exercise.id
    expect admin.send(Server.exercises.terms(id)) == meadow_terms

    tab.click("Edit the exercise")
    tab.type("Tolerance", "7.5")
    tab.type("Measured in", "meters")
    tab.click("Save")
    expect admin.send(Server.exercises.terms(id))
      == Terms { title: "Meadow loop", tolerance: 7.5, unit: :meters }

    tab.click("Edit the exercise")
    tab.click("Delete exercise")
    tab.click("Delete")
    expect tab.is_visible("No exercises have been set yet.")
  })
}

test "a student can't set, change or delete an exercise, or read its tolerance" with scenarios {
  play(() => {
    (id, ann) = (set_meadow(signed_in("admin")), joined("ann"))
    easier = Edit.of(meadow_terms, Terms { ..meadow_terms, tolerance: 50.0 })
    expect ann.send(Server.exercises.terms(id)) fails e and e.kind is :forbidden
    expect ann.send(Server.exercises.add(meadow_terms)) fails e and e.kind is :forbidden
    expect ann.send(Server.exercises.update(id, easier)) fails e and e.kind is :forbidden
    expect ann.send(Server.exercises.delete(id, Seen.of(meadow_terms))) fails e
      and e.kind is :forbidden
  })
}

test "one instructor's edit doesn't undo another's" with scenarios, test_tabs {
  play(() => {
    admin = signed_in("admin")
    id = set_meadow(admin)
    tab = admin.open_tab("/exercises/{id}/edit")
    tab.type("Title", "Upper meadow")
    stricter = Terms { ..meadow_terms, tolerance: 1.0 }
    _ = admin.send(Server.exercises.update(id, Edit.of(meadow_terms, stricter)))
    tab.click("Save")
    expect tab.has_text(css("form"), "while you were editing")
    tab.click("Save")
    expect admin.send(Server.exercises.terms(id)) == Terms { ..stricter, title: "Upper meadow" }
  })
}
