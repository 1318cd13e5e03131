// An instructor enters a course through the page.
import test_tabs { BrowserTab, css }
import server/scenarios { TestClient, becomes_true, wait }
import ../share/course { Course, meadow_course, measured }
import ./helpers/accounts { joined, signed_in }
import ./helpers/actions { course_of, set_course, set_meadow }
import ./helpers/screens { drawn, figures, type_leg }
import ./main { play }

with scenarios, test_tabs

// The admin, the id of an exercise that has the meadow's course, and a tab with its form.
fn open_saved_course() -> (TestClient, Text, BrowserTab) {
  admin = signed_in("admin")
  id = set_meadow(admin)
  set_course(admin, id, meadow_course())
  tab = admin.open_tab("/exercises/{id}/course")
  (admin, id, tab)
}

test "a course is drawn as it's typed, lasts through a reload, and is saved though it's open" {
  play(() => {
    admin = signed_in("admin")
    id = set_meadow(admin)
    tab = admin.open_tab("/exercises/{id}")
    tab.click("Add a course")
    expect not tab.is_visible("Remove course") and tab.is_disabled("Remove leg 1")
    type_leg(tab, 1, "0", "82")
    type_leg(tab, 3, "180", "74.00")
    expect tab.texts(css(".plot .leg")) == ["1"] and figures(tab).is_empty()
    type_leg(tab, 2, "n90e", "81.5")
    tab.click("Add a leg")
    type_leg(tab, 4, "270", "75.5")

    // This ends 6 m east of its start and 8 m north, and a meter is drawn as 4.
    tab.reload()
    expect figures(tab) == ["10.00 m toward 217°", "313.00 m"]
    expect drawn(tab, ".plot .gap") == "121 352 97 384"
    tab.click("Save course")
    expect tab.address() == "/exercises/{id}"
    expect course_of(admin, id) == measured("0/82 N90E/81.5 180/74 270/75.5")
  })
}

test "a course is changed, and then removed" {
  play(() => {
    (admin, id, tab) = open_saved_course()
    expect figures(tab) == ["0.07 m toward 174°", "250.62 m"]
    tab.click("Remove leg 2")
    tab.type("Distance of leg 1", "9,999.99")
    tab.type("Bearing limit (°)", "45")
    tab.type("Distance limit (%)", "0.1")
    tab.click("Save course")
    expect course_of(admin, id) == Course {
      ..measured("0/9999.99 143.1/50 240.3/80.62"),
      bearing_limit: 45.0,
      distance_limit: 0.1,
    }

    tab.click("Edit the course")
    expect tab.value("Bearing limit (°)") == "45.0" and not tab.screen().contains("been saved.\n")
    tab.click("Remove course")
    tab.click("Remove")
    expect course_of(admin, id) is none
  })
}

test "Enter leads to a new leg, which holds back the gap until it's removed" {
  play(() => {
    (admin, id, tab) = open_saved_course()
    tab.focus("Bearing of leg 4")
    for next in ["Distance of leg 4", "Add a leg", "Bearing of leg 5"] {
      tab.press("enter")
      expect tab.is_focused(next)
    }

    expect tab.texts(css(".plot .leg")) == ["1", "2", "3", "4"] and figures(tab).is_empty()
    tab.click("Remove leg 5")
    expect figures(tab) == ["0.07 m toward 174°", "250.62 m"]
    for step in ["Remove course", "Cancel"] { tab.click(step) }
    expect course_of(admin, id) == meadow_course()
  })
}

test "each mistake is explained, and the saved course stays as it was" {
  play(() => {
    (admin, id, tab) = open_saved_course()
    type_leg(tab, 1, "N91E", "0.99")
    tab.type("Bearing limit (°)", "45.1")
    tab.type("Distance limit (%)", "100")
    tab.click("Save course")
    expect tab.texts(css(".field-error")) == [
      "This must be from 0 to 360, or like N45E.",
      "Enter a distance from 1.00 to 9,999.99 meters.",
      "Enter a limit from 0.1 to 45.0 degrees.",
      "Enter a limit from 0.1 to 99.9 percent.",
    ]
    expect course_of(admin, id) == meadow_course()
  })
}

test "another instructor's legs come into the form, and what was typed is listed to copy" {
  play(() => {
    (admin, id, tab) = open_saved_course()
    tab.type("Distance of leg 3", "777")
    set_course(admin, id, measured("90/40 143.1/50 240.3/80.62"))
    expect becomes_true(15s, () => not tab.is_visible("Leg 4"))
    expect tab.value("Distance of leg 3") == "80.62" and tab.screen().contains("777")
  })
}

test "another instructor's limit stops the first press, and isn't undone by the second" {
  play(() => {
    (admin, id, tab) = open_saved_course()
    tab.type("Distance of leg 3", "777")
    set_course(admin, id, Course { ..meadow_course(), bearing_limit: 2.0 })
    expect becomes_true(15s, () => tab.value("Bearing limit (°)") == "2.0")
    tab.click("Save course")
    expect tab.has_text(css("form"), "has changed since")
    tab.click("Save course")
    expect course_of(admin, id)
      == Course { ..measured("0/80 90/40 143.1/777 240.3/80.62"), bearing_limit: 2.0 }
  })
}

test "a leg that was added isn't doubled when the reply to saving it is lost" {
  play(() => {
    (admin, id, tab) = open_saved_course()
    tab.click("Add a leg")
    type_leg(tab, 5, "5", "5")
    tab.set_network(:lost_reply(each(1, 100)))
    tab.click("Save course")
    wait(1m)
    tab.set_network(:ok)
    tab.visit("/exercises/{id}/course")
    expect course_of(admin, id)?.legs.size == 5 and tab.count(css(".leg-fields")) == 5
  })
}

test "a student who goes to the form's address is shown the same, whether or not there's a course" {
  play(() => {
    (admin, id, _) = open_saved_course()
    tab = joined("ann").open_tab("/exercises/{id}/course")
    shown = tab.screen()
    expect tab.count(css("form, .plot")) == 0
    set_course(admin, id, none)
    tab.reload()
    expect tab.screen() == shown
  })
}
