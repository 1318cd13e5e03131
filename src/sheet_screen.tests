// What a student sees of their own sheet.
import test_tabs { css }
import server/scenarios
import ../share/course { meadow_course }
import ./exercises { Terms }
import ./helpers/accounts { joined, signed_in }
import ./helpers/actions { hand_in_as, meadow_terms, set_meadow }
import ./helpers/camps { Camp, open_sheet }
import ./helpers/samples { east_for_west, mended }
import ./helpers/screens { drawn, figures, table_row }
import ./main { play }
import ./people

with scenarios, test_tabs

test "a sheet shows its legs, its path and its gap" {
  play(() => {
    (id, ann) = (set_meadow(signed_in("admin")), joined("ann"))
    tab = ann.open_tab("/sheets/{id}")
    expect tab.is_visible("You haven't handed in this loop yet.")

    // This ends 6 m east of its start and 8 m north. It's 82 m each way, so a meter is drawn as 4.
    hand_in_as(ann, id, "0/82 N90E/82 180/74 270/76", note: "Boggy by the creek")
    tab.reload()
    expect figures(tab) == ["10.00 m toward 217°", "314.00 m", "3.2%"]
    expect table_row(tab, 2) == ["Leg 2", "N90°E", "82", "82.00 m"]
    expect drawn(tab, ".plot .gap") == "120 352 96 384"
    expect tab.texts(css(".plot .leg")) == ["1", "2", "3", "4"]
    expect drawn(tab, ".gap + .leg line") == "96 384 96 56"
    expect drawn(tab, ".gap + .leg + .leg line") == "96 56 424 56"
    expect tab.texts(css(".scale")) == ["10 m"]
    expect tab.attribute(css(".scale path"), "d") == "M0 -5V0H40V-5"
    expect tab.is_visible("Awaiting review") and tab.is_visible("Boggy by the creek")
  })
}

test "a late sheet says so, and a leg's distance goes by the stride" {
  play(() => {
    terms = Terms { ..meadow_terms, due: Clock.now() - 1h }
    (id, ann) = (signed_in("admin").send(Server.exercises.add(terms)), joined("ann"))
    hand_in_as(ann, id, mended, stride: 0.75)
    tab = ann.open_tab("/sheets/{id}")
    expect tab.texts(css(".badges .badge")) == ["Awaiting review", "Late"]
    expect table_row(tab, 2) == ["Leg 2", "000°", "30", "22.50 m"]

    // The loop is 30 m wide and drawn as 408, so 5 m is drawn as 68.
    expect tab.texts(css(".scale")) == ["5 m"]
    expect tab.attribute(css(".scale path"), "d") == "M0 -5V0H68V-5"
  })
}

test "the newest version shows what changed, and the first is still there" {
  play(() => {
    (id, ann) = (set_meadow(signed_in("admin")), joined("ann"))
    hand_in_as(ann, id, "0/50 270/49 180/50 270/50")
    hand_in_as(ann, id, "0/50 90/50 180/50 270/50")
    tab = ann.open_tab("/sheets/{id}")
    expect figures(tab) == ["0.00 m", "200.00 m", "0.0%"]
    expect table_row(tab, 2) == ["Leg 2", "270° 090°", "49 50", "50.00 m"]
    expect tab.texts(css("del")) == ["270°", "49"]

    tab.click("Version 1")
    expect figures(tab) == ["99.00 m toward 090°", "199.00 m", "49.8%"]
    expect table_row(tab, 2) == ["Leg 2", "270°", "49", "49.00 m"]
  })
}

test "a decision that was changed is still listed, but only the newest says which legs to walk" {
  play(() => {
    camp = Camp()
    camp.ida.send(camp.deciding(:returned([0])))
    signed_in("admin").send(camp.deciding(:returned([2])))
    tab = open_sheet(camp)
    expect tab.texts(css(".logbook p"))
      == ["ann handed in version 1", "ida returned leg 1", "Admin returned leg 3"]
    expect tab.is_visible("Admin asks you to walk leg 3 again.")
    expect tab.texts(css(".plot .marked")) == ["3"]
  })
}

test "the sheet and the form both give the instructions, and a return until it's answered" {
  play(() => {
    camp = Camp()
    camp.change_terms(Terms { ..meadow_terms, instructions: "Start at the gate." })
    camp.ida.send(camp.deciding(:returned([1]), comment: "Take a back bearing."))
    (sheet, form) = (open_sheet(camp), camp.ann.open_tab("/sheets/{camp.meadow}/hand-in"))
    for tab in [camp.ida.open_tab("/exercises/{camp.meadow}"), sheet, form] {
      expect tab.is_visible("Start at the gate.")
    }

    for tab in [sheet, form] {
      expect tab.texts(css(".alert.warning :is(strong, p)"))
        == ["ida asks you to walk leg 2 again.", "Take a back bearing."]
    }

    hand_in_as(camp.ann, camp.meadow, mended)
    for tab in [sheet, form] {
      tab.reload()
      expect tab.count(css(".alert")) == 0
    }

    expect form.is_visible("Only leg 2 can be changed.")
  })
}

test "a student who is made an instructor sees their sheet as before, and can't add to it" {
  play(() => {
    camp = Camp()
    signed_in("admin").send(Server.people.set_role(camp.ann_id, :instructor))
    tab = camp.ann.open_tab("/")
    tab.click("Your own sheet")
    expect tab.texts(css("[role=tab][aria-selected=true]")) == ["Version 1"]
    expect tab.count(css(".marked, .alternative, .suspect, .finding")) == 0
    expect not tab.is_visible("Correct it")
    tab.click("Download")
    expect tab.downloads()[0].text().lines()[2] == "2,180.0,30,30.00,40.00,-30.00,"

    tab.visit("/sheets/{camp.meadow}/hand-in")
    expect tab.is_visible("You can't hand in another version of this sheet.")
  })
}

test "a student's open page is sent nothing when a course is set or removed, and shows none" {
  play(() => {
    camp = Camp(east_for_west)
    camp.ida.send(camp.deciding(:returned([2])))
    hand_in_as(camp.ann, camp.meadow, "0/80 90/40 143/50 240/81")
    tab = open_sheet(camp)
    tab.click("Version 1")
    expect figures(tab)[0] == "60.17 m toward 090°"
    (shown, received) = (tab.screen(), tab.received_text())
    for course in [some(meadow_course()), none, some(meadow_course())] {
      camp.set_course(course)
      scenarios.wait(3s)
      expect tab.received_text() == received
    }

    tab.reload()
    tab.click("Version 1")
    expect tab.screen() == shown and tab.count(css(".course, .off")) == 0
  })
}
