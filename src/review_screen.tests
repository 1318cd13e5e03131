// An instructor reviews a sheet through the page.
import test_tabs { BrowserTab, css }
import server/scenarios { becomes_true, wait }
import ./helpers/actions { hand_in_as }
import ./helpers/camps { Camp, open_review, open_sheet }
import ./helpers/samples { mended, slipped }
import ./helpers/screens { drawn, finding, table_row }
import ./main { play }

with scenarios, test_tabs

fn logbook(tab: BrowserTab) -> List<Text> { tab.texts(css(".logbook p")) }

test "an instructor sees the suspect and the loop that it would make, and its student doesn't" {
  play(() => {
    // This ends 82 m west of its start and 1 m north.
    camp = Camp("0/82 270/41 180/81 270/20 270/21")
    tab = open_review(camp)
    expect finding(tab) == [
      "Leg 2 is a suspect.",
      "If leg 2 was 090° and not 270°, the gap is 1.00 m.",
      "The tolerance of 2.0% allows this loop a gap of 4.90 m.",
    ]
    expect table_row(tab, 2)[1..] == ["Leg 2", "270°", "41", "41.00 m", "Suspect 1.00 m"]
    expect table_row(tab, 4)[1..] == ["Leg 4", "270°", "20", "20.00 m", "42.01 m"]
    expect tab.texts(css(".plot .marked")) == ["2"]

    student = open_sheet(camp)
    expect student.count(css(".marked, .alternative, .suspect, .finding")) == 0
    student.visit(tab.address())
    expect student.count(css(".plot")) == 0
  })
}

test "any leg can be drawn reversed" {
  play(() => {
    // With its first leg reversed, this square lies south of its start. A meter is drawn as 2.
    tab = open_review(Camp("0/41 90/41 180/82 270/41 0/41"))
    expect tab.count(css(".alternative")) == 0
    tab.click("82.00 m, draw leg 1 reversed")
    expect tab.is_visible("With leg 1 reversed")
    expect drawn(tab, ".alternative line:first-child") == "219 138 219 220"
  })
}

test "a leg that's being tried lasts through a look at an earlier version that lacks it" {
  play(() => {
    camp = Camp()
    hand_in_as(camp.ann, camp.meadow, "000/50 090/50 180/50 270/50")
    tab = open_review(camp)
    expect tab.count(css("del, .alternative")) == 0
    for (step, legend) in [
      ("100.00 m, draw leg 4 reversed", "With leg 4 reversed"),
      ("Version 1", "With leg 2 reversed"),
      ("Version 2", "With leg 4 reversed"),
    ] {
      tab.click(step)
      expect tab.texts(css(".key-alternative")) == [legend]
    }

    tab.click("100.00 m, draw leg 4 reversed")
    expect tab.count(css(".alternative, .key-alternative")) == 0
  })
}

test "the finding says when a loop closes, has several suspects, or has none" {
  play(() => {
    (legs, headline) = each(
      (mended, "This loop closes."),
      (
        "90/40 0/50 233.1/50",
        "This loop doesn't close, and no single reversed bearing explains it.",
      ),
      (
        "0/50 90/50 180/50 90/50",
        "The suspects are legs 2 and 4. Any one of them would explain the gap.",
      ),
    )
    expect finding(open_review(Camp(legs)))[0] == headline
  })
}

test "an instructor returns legs, and accepts the next version" {
  set_time_limit(2m)
  play(() => {
    camp = Camp()
    (tab, student) = (open_review(camp), open_sheet(camp))
    tab.click("Select Leg 3")
    tab.click("Select Leg 2")
    tab.type("Comment to the student (optional)", "Mind the fence.")
    tab.click("Return legs 2 and 3")
    expect becomes_true(15s, () => student.is_visible("ida asks you to walk legs 2 and 3 again."))
    expect student.has_text(css(".alert"), "Mind the fence.")

    hand_in_as(camp.ann, camp.meadow, mended)
    tab.reload()
    tab.set_network(:lost_reply(1))
    tab.click("Accept the sheet")
    wait(45s)
    expect logbook(student) == [
      "ann handed in version 1",
      "ida returned legs 2 and 3",
      "ann handed in version 2",
      "ida accepted version 2",
    ]
    expect student.is_visible("Accepted") and not student.is_visible("Correct it")

    tab.click("Version 1")
    expect finding(tab)[0] == "Leg 2 is a suspect." and not tab.is_visible("Accept the sheet")
  })
}

test "the button names the ticked legs, and the student's form is then open for just those" {
  play(() => {
    camp = Camp("000/10 072/10 144/10 216/10 288/10")
    tab = open_review(camp)
    for number in 1..=3 { tab.click("Select Leg {number}") }
    expect tab.is_visible("Return legs 1 to 3") and tab.is_disabled("Accept the sheet")
    for step in ["Select Leg 5", "Return 4 legs"] { tab.click(step) }
    expect not [1, 2, 3, 4, 5].any(number => tab.is_checked("Select Leg {number}"))
    expect tab.texts(css("form h2")) == ["Change the decision"]

    student = camp.ann.open_tab("/sheets/{camp.meadow}/hand-in")
    expect student.is_visible("Only legs 1, 2, 3, and 5 can be changed.")
    expect student.texts(css(".plot .marked")) == ["1", "2", "3", "5"]
    expect student.texts(css(".key-marked")) == ["Returned"]
  })
}

test "ticks and a comment last through a look at an earlier version" {
  play(() => {
    camp = Camp()
    hand_in_as(camp.ann, camp.meadow, mended)
    tab = open_review(camp)
    tab.click("Select Leg 1")
    tab.type("Comment to the student (optional)", "Count again.")
    tab.click("Version 1")
    tab.click("Version 2")
    tab.click("Return leg 1")
    expect tab.texts(css(".logbook blockquote")) == ["Count again."]
  })
}

test "a tick lasts through a look at an earlier version that lacks its leg" {
  play(() => {
    camp = Camp()
    hand_in_as(camp.ann, camp.meadow, "{mended} 10/5")
    tab = open_review(camp)
    for step in ["Select Leg 1", "Select Leg 4", "Version 1", "Version 2"] { tab.click(step) }
    expect tab.is_visible("Return legs 1 and 4")
  })
}

test "a tick doesn't pass to another leg when a version moves the legs" {
  play(() => {
    camp = Camp()
    tab = open_review(camp)
    tab.click("Select Leg 2")
    tab.type("Comment to the student (optional)", "Count again.")
    hand_in_as(camp.ann, camp.meadow, "10/5 {slipped}")
    expect becomes_true(15s, () => tab.is_visible("Version 2"))
    expect not tab.is_checked("Select Leg 2")
    expect tab.value("Comment to the student (optional)") == "Count again."
  })
}

type LegCount = Int where 3 <= it <= 6
type Choice = Int where 0 <= it < 6
type Step = tick(Choice) | look_at(Choice) | new_version(LegCount)
type Steps = List<Step> where it.size <= 6

test "what's returned is just what was ticked on the newest version" (steps: Steps) {
  set_time_limit(2m)
  play(() => {
    camp = Camp()
    hand_in_as(camp.ann, camp.meadow, "10/2 ".repeat(6))
    tab = open_review(camp)
    var versions = 2, legs = 6, ticked = Set<Int>()
    for step in steps {
      match step {
        :tick(choice) => {
          at = choice % legs
          tab.click("Select Leg {at + 1}")
          if ticked.has(at) { _ = ticked.swap_remove(at) } else { _ = ticked.add(at) }
        }
        :look_at(choice) => {
          tab.click("Version {choice % versions + 1}")
          tab.click("Version {versions}")
        }
        :new_version(count) => {
          (versions, legs, ticked) = (versions + 1, count, Set<Int>())
          hand_in_as(camp.ann, camp.meadow, "10/{versions} ".repeat(legs))
          expect becomes_true(15s, () => tab.is_visible("Version {versions}"))
        }
      }
    }

    expected = List.filled_by(legs, at => at).filter(at => ticked.has(at))
    returning = css("button[value=returned]")
    expect tab.is_disabled(returning) == expected.is_empty()
    if expected.is_empty() { return }

    // A newer version stops the first press.
    if versions > 2 { tab.click(returning) }
    tab.click(returning)
    expect camp.review().history.versions[versions - 1].decisions.map(made => made.verdict)
      == [:returned(expected)]
  })
}

test "accepting a loop that doesn't close has to be confirmed" {
  play(() => {
    camp = Camp()
    tab = open_review(camp)
    tab.click("Accept the sheet")
    tab.click("Cancel")
    expect camp.review().history.status is :waiting
    tab.click("Accept the sheet")
    tab.click("Accept anyway")
    expect camp.review().history.status is :accepted
  })
}

test "a version that comes while the sheet is open isn't accepted unseen" {
  play(() => {
    camp = Camp(mended)
    tab = open_review(camp)
    hand_in_as(camp.ann, camp.meadow, "90/41 0/30 233.1/50")
    expect becomes_true(15s, () => tab.is_visible("Version 2"))
    tab.click("Accept the sheet")
    expect tab.has_text(css("form"), "has changed since")
    expect camp.review().history.status is :waiting
    tab.click("Accept the sheet")
    expect logbook(tab).last() == "ida accepted version 2"
  })
}

test "the longest loop shows all of its legs, and returning them all opens the whole sheet" {
  set_time_limit(2m)
  play(() => {
    camp = Camp("90/9999 ".repeat(60))
    tab = open_review(camp)
    expect table_row(tab, 60)[1..] == ["Leg 60", "090°", "9999", "9,999.00 m", "579,942.00 m"]
    tab.click(css("thead input"))
    tab.click("Return 60 legs")

    student = camp.ann.open_tab("/sheets/{camp.meadow}/hand-in")
    expect student.is_visible("ida asks you to walk legs 1 to 60 again.")
    expect student.is_disabled("Add a leg")
    student.type("Stride in meters", ".8")
    student.click("Hand in")
    expect student.is_visible("Stride: 1.00 m 0.80 m per pace")
  })
}
