// An instructor sees on the page how a sheet compares with the course.
import test_tabs { BrowserTab, css }
import server/scenarios { becomes_true }
import ../share/course { Course, meadow_course, measured }
import ./helpers/accounts { signed_in }
import ./helpers/actions { hand_in_as, set_course }
import ./helpers/camps { Camp, open_review }
import ./helpers/samples {
  at_the_limits, backward_with_a_slip, east_for_west, miscounted, over_the_limits, stretched,
  triangle, turned,
}
import ./helpers/screens { drawn, figures, finding }
import ./main { play }

with scenarios, test_tabs

fn notice(tab: BrowserTab) -> List<Text> { tab.texts(css(".course-notice p")) }

fn compared_rows(tab: BrowserTab) -> List<Text> {
  tab.texts(css(".compared tbody tr > *")).chunks(5).map(cells => cells.join("|"))
}

test "east for west is marked off though it's no suspect, and the button ticks just that leg" {
  play(() => {
    camp = Camp.with_course(east_for_west)
    tab = open_review(camp)
    expect figures(tab)[0] == "60.17 m toward 090°"
    expect finding(tab)[0] == "This loop doesn't close, and no single reversed bearing explains it."
    expect notice(tab) == [
      "Leg 3 is off the course.",
      "By its bearings, the loop started at station 1 and went forward.",
    ]
    expect compared_rows(tab) == [
      "Leg 1|000°|0.0°|80.00 m|0.0%",
      "Leg 2|090°|0.0°|40.00 m|0.0%",
      "Leg 3 Off course|143.1°|+73.8°|50.00 m|0.0%",
      "Leg 4|240.3°|−0.3°|80.62 m|+0.5%",
    ]
    expect tab.texts(css(".over")) == ["+73.8°"] and tab.texts(css(".plot .off")) == ["3"]
    expect tab.count(css(".marked, .suspect")) == 0

    tab.click("Select Leg 1")
    for _ in 0..2 {
      tab.click("Tick the off legs")
      expect [1, 2, 3, 4].filter(number => tab.is_checked("Select Leg {number}")) == [3]
    }

    tab.click("Return leg 3")
    expect camp.review().history.versions[0].decisions[0].verdict == :returned([2])
  })
}

test "each version has its own off legs, and only the newest has the button" {
  play(() => {
    camp = Camp.with_course(at_the_limits)
    tab = open_review(camp)
    expect tab.is_disabled("Tick the off legs")
    hand_in_as(camp.ann, camp.meadow, over_the_limits)
    expect becomes_true(15s, () => notice(tab)[0] == "Legs 1 and 3 are off the course.")
    expect tab.texts(css(".over")) == ["−5.1°", "+12.0%"]
    tab.click("Tick the off legs")
    expect tab.is_visible("Return legs 1 and 3")

    tab.click("Version 1")
    expect notice(tab)[0] == "Every leg matches the course."
    expect compared_rows(tab)[..2]
      == ["Leg 1|000°|−5.0°|80.00 m|+10.0%", "Leg 2|090°|+5.0°|40.00 m|−10.0%"]
    expect tab.count(css(".off, .over")) == 0 and not tab.is_visible("Tick the off legs")
  })
}

test "a loop that went backward is compared backward, and a leg can be off and a suspect" {
  play(() => {
    camp = Camp.with_course(triangle)
    hand_in_as(camp.ann, camp.meadow, backward_with_a_slip, stride: 0.80)
    tab = open_review(camp)
    expect figures(tab)[0] == "160.65 m toward 180°" and finding(tab)[0] == "Leg 2 is a suspect."
    expect notice(tab) == [
      "Leg 2 is off the course.",
      "By its bearings, the loop started at station 3 and went backward.",
    ]
    expect compared_rows(tab) == [
      "Leg 1|270°|0.0°|40.00 m|0.0%",
      "Leg 2 Off course|180°|+180.0°|80.00 m|0.0%",
      "Leg 3|060.3°|−0.3°|80.62 m|+0.3%",
      "Leg 4|323.1°|−0.1°|50.00 m|+0.8%",
    ]
    expect tab.texts(css(".reviewed .badge")) == ["Off course", "Suspect"]
  })
}

test "the course is drawn from the student's start, the way that they went, and fits the paper" {
  play(() => {
    // Backward from station 2, the course goes 82 m south first, so a meter is drawn as 4.
    camp = Camp("180/41 90/20 0/41 270/20")
    camp.set_course(measured("0/82 90/41 180/82 270/41"))
    tab = open_review(camp)
    expect notice(tab)[1] == "By its bearings, the loop started at station 2 and went backward."
    expect drawn(tab, ".gap + .leg line") == "178 56 178 220"
    expect drawn(tab, ".plot .course line:first-child") == "178 56 178 384"
    expect drawn(tab, ".plot .course line:nth-child(2)") == "178 384 342 384"
  })
}

test "a loop that closes and is wrong says what to check, and can still be accepted" {
  play(() => {
    (legs, advice) = each(
      (turned, "Every bearing is off the same way, so check the declination."),
      (
        stretched,
        "Every distance is off the same way, so check the stride. The course's length divided by the paces is 0.80 m.",
      ),
    )
    camp = Camp.with_course(legs)
    tab = open_review(camp)
    expect finding(tab)[0] == "This loop closes."
    expect notice(tab)[0] == "Legs 1 to 4 are off the course." and notice(tab)[2..] == [advice]
    tab.click("Accept the sheet")
    expect camp.review().history.status is :accepted
  })
}

test "a version with another number of legs isn't compared, and is decided as before" {
  play(() => {
    camp = Camp.with_course(triangle)
    tab = open_review(camp)
    expect notice(tab)
      == ["This version isn't compared with the course.", "It has 3 legs, and the course has 4."]
    expect tab.count(css(".compared, .off, .course")) == 0
    tab.click("Accept the sheet")
    expect camp.review().history.status is :accepted
    tab.click("Select Leg 2")
    tab.click("Return leg 2")
    expect camp.review().history.status is :returned
  })
}

test "an open review follows the course, and a decision from before a change is refused" {
  play(() => {
    (camp, admin) = (Camp.with_course(miscounted), signed_in("admin"))
    tab = open_review(camp)
    expect tab.texts(css(".over")) == ["+50.0%"]
    tab.click("Tick the off legs")
    set_course(admin, camp.meadow, Course { ..meadow_course(), distance_limit: 50.0 })
    if each(false, true) { expect becomes_true(15s, () => tab.count(css(".off")) == 0) }
    tab.click("Return leg 2")
    expect tab.has_text(css("form"), "has changed since")
    expect camp.review().history.status is :waiting
    expect notice(tab)[0] == "Every leg matches the course."
    expect tab.is_visible("The limits are 5.0° and 50.0%.")

    set_course(admin, camp.meadow, none)
    expect becomes_true(15s, () => tab.count(css(".course-notice, .compared, .course")) == 0)
  })
}

test "the longest loop shows all of its comparisons, and all of its legs can be ticked" {
  set_time_limit(2m)
  play(() => {
    camp = Camp("90/9999 ".repeat(60))
    camp.set_course(measured("90/1 ".repeat(60)))
    tab = open_review(camp)
    expect compared_rows(tab)[59] == "Leg 60 Off course|090°|0.0°|1.00 m|+999,800.0%"
    tab.click("Tick the off legs")
    expect tab.is_visible("Return 60 legs")
  })
}

test "on a phone, each course distance stays on one line" {
  play(() => {
    camp = Camp(east_for_west)
    camp.set_course(measured("0/80 90/1 143.1/50 240.3/9999.99"))
    tab = open_review(camp)
    tab.resize(390, 800)
    line = tab.bounding_boxes(css(".compared tbody span:not(.badge)"))[0].height
    heights = tab.bounding_boxes(css(".compared .distance")).map(box => box.height)
    expect heights == List.filled(4, line)
    expect not tab.overflows_horizontally(css("html"))
  })
}
