// Students and instructors download a version's legs and stations.
import test_tabs { BrowserTab, css }
import server/scenarios { becomes_true }
import ../share/course { meadow_course, measured }
import ./exercises { Terms }
import ./helpers/actions { hand_in_as, meadow_terms }
import ./helpers/camps { Camp, open_review, open_sheet }
import ./helpers/samples { backward_with_a_slip, east_for_west, triangle }
import ./main { play }

with scenarios, test_tabs

// Presses the button, and returns the rows below the headings, just as they're written.
fn download(tab: BrowserTab, version: Int = 1) -> List<Text> {
  count = tab.downloads().size
  tab.click("Download")
  [file] = tab.downloads()[count..] else panic("one press saves one file")
  expect file.name == "Meadow loop - ann - version {version}.csv"
  expect file.body.starts_with(
    "\u{feff}Leg,Bearing,Paces,Distance (m),East (m),North (m),Remarks\r\n"
  )
  file.text().lines()[1..].map(line => Text(line))
}

const triangle_rows: List<Text> = [
  "1,90.0,40,40.00,40.00,0.00,",
  "2,180.0,30,30.00,40.00,-30.00,",
  "3,306.9,50,50.00,0.02,0.02,",
]

test "once a version is handed in, its student and the instructor get the same file" {
  play(() => {
    camp = Camp.without_sheet()
    tab = open_sheet(camp)
    expect tab.is_visible("You haven't handed in this loop yet.") and not tab.is_visible("Download")
    hand_in_as(camp.ann, camp.meadow, "090/40 180/30 N53.1W/50")
    tab.reload()
    expect download(tab) == triangle_rows
    expect download(open_review(camp)) == triangle_rows
  })
}

test "a leg is marked returned by the last decision about its version" {
  play(() => {
    camp = Camp("090/40 180/30 N53.1W/50")
    camp.ida.send(camp.deciding(:returned([2])))
    tab = open_sheet(camp)
    expect download(tab) == triangle_rows[..2] + ["3,306.9,50,50.00,0.02,0.02,Returned"]
    camp.ida.send(camp.deciding(:accepted))
    expect becomes_true(15s, () => tab.is_visible("Accepted"))
    expect download(tab) == triangle_rows
  })
}

test "halves are rounded away from zero" {
  play(() => {
    camp = Camp.without_sheet()
    hand_in_as(camp.ann, camp.meadow, "030/41 270/41 150/41", stride: 0.75)
    expect download(open_sheet(camp)) == [
      "1,30.0,41,30.75,15.38,26.63,",
      "2,270.0,41,30.75,-15.38,26.63,",
      "3,150.0,41,30.75,0.00,0.00,",
    ]
  })
}

test "long legs have no thousands separator, in any language" {
  play(() => {
    camp = Camp.without_sheet()
    hand_in_as(camp.ann, camp.meadow, "270/9999 090/5000 090/4999", stride: 3.00)

    // A language has to be set before a page loads. The first tab signs Ann's browser in.
    open_sheet(camp).close()
    tab = test_tabs.open_blank_tab(browser: "ann")
    tab.set_language(each("en-US", "de-DE"))
    tab.visit("/sheets/{camp.meadow}")
    expect download(tab) == [
      "1,270.0,9999,29997.00,-29997.00,0.00,",
      "2,90.0,5000,15000.00,-14997.00,0.00,",
      "3,90.0,4999,14997.00,0.00,0.00,",
    ]
  })
}

// Leg 2 is a suspect and off the course, and Ida has returned legs 2 and 4.
fn slip_returned() -> Camp {
  camp = Camp.without_sheet()
  camp.set_course(meadow_course())
  hand_in_as(camp.ann, camp.meadow, backward_with_a_slip, stride: 0.80)
  camp.ida.send(camp.deciding(:returned([1, 3])))
  camp
}

fn slip_rows(remarks_on_leg_2: Str) -> List<Text> {
  [
    "1,270.0,50,40.00,-40.00,0.00,",
    "2,0.0,100,80.00,-40.00,80.00,{remarks_on_leg_2}",
    "3,60.0,101,80.80,29.97,120.40,",
    "4,323.0,63,50.40,-0.36,160.65,Returned",
  ]
}

test "the instructor's file has every remark, and the student's only says what was returned" {
  play(() => {
    camp = slip_returned()
    expect download(open_review(camp)) == slip_rows("Suspect; Off course; Returned")
    expect download(open_sheet(camp)) == slip_rows("Returned")
  })
}

test "the file is of the version on show, and downloading it changes nothing" {
  play(() => {
    camp = slip_returned()
    hand_in_as(camp.ann, camp.meadow, "270/50 180/100 060/101 323/63", stride: 0.80)
    earlier = camp.review()
    is_student = each(false, true)
    tab = if is_student { open_sheet(camp) } else { open_review(camp) }
    tab.click("Version 1")
    expect download(tab)
      == slip_rows(if is_student { "Returned" } else { "Suspect; Off course; Returned" })
    tab.click("Version 2")
    expect download(tab, version: 2) == [
      "1,270.0,50,40.00,-40.00,0.00,",
      "2,180.0,100,80.00,-40.00,-80.00,",
      "3,60.0,101,80.80,29.97,-39.60,",
      "4,323.0,63,50.40,-0.36,0.65,",
    ]
    expect camp.review() == earlier and earlier.history.status is :waiting
    expect earlier.history.versions.map(version => version.decisions.size) == [1, 0]
  })
}

test "off legs follow the course as it is now" {
  play(() => {
    camp = Camp.with_course(east_for_west)
    tab = open_review(camp)
    expect tab.is_visible("By its bearings, the loop started at station 1 and went forward.")
    var expected: List<Text> = [
      "1,0.0,80,80.00,0.00,80.00,",
      "2,90.0,40,40.00,40.00,80.00,",
      "3,216.9,50,50.00,9.98,40.02,Off course",
      "4,240.0,81,81.00,-60.17,-0.48,",
    ]
    expect download(tab) == expected

    camp.set_course(none)
    expect becomes_true(15s, () => tab.count(css(".course-notice")) == 0)
    expected[2] = "3,216.9,50,50.00,9.98,40.02,"
    expect download(tab) == expected
  })
}

test "suspects follow the tolerance as it is now" {
  play(() => {
    camp = slip_returned()
    tab = open_review(camp)
    camp.change_terms(Terms { ..meadow_terms, tolerance: 99.9 })
    expect becomes_true(15s, () => tab.is_visible("This loop closes."))
    expect download(tab) == slip_rows("Off course; Returned")
  })
}

test "a version that isn't compared with the course has no off legs" {
  play(() => {
    expect download(open_review(Camp.with_course(triangle))) == triangle_rows
  })
}

test "the longest loop has all of its legs in the file" {
  set_time_limit(2m)
  play(() => {
    camp = Camp.without_sheet()
    camp.set_course(measured("270/1 ".repeat(60)))
    hand_in_as(camp.ann, camp.meadow, "270/9999 ".repeat(60), stride: 3.00)
    rows = download(open_review(camp))
    expect rows.size == 60 and rows[59] == "60,270.0,9999,29997.00,-1799820.00,0.00,Off course"
  })
}
