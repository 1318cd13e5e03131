// A sheet and a review say which version is on show, however many there are.
import test_tabs { BrowserTab, css, role }
import server/scenarios { becomes_true }
import ./helpers/accounts { open_on_device }
import ./helpers/actions { hand_in_as }
import ./helpers/camps { Camp, open_sheet }
import ./helpers/screens { figures }
import ./main { play }

with scenarios, test_tabs

// A version is told by its length, which is 100 m more than its number.
fn loop_numbered(number: Int) -> Text { "0/50 120/50 240/{number}" }

fn camp_with(versions: Int) -> Camp {
  camp = Camp(loop_numbered(1))
  for number in 2..=versions { hand_in_as(camp.ann, camp.meadow, loop_numbered(number)) }
  camp
}

const marked = "[role=tab][aria-selected=true]"

// That version's figures are on show, under its name, which is marked and in view.
fn expect_on_show(tab: BrowserTab, number: Int) {
  expect tab.texts(css(marked)) == ["Version {number}"] and figures(tab)[1] == "{100 + number}.00 m"
  (name, bar) = (tab.bounding_box(css(marked)), tab.bounding_box(css("[role=tablist]")))
  expect bar.x <= name.x and name.x + name.width <= bar.x + bar.width
  expect 0.0 <= name.y and name.y + name.height <= tab.bounding_box(css("[role=tabpanel]")).y
  expect not tab.overflows_horizontally(css("html, {marked}"))
}

test "a phone's review names the version when it opens, when one arrives and when one is chosen" {
  play(() => {
    camp = camp_with(6)
    tab = open_on_device("ida", "/exercises/{camp.meadow}/sheets/{camp.ann_id}", has_touch: true)
    tab.resize(390, 800)
    expect_on_show(tab, 6)
    hand_in_as(camp.ann, camp.meadow, loop_numbered(7))
    expect becomes_true(15s, () => tab.is_visible("Version 7"))
    expect_on_show(tab, 7)
    tab.tap("Version 1")
    expect_on_show(tab, 1)
    tab.tap("Download")
    expect tab.downloads().map(file => file.name) == ["Meadow loop - ann - version 1.csv"]
  })
}

test "the newest of 20 versions is named, and the keys reach the others" {
  play(() => {
    camp = camp_with(20)
    tab = open_sheet(camp)
    tab.resize(each(320, 1280), 800)
    expect_on_show(tab, 20)
    tab.press_in("Correct it", "tab")
    for _ in 0..5 { tab.press("left") }
    expect_on_show(tab, 15)
    tab.press("home")
    expect_on_show(tab, 1)
  })
}

test "every version's tab is on the screen as it opens, at any width, with a touch screen or without" {
  set_time_limit(3m)
  play(() => {
    (camp, is_review, has_touch) = (camp_with(1), each(false, true), each(true, false))
    tab = if is_review {
      open_on_device("ida", "/exercises/{camp.meadow}/sheets/{camp.ann_id}", has_touch)
    } else {
      open_on_device("ann", "/sheets/{camp.meadow}", has_touch)
    }

    for newest in 2..=20 {
      hand_in_as(camp.ann, camp.meadow, loop_numbered(newest))
      if newest is not 3 | 6 | 7 | 20 { continue }
      expect becomes_true(15s, () => tab.count(role(:tab)) == newest)
      for width in [320, 390, 641, 960, 1280] {
        // This is as short as a phone gets, and a phone's bar of links covers the bottom of it.
        tab.resize(width, 568)
        expect_on_show(tab, newest)
        links = tab.bounding_box(css(".shell > header > nav"))
        for box in tab.bounding_boxes(role(:tab)) {
          expect 0.0 <= box.x and box.x + box.width <= F64(width) and box.y + box.height <= 568.0
          expect not box.overlaps(links)
        }
      }
    }
  })
}
