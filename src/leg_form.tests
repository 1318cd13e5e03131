// Each leg's figures can be read whole in a form, however narrow the screen is.
import test_tabs { BrowserTab, css }
import server/scenarios { becomes_true }
import ../share/course { measured }
import ../share/traverse { max_legs }
import ./exercises { Terms }
import ./helpers/accounts { open_on_device }
import ./helpers/actions { course_of, hand_in_as, meadow_terms }
import ./helpers/camps { Camp }
import ./helpers/screens { type_leg }
import ./main { play }

with scenarios, test_tabs

// Fields are at their narrowest on the smallest phone, and just after the layout has changed.
const widths: List<Int> = List.filled_by(21, at => 320 + 8 * at) + [449, 560, 641, 769, 960, 1280]

// The widths at which a figure is cut short, or the page scrolls sideways.
fn too_narrow(tab: BrowserTab, tried: [Int]) -> List<Int> {
  tried.filter(width => {
    tab.resize(width, 800)
    tab.overflows_horizontally(css("html, form input"))
  })
}

test "a phone shows each bearing's E or W in a correction, and after a return" {
  play(() => {
    camp = Camp("N53.5E/140 S36.5E/130 S53.5W/9999 N36.5W/130")
    tab = open_on_device("ann", "/sheets/{camp.meadow}", has_touch: true)
    tab.click("Correct it")
    expect [1, 2, 3, 4].map(number => tab.value("Bearing of leg {number}"))
      == ["N53.5°E", "S36.5°E", "S53.5°W", "N36.5°W"]
    expect too_narrow(tab, [320, 360, 375]) == []

    camp.ida.send(camp.deciding(:returned([2])))
    expect becomes_true(15s, () => tab.is_disabled("Paces of leg 1"))
    expect too_narrow(tab, [320, 360, 375]) == []
  })
}

test "a phone shows a course's figures, and its legs can be added, moved and removed" {
  play(() => {
    camp = Camp()
    camp.set_course(measured("143.1/80 N36.5W/9999.99 S53.5W/1234.56 240/81"))
    tab = open_on_device("ida", "/exercises/{camp.meadow}/course", has_touch: true)
    expect too_narrow(tab, [320]) == []

    tab.tap("Add a leg")
    type_leg(tab, 5, "5", "5")
    for step in ["Remove leg 1", "Move leg 3", "Move leg 1", "Save course"] { tab.tap(step) }
    expect course_of(camp.ida, camp.meadow) == measured("240/81 N36.5W/9999.99 S53.5W/1234.56 5/5")
  })
}

type Form = loop | returned_loop | course

test "the widest figures are whole in each form, at any width, with a touch screen or without" {
  set_time_limit(3m)
  play(() => {
    (camp, form, has_touch) = (Camp(), Form.all[each(0..Form.all.size)], each(true, false))

    // Digits are all as wide as each other, and W is the widest letter.
    hand_in_as(camp.ann, camp.meadow, "N88.8W/9999 ".repeat(max_legs), stride: 3.00)
    camp.set_course(measured("N88.8W/9999.99 ".repeat(max_legs)))
    camp.change_terms(Terms { ..meadow_terms, title: "W".repeat(80) })
    if form is :returned_loop { camp.ida.send(camp.deciding(:returned([0]))) }
    tab = if form is :course {
      open_on_device("ida", "/exercises/{camp.meadow}/course", has_touch)
    } else {
      open_on_device("ann", "/sheets/{camp.meadow}/hand-in", has_touch)
    }

    // A field keeps the spaces and commas that are typed in it.
    type_leg(tab, 1, "N 88.8° W", if form is :course { "9,999.99" } else { "9,999" })
    expect tab.count(css(".leg-fields")) == max_legs and tab.is_visible("Loop length")
    expect too_narrow(tab, widths) == []
  })
}
