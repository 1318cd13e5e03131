// README.md's example works as it's written, but for the passwords and the admin's address.
import test_tabs { css, open_tab }
import server/scenarios
import ./helpers/accounts { join_by_form, sign_in_by_form }
import ./helpers/screens { figures, finding, type_leg }
import ./main { play }

test "a student joins and hands in a loop, and the instructor returns its suspect"
    with scenarios, test_tabs {
  play(() => {
    tab = open_tab("/")
    sign_in_by_form(tab, "admin", "a-password")
    tab.click("Set an exercise")
    tab.type("Title", "Meadow loop")
    tab.type("Tolerance", "2")
    for step in ["Set exercise", "Sign out"] { tab.click(step) }

    join_by_form(tab, "Ann")
    for step in ["Meadow loop", "Enter your loop"] { tab.click(step) }
    tab.type("Stride in meters", "1.00")
    type_leg(tab, 1, "090", "40")
    type_leg(tab, 2, "180", "30")
    type_leg(tab, 3, "233.1", "50")
    expect figures(tab)[..2] == ["60.02 m toward 000°", "120.00 m"]
    for step in ["Hand in", "Sign out"] { tab.click(step) }

    sign_in_by_form(tab, "admin", "a-password")
    for step in ["Meadow loop", "Ann"] { tab.click(step) }
    expect finding(tab)[..2]
      == ["Leg 2 is a suspect.", "If leg 2 was 000° and not 180°, the gap is 0.03 m."]
    for step in ["Select Leg 2", "Return leg 2", "Sign out"] { tab.click(step) }

    sign_in_by_form(tab, "Ann", "a-password")
    for step in ["Meadow loop", "Enter the new figures"] { tab.click(step) }
    expect tab.has_text(css(".alert"), "asks you to walk leg 2 again.")
    expect tab.is_visible("Only leg 2 can be changed.")
  })
}
