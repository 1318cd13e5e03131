import test_tabs { open_tab }
import server/scenarios { anonymous }
import ./account { join_by_form }
import ./main { play }

test "a new camp has no exercises, and a visitor can't see even that" with scenarios, test_tabs {
  play(() => {
    expect anonymous().send(Server.camp.exercises()) fails e and e.kind is :signed_out
    tab = open_tab("/")
    join_by_form(tab, "ann")
    expect tab.is_visible("No exercises have been set yet.")
    expect not tab.is_visible("People")

    // Signing out in one tab clears the others.
    open_tab("/").click("Sign out")
    expect tab.is_visible("Sign in") and not tab.is_visible("No exercises have been set yet.")
  })
}
