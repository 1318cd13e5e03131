import test_tabs { css, open_tab }
import server/scenarios { anonymous }
import ./exercises { Terms }
import ./helpers/accounts { join_by_form }
import ./helpers/actions { hand_in_as, meadow_terms }
import ./helpers/camps { busy_camp }
import ./helpers/samples { mended }
import ./main { play }

test "a new camp has no exercises, and a visitor can't see even that" with scenarios, test_tabs {
  play(() => {
    expect anonymous().send(Server.camp.exercises()) fails e and e.kind is :signed_out
    tab = open_tab("/")
    join_by_form(tab, "ann")
    expect tab.is_visible("No exercises have been set yet.")
    expect not tab.is_visible("People")

    // Signing out in one tab clears the others.
    open_tab("/").click("Sign out")
    expect tab.is_visible("Sign in") and not tab.is_visible("No exercises have been set yet.")
  })
}

test "a student sees how their own sheets stand, and an instructor sees the class's"
    with scenarios, test_tabs {
  play(() => {
    camp = busy_camp()
    _ = camp.ida.send(Server.exercises.add(Terms { ..meadow_terms, title: "Ridge loop" }))

    student = camp.ann.open_tab("/")
    expect student.texts(css("h2")) == ["Ridge loop", "Meadow loop"]
    expect student.texts(css(".badge")) == ["Not handed in", "Returned"]
    expect student.texts(css(".summary p")) == ["No due time", "No due time · Gap 60.02 m"]
    expect not student.is_visible("Set an exercise")

    expect camp.ida.open_tab("/").texts(css(".badge"))
      == ["0 to review", "0 returned", "0 accepted", "2 to review", "1 returned", "0 accepted"]

    hand_in_as(camp.ann, camp.meadow, mended)
    camp.ida.send(camp.deciding(:accepted))
    expect camp.ann.open_tab("/").is_visible("No due time · Gap 0.03 m")
    expect camp.ida.open_tab("/").texts(css(".badge"))[3..]
      == ["2 to review", "0 returned", "1 accepted"]
  })
}
