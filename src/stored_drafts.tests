// Unsaved typing comes back after an upgrade. Each file in stored_drafts/ is what a browser stored
// for the build of 2027-01-08, so don't make them afresh to get these tests to pass.
import test_tabs { BrowserTab }
import server/scenarios { TestClient }
import ../share/course { Course, measured }
import ../share/traverse { walked }
import ./helpers/actions { course_of, history_of }
import ./helpers/camps { Camp }
import ./helpers/samples { slipped }
import ./main { play }

with scenarios, test_tabs

// In each, figures were changed, leg 1 was removed, and a leg was added whose bearing is just "N5".
const loop_draft: Str = embed "stored_drafts/loop.json"
const course_draft: Str = embed "stored_drafts/course.json"
const drafts_exercise = "0668a13e0d10f8fbee16c1297b9c73c5"

// Opens the first screen in a browser that holds this draft, for the camp's exercise.
fn open_with_draft(camp: Camp, person: TestClient, draft: Str) -> BrowserTab {
  tab = person.open_tab("/")
  draft_id = draft.split('"').list()[3]
  tab.store(:unsent, "stet-draft/{draft_id}", draft.replace(drafts_exercise, camp.meadow))
  tab
}

test "a loop that was typed before an upgrade is back in its form" {
  play(() => {
    camp = Camp()
    tab = open_with_draft(camp, camp.ann, loop_draft)
    tab.visit("/sheets/{camp.meadow}/hand-in")
    expect tab.value("Bearing of leg 3") == "N5"
    tab.type("Bearing of leg 3", "N5E")
    tab.click("Hand in")
    expect history_of(camp.ann, camp.meadow).versions[1..].map(it => (it.traverse, it.note))
      == [(walked("180/7 233.1/50 N5E/9", stride: 0.80), "Boggy")]
  })
}

test "a course that was typed before an upgrade is back in its form" {
  play(() => {
    camp = Camp.with_course(slipped)
    tab = open_with_draft(camp, camp.ida, course_draft)
    tab.visit("/exercises/{camp.meadow}/course")
    expect tab.value("Bearing of leg 4") == "N5"
    tab.type("Bearing of leg 4", "N5E")
    tab.click("Save course")
    expect course_of(camp.ida, camp.meadow)
      == Course { ..measured("90/7 143.1/50 240.3/80.62 N5E/9"), bearing_limit: 2.5 }
  })
}
