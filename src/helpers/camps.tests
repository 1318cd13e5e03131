// The camps that scenes begin with.
import calls { Edit, ExportCall }
import test_tabs { BrowserTab }
import server/scenarios { TestClient }
import ../../share/course { Course, meadow_course }
import ../exercise { Remarks }
import ../exercises { Terms }
import ../reviews { Review }
import ../sheet { Verdict }
import ./accounts { invited, joined }
import ./actions { deciding, hand_in_as, meadow_terms, set_course, set_meadow }
import ./samples { slipped }

// Ida teaches Ann, and has set the meadow loop.
pub data Camp { ida: TestClient, ann: TestClient, ann_id: Text, meadow: Text }

pub fn Camp.without_sheet() -> Camp {
  ((ida, _), (ann, ann_id)) = (invited("ida", :instructor), invited("ann"))
  Camp { ida, ann, ann_id, meadow: set_meadow(ida) }
}

// Ann has handed in these legs.
pub fn Camp.new(legs: Str = slipped) -> Camp {
  camp = Camp.without_sheet()
  hand_in_as(camp.ann, camp.meadow, legs)
  camp
}

// The same, once Ida has measured the meadow's course.
pub fn Camp.with_course(legs: Str) -> Camp {
  camp = Camp(legs)
  camp.set_course(meadow_course())
  camp
}

pub fn Camp.set_course(self, course: Course?) { set_course(@ida, @meadow, course) }

// The same people, with another exercise like the first for which Ann has handed in these legs.
pub fn Camp.with_new_exercise(self, legs: Str) -> Camp {
  meadow = set_meadow(@ida)
  hand_in_as(@ann, meadow, legs)
  Camp { ..self, meadow }
}

pub fn Camp.review(self) -> Review { @ida.send(Server.reviews.one(@meadow, @ann_id)) }

// A decision on Ann's sheet as it is now, which may be sent later.
pub fn Camp.deciding(self, verdict: Verdict, comment: Remarks = "") -> ExportCall<()> {
  deciding(@ida, @meadow, @ann_id, verdict, comment: comment)
}

pub fn Camp.change_terms(self, terms: Terms) {
  _ = @ida.send(Server.exercises.update(@meadow, Edit.of(meadow_terms, terms)))
}

pub fn open_sheet(camp: Camp) -> BrowserTab { camp.ann.open_tab("/sheets/{camp.meadow}") }

pub fn open_review(camp: Camp) -> BrowserTab {
  camp.ida.open_tab("/exercises/{camp.meadow}/sheets/{camp.ann_id}")
}

// Ann's sheet has been returned, Cy's and then Bo's are waiting, and Di has handed in nothing.
pub fn busy_camp() -> Camp {
  camp = Camp()
  camp.ida.send(camp.deciding(:returned([1])))
  (bo, cy, _) = (joined("bo"), joined("cy"), joined("di"))
  hand_in_as(bo, camp.meadow, slipped)
  hand_in_as(cy, camp.meadow, "0/60 90/50 180/40 270/50")
  hand_in_as(bo, camp.meadow, "0/52 90/50 180/48 270/50")
  camp
}
