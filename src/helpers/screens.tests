// Reading the page and typing in it.
import test_tabs { BrowserTab, css }

// The gap, the loop's length and the closure error.
pub fn figures(tab: BrowserTab) -> List<Text> { tab.texts(css(".stats dd")) }

pub fn table_row(tab: BrowserTab, number: Int) -> List<Text> {
  tab.texts(css("tbody tr:nth-child({number}) > *"))
}

// Where a line of the plot begins and ends.
pub fn drawn(tab: BrowserTab, selector: Str) -> Text {
  ["x1", "y1", "x2", "y2"].map(name => tab.attribute(css(selector), name) else "").join(" ")
}

// What a review says about whether the loop closes.
pub fn finding(tab: BrowserTab) -> List<Text> { tab.texts(css(".finding p")) }

// `length` is in meters in a course's form, and in paces in a student's.
pub fn type_leg(tab: BrowserTab, number: Int, bearing: Str, length: Str) {
  measure = if tab.address().ends_with("/course") { "Distance" } else { "Paces" }
  tab.type("Bearing of leg {number}", bearing)
  tab.type("{measure} of leg {number}", length)
}
