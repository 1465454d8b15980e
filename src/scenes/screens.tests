// Reads back what a page shows.
import test_tabs { BrowserTab, css }
import server/scenarios { becomes_true }

// Gives an open page time to follow a change that was made somewhere else.
pub fn eventually(condition: fn() -> Bool) -> Bool { becomes_true(15s, condition) }

// Returns the titles in each of the three lanes.
pub fn lanes_in(tab: BrowserTab) -> List<Text> {
  [1, 2, 3].map(n => tab.texts(css(".lane:nth-of-type({n}) h3")).join(", "))
}

pub fn steps_in(tab: BrowserTab) -> List<Text> { tab.texts(css(".steps h3")) }
pub fn verdict_in(tab: BrowserTab) -> Text { tab.texts(css(".verdict")).join("") }
pub fn has_doubt(tab: BrowserTab) -> Bool { tab.is_visible("There may be a shorter way.") }

// Where a plan says that the post itself gets an operation from.
pub fn source_in(tab: BrowserTab, operation: Str) -> Text {
  needs = tab.texts(css(".steps > li:last-child .needs li"))
  needs.filter_map(need => need.strip_prefix("{operation} ").map(it => Text(it))).join("")
}

// Each title under My jigs, and then what it gives.
pub fn my_jigs_in(tab: BrowserTab) -> List<Text> { tab.texts(css("#my-jigs :is(strong, small)")) }
