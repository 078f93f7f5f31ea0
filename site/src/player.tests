// Steps and questions that the page tests share.
import test_tabs { BrowserTab, css, open_tab }
import ./rules/setup { Dial, Setup, good_throw, setup_of }

// Opens the page at a low frame rate, since a test has to draw every frame that it waits for.
pub fn open_field() -> BrowserTab {
  tab = open_tab("/")
  tab.set_frame_rate(4)
  tab
}

// With reduced motion the scenery stands still, and the camera goes straight to where it's wanted.
pub fn open_still_field() -> BrowserTab {
  tab = open_field()
  tab.set_reduced_motion(true)
  tab
}

// Turns each dial to a setup's value, and leaves the coins alone.
pub fn set_dials_to(tab: BrowserTab, chosen: Setup) {
  for dial in Dial.all { tab.type(dial.label, "{chosen.value(dial)}") }
}

pub fn set_dials(tab: BrowserTab, tilt: Int, direction: Int, strength: Int, spin: Int) {
  set_dials_to(tab, setup_of(tilt, direction, strength, spin))
}

pub fn set_good_throw(tab: BrowserTab) { set_dials_to(tab, good_throw()) }

pub fn throw_and_skip(tab: BrowserTab) {
  tab.click("Throw")
  tab.click("Skip to the landing")
}

pub fn throw_three(tab: BrowserTab) {
  for _ in 0..3 { throw_and_skip(tab) }
}

pub fn choose(tab: BrowserTab, day: Str) {
  tab.click(css(".today"))
  tab.click(day)
}

pub fn practice(tab: BrowserTab, points: Int) {
  tab.click("Practice")
  tab.click("Practice the {points}")
}

pub fn throws(tab: BrowserTab) -> List<Text> { tab.texts(css(".scoreboard li")) }

pub fn score(tab: BrowserTab) -> Text { tab.texts(css(".score")).join("") }

pub fn readings(tab: BrowserTab) -> List<Text> { tab.texts(css(".reading")) }

pub const opening_readings: List<Text> = ["38°", "63° right", "88 km/h", "620 rpm"]

// The words in a part of the coach's notes.
pub fn said(tab: BrowserTab, part: Str) -> Text { tab.texts(css(".notes {part}")).join(" ") }

// The points of a line on the plan.
pub fn plotted(tab: BrowserTab, line: Str) -> List<Text> {
  (tab.attribute(css(line), "points") else "").split(' ').list().map(point => "{point}")
}

pub fn bests(tab: BrowserTab) -> List<Text> {
  tab.click(css(".today"))
  found = tab.texts(css(".best"))
  tab.click("Stay here")
  found
}

// What the notebook has under each of today's flags.
pub fn entries(tab: BrowserTab) -> List<Text> {
  tab.click("Notebook")
  found = tab.texts(css(".entry"))
  tab.click("Close")
  found
}

// Whether all of a part is in the window, with neither the field nor the Throw button over it.
pub fn is_in_sight(tab: BrowserTab, part: Str, height: Int) -> Bool {
  box = tab.bounding_box(css(part))
  box.y >= 0.0
    and box.y + box.height <= F64(height)
    and not tab.bounding_boxes(css(".stage, .throw")).any(cover => cover.overlaps(box))
}
