// Steps and questions that the page tests share.
import test_tabs { BrowserTab, css, open_tab }

// Opens the page at a low frame rate, since a test has to draw every frame that it waits for.
pub fn open_field() -> BrowserTab {
  tab = open_tab("/")
  tab.set_frame_rate(4)
  tab
}

pub fn set_dials(tab: BrowserTab, tilt: Int, direction: Int, strength: Int, spin: Int) {
  tab.type("Tilt", "{tilt}")
  tab.type("Direction", "{direction}")
  tab.type("Strength", "{strength}")
  tab.type("Spin", "{spin}")
}

// On the first day, this passes the 10, 20 and 30, and is caught 1.1 m away after 7.7 seconds.
pub fn set_good_throw(tab: BrowserTab) { set_dials(tab, 16, 66, 84, 660) }

pub fn throw_and_skip(tab: BrowserTab) {
  tab.click("Throw")
  tab.click("Skip to the landing")
}

pub fn choose(tab: BrowserTab, day: Str) {
  tab.click(css(".today"))
  tab.click(day)
}

pub fn practice(tab: BrowserTab, points: Int) {
  tab.click("Practice")
  tab.click("Practice the {points}")
}

pub fn throws(tab: BrowserTab) -> List<Text> { tab.texts(css(".scoreboard li")) }

pub fn score(tab: BrowserTab) -> Text { tab.texts(css(".score")).join("") }

pub fn readings(tab: BrowserTab) -> List<Text> { tab.texts(css(".reading")) }

pub fn bests(tab: BrowserTab) -> List<Text> {
  tab.click(css(".today"))
  found = tab.texts(css(".best"))
  tab.click("Stay here")
  found
}

// What the notebook has under each of today's flags.
pub fn entries(tab: BrowserTab) -> List<Text> {
  tab.click("Notebook")
  found = tab.texts(css(".entry"))
  tab.click("Close")
  found
}
