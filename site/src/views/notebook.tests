import test_tabs { BrowserTab, css, wait }
import ../player {
  bests, choose, entries, open_field, practice, readings, score, set_dials, throw_and_skip, throws,
}

with test_tabs

pub const empty: Text = "Not won yet"
pub const eighty: Text = "Tilt 2°, 63° right, 108 km/h, 620 rpm. A coin on the root of the trailing arm. Passes the 10, 20 and 50."

pub fn sixty(tilt: Int) -> Text {
  "Tilt {tilt}°, 63° right, 88 km/h, 620 rpm. No coins. Passes the 10, 20 and 30."
}

pub fn throw_sixty(tab: BrowserTab, tilt: Int) {
  set_dials(tab, tilt, 63, 88, 620)
  throw_and_skip(tab)
}

fn use_throw(tab: BrowserTab, points: Int) {
  tab.click("Notebook")
  tab.click("Use this throw for the {points}")
}

test "a throw that won in a lesson scores in the set, and outlasts a reload" {
  set_time_limit(120s)
  tab = open_field()
  throw_and_skip(tab)
  practice(tab, 50)
  for _ in 0..4 {
    throw_and_skip(tab)
    tab.press("c")
  }

  tab.click("Back to the set")
  expect entries(tab) == [eighty, eighty, empty, empty, eighty]
  tab.click("Coin on the root of the trailing arm")
  notes = tab.texts(css(".notes"))
  use_throw(tab, 50)
  expect throws(tab) == ["20.1 m off", "Throw 2", "Throw 3"] and tab.texts(css(".notes")) == notes
  throw_and_skip(tab)
  expect score(tab) == "80 of 150"
  tab.click("Coin on the root of the trailing arm")
  throw_sixty(tab, 12)
  expect score(tab) == "110 of 150" and entries(tab) == [eighty, eighty, sixty(12), empty, eighty]
  tab.reload()
  expect entries(tab) == [eighty, eighty, sixty(12), empty, eighty] and bests(tab)[0] == "Best 110"
  choose(tab, "Sea breeze")
  expect entries(tab) == List.filled(5, empty)
}

test "a closer throw is entered though it scored nothing, and the set's summary outlasts a lesson" {
  tab = open_field()
  for tilt in [12, 11, 13] { throw_sixty(tab, tilt) }
  expect throws(tab) == ["Caught +60", "Caught +0", "Caught +0"]
  expect entries(tab) == [sixty(11), sixty(11), sixty(11), empty, empty]
  practice(tab, 40)
  use_throw(tab, 30)
  expect readings(tab)[0] == "11°" and tab.texts(css(".lesson p")) == ["Practicing the 40"]
  tab.click("Back to the set")
  expect tab.is_visible("60 of 150 this set. Your best in this wind is 60.")
}

test "an entry names its coins from the leading tip on, in whatever order they were taped" {
  tab = open_field()
  tab.click("Coin on the middle of the trailing arm")
  tab.click("Coin on the tip of the leading arm")
  set_dials(tab, 35, 82, 108, 780)
  throw_and_skip(tab)
  expect tab.texts(css(".comment, .near-miss")) == [
    "It was still travelling when it reached you. Good hands! That scores the 50.",
    "You missed the ring of the 30 by 0.1 m.",
  ]
  fifty = "Tilt 35°, 82° right, 108 km/h, 780 rpm. Coins on the tip of the leading arm and the middle of the trailing arm. Passes the 50."
  expect entries(tab) == [empty, empty, empty, empty, fifty]
}

test "a throw is entered when it lands, as it left the hand" {
  tab = open_field()
  set_dials(tab, 12, 63, 88, 620)
  tab.click("Throw")
  tab.type("Tilt", "11")
  wait(4s)
  expect entries(tab) == List.filled(5, empty)
  wait(6s)
  expect entries(tab)[0] == sixty(12)
}

test "a throw that's abandoned for the set is never entered" {
  tab = open_field()
  practice(tab, 10)
  set_dials(tab, 12, 63, 88, 620)
  tab.click("Throw")
  tab.click("Back to the set")
  wait(10s)
  expect throws(tab) == ["Throw 1", "Throw 2", "Throw 3"] and entries(tab) == List.filled(5, empty)
}

test "on a phone, a double click on Use this throw sets up just that throw" {
  set_time_limit(120s)
  tab = open_field()
  tab.resize(390, 844)
  throw_sixty(tab, 12)
  for points in [10, 20, 30] {
    set_dials(tab, 60, 0, 60, 900)
    tab.click("Notebook")
    expect not tab.overflows_horizontally(css("dialog"))
    tab.double_click("Use this throw for the {points}")
    expect readings(tab) == ["12°", "63° right", "88 km/h", "620 rpm"]
    expect tab.texts(css(".grams")) == ["none"]
  }
}
