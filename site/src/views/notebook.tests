import test_tabs { BrowserTab, css, wait }
import ../player {
  bests, choose, entries, open_field, practice, readings, score, set_dials, throw_and_skip, throws,
}

with test_tabs

const empty: Text = "Not won yet"
const eighty: Text = "Tilt 2°, 63° right, 108 km/h, 620 rpm. A coin on the root of the trailing arm. Passes the 10, 20 and 50."

fn sixty(tilt: Int) -> Text {
  "Tilt {tilt}°, 63° right, 88 km/h, 620 rpm. No coins. Passes the 10, 20 and 30."
}

fn throw_sixty(tab: BrowserTab, tilt: Int) {
  set_dials(tab, tilt, 63, 88, 620)
  throw_and_skip(tab)
}

fn use_throw(tab: BrowserTab, points: Int) {
  tab.click("Notebook")
  tab.click("Use this throw for the {points}")
}

test "a throw that won in a lesson scores in the set, and outlasts a reload" {
  set_time_limit(120s)
  tab = open_field()
  throw_and_skip(tab)
  practice(tab, 50)
  for _ in 0..4 {
    throw_and_skip(tab)
    tab.press("c")
  }

  tab.click("Back to the set")
  expect entries(tab) == [eighty, eighty, empty, empty, eighty]
  tab.click("Coin on the root of the trailing arm")
  notes = tab.texts(css(".notes"))
  use_throw(tab, 50)
  expect throws(tab) == ["20.1 m off", "Throw 2", "Throw 3"] and tab.texts(css(".notes")) == notes
  throw_and_skip(tab)
  expect score(tab) == "80 of 150"
  tab.click("Coin on the root of the trailing arm")
  throw_sixty(tab, 12)
  expect score(tab) == "110 of 150" and entries(tab) == [eighty, eighty, sixty(12), empty, eighty]
  tab.reload()
  expect entries(tab) == [eighty, eighty, sixty(12), empty, eighty] and bests(tab)[0] == "Best 110"
  choose(tab, "Sea breeze")
  expect entries(tab) == List.filled(5, empty)
}

test "a closer throw is entered though it scored nothing, and the set's summary outlasts a lesson" {
  tab = open_field()
  for tilt in [12, 11, 13] { throw_sixty(tab, tilt) }
  expect throws(tab) == ["Caught +60", "Caught +0", "Caught +0"]
  expect entries(tab) == [sixty(11), sixty(11), sixty(11), empty, empty]
  practice(tab, 40)
  use_throw(tab, 30)
  expect readings(tab)[0] == "11°" and tab.texts(css(".lesson p")) == ["Practicing the 40"]
  tab.click("Back to the set")
  expect tab.is_visible("60 of 150 this set. Your best in this wind is 60.")
}

test "an entry names its coins from the leading tip on, in whatever order they were taped" {
  tab = open_field()
  tab.click("Coin on the middle of the trailing arm")
  tab.click("Coin on the tip of the leading arm")
  set_dials(tab, 35, 82, 108, 780)
  throw_and_skip(tab)
  expect tab.texts(css(".comment, .near-miss")) == [
    "It was still travelling when it reached you. Good hands! That scores the 50.",
    "You missed the ring of the 30 by 0.1 m.",
  ]
  fifty = "Tilt 35°, 82° right, 108 km/h, 780 rpm. Coins on the tip of the leading arm and the middle of the trailing arm. Passes the 50."
  expect entries(tab) == [empty, empty, empty, empty, fifty]
}

test "a throw is entered when it lands, as it left the hand" {
  tab = open_field()
  set_dials(tab, 12, 63, 88, 620)
  tab.click("Throw")
  tab.type("Tilt", "11")
  wait(4s)
  expect entries(tab) == List.filled(5, empty)
  wait(6s)
  expect entries(tab)[0] == sixty(12)
}

test "a throw that's abandoned for the set is never entered" {
  tab = open_field()
  practice(tab, 10)
  set_dials(tab, 12, 63, 88, 620)
  tab.click("Throw")
  tab.click("Back to the set")
  wait(10s)
  expect throws(tab) == ["Throw 1", "Throw 2", "Throw 3"] and entries(tab) == List.filled(5, empty)
}

test "two tabs with throws in the air together keep each other's entries" {
  set_time_limit(120s)
  (first, second) = (open_field(), open_field())
  set_dials(first, 12, 63, 88, 620)
  set_dials(second, 2, 63, 108, 620)
  second.click("Coin on the root of the trailing arm")
  first.click("Throw")
  throw_and_skip(second)
  first.click("Skip to the landing")
  expect entries(first) == [eighty, eighty, sixty(12), empty, eighty]
  expect entries(second) == entries(first)
}

// An entry of the first day, as it's stored.
fn stored(marker: Str, dials: Str) -> Text {
  coins = "[false,false,false,false,false,false]"
  "[[\"first_light\",\"{marker}\"],\{\"dials\":[{dials}],\"coins\":{coins}}]"
}

fn store(tab: BrowserTab, items: [Text], is_heard: Bool = true) {
  tab.store(:local, "notebook", "\{\"throws\":[{items.join(",")}]}", is_heard: is_heard)
}

test "another tab's better entry is kept, heard of or not, and so are entries that weren't saved" {
  tab = open_field()
  (is_heard, is_full) = (each(false, true), each(false, true))
  tab.set_storage_full(is_full)
  throw_sixty(tab, 12)
  tab.set_storage_full(false)
  expect entries(tab) == [sixty(12), sixty(12), sixty(12), empty, empty]
  theirs = [stored("yellow", "11,63,88,620"), stored("orange", "13,63,88,620")]
  store(tab, theirs, is_heard: is_heard)

  // A tab that has saved its entries leaves them to the other tab's care, once it hears from it.
  throw_sixty(tab, if is_heard and not is_full { 12 } else { 38 })
  tab.reload()
  expect entries(tab) == [sixty(11), sixty(12), sixty(12), empty, empty]
}

test "bad entries count as empty, and best scores from before the notebook are kept" {
  tab = open_field()
  tab.store(:local, "records", `{"best":{"first_light":40,"sea_breeze":90}}`)
  is_readable = each(false, true)
  bad = [stored("yellow", "12,63"), stored("red", "38,63,88,620"), stored("blue", "11,63,88,620")]
  store(tab, bad + [stored("orange", "11,63,88,620"), if is_readable { "null" } else { "oops" }])
  tab.reload()
  expect entries(tab) == [empty, if is_readable { sixty(11) } else { empty }, empty, empty, empty]
  practice(tab, 10)
  throw_sixty(tab, 13)
  tab.reload()
  expect entries(tab)
    == [sixty(13), sixty(if is_readable { 11 } else { 13 }), sixty(13), empty, empty]
  expect bests(tab)[..2] == ["Best 40", "Best 90"]
}

test "on a phone, a double click on Use this throw sets up just that throw" {
  set_time_limit(120s)
  tab = open_field()
  tab.resize(390, 844)
  throw_sixty(tab, 12)
  for points in [10, 20, 30] {
    set_dials(tab, 60, 0, 60, 900)
    tab.click("Notebook")
    expect not tab.overflows_horizontally(css("dialog"))
    tab.double_click("Use this throw for the {points}")
    expect readings(tab) == ["12°", "63° right", "88 km/h", "620 rpm"]
    expect tab.texts(css(".grams")) == ["none"]
  }
}
