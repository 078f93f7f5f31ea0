import test_tabs { BrowserTab, css, wait }
import ../player {
  bests, choose, open_field, opening_readings, readings, score, set_dials, set_good_throw,
  throw_and_skip, throw_three, throws,
}

with test_tabs

fn today(tab: BrowserTab) -> Text { tab.texts(css(".today")).join("") }

test "the wind is the same for all three throws, and changes with the next day" {
  tab = open_field()
  for _ in 0..3 {
    expect today(tab) == "First light 7 km/h from ahead" and tab.count(css(".summary")) == 0
    throw_and_skip(tab)
  }

  expect throws(tab) == ["20.1 m off", "20.1 m off", "20.1 m off"]
  expect tab.is_visible("0 of 150 this set. Your best in this wind is 0.")
  tab.click("Next day")
  expect today(tab) == "Sea breeze 9 km/h from 22° left"
  expect throws(tab) == ["Throw 1", "Throw 2", "Throw 3"]

  // The coach's trial was flown in the old wind.
  expect tab.count(css(".advice")) == 0 and tab.count(css(".trial")) == 0
}

// The stars in a part of the page, as a screen reader has them.
fn stars(tab: BrowserTab, part: Str) -> Text { tab.name_of(css("{part} .stars")) }

test "the summary has the set's stars, and the list of days has the best set's" {
  tab = open_field()
  set_good_throw(tab)
  throw_three(tab)
  expect tab.texts(css(".summary h2")) == ["All three came back!"] and score(tab) == "60 of 150"
  expect stars(tab, ".summary") == "1 of 3 stars"

  tab.click("Three more throws")
  set_dials(tab, 2, 63, 108, 620)
  tab.click("Coin on the root of the trailing arm")
  throw_three(tab)
  expect score(tab) == "80 of 150" and stars(tab, ".summary") == "2 of 3 stars"

  tab.click("Three more throws")
  set_dials(tab, 38, 63, 88, 620)
  tab.click("Coin on the root of the trailing arm")
  throw_three(tab)
  expect tab.texts(css(".summary h2, .summary p"))
    == ["No catch yet.", "0 of 150 this set. Your best in this wind is 80."]
  expect stars(tab, ".summary") == "0 of 3 stars"

  expect bests(tab)[0] == "Best 80"
  tab.click(css(".today"))
  expect stars(tab, ".days li:first-child") == "2 of 3 stars"
}

test "the day after the last is the first, with the dials and coins as they were" {
  tab = open_field()
  choose(tab, "Last light")
  tab.click("Coin on the root of the trailing arm")
  throw_three(tab)
  tab.click("Next day")
  expect today(tab) == "First light 7 km/h from ahead"
  expect throws(tab) == ["Throw 1", "Throw 2", "Throw 3"] and tab.count(css(".advice")) == 0
  expect readings(tab) == opening_readings
  expect tab.texts(css(".grams")) == ["3 g"]
}

test "advice on the third throw can be taken into a new set in the same wind" {
  tab = open_field()
  throw_three(tab)
  tab.click("Three more throws")
  tab.click("Set it up")
  throw_and_skip(tab)
  expect throws(tab) == ["Caught +60", "Throw 2", "Throw 3"]
}

test "changing the day during a flight abandons it" {
  tab = open_field()
  set_good_throw(tab)
  tab.click("Throw")
  wait(1s)
  choose(tab, "Still noon")
  wait(8s)
  expect throws(tab) == ["Throw 1", "Throw 2", "Throw 3"] and readings(tab)[0] == "16°"
  expect bests(tab).all(best => best == "Best 0")
}
