import test_tabs { css, wait }
import ./player {
  open_field, opening_readings, readings, said, score, set_dials, set_good_throw, throw_and_skip,
  throw_three, throws,
}

with test_tabs

test "README.md's first catch goes as it says" {
  tab = open_field()
  expect readings(tab) == ["38°", "63° right", "88 km/h", "620 rpm"]
  throw_and_skip(tab)
  expect said(tab, "h2") == "Down 20.1 m away, behind on your left"
  expect said(tab, ".advice p")
    == "Hold it more upright: 12° instead of 38°. My trial with just that change ended 0.7 m away, near enough to catch."
  tab.click("Set it up")
  expect readings(tab)[0] == "12°" and tab.is_visible("All set")
  throw_and_skip(tab)
  expect said(tab, "h2") == "Caught, 0.7 m from your spot"
  expect said(tab, ".comment").ends_with("That scores the 10, 20 and 30.")
  expect score(tab) == "60 of 150" and throws(tab) == ["20.1 m off", "Caught +60", "Throw 3"]
}

test "each dial shows its own value" {
  tab = open_field()
  expect readings(tab) == opening_readings
  set_dials(tab, 5, -20, 100, 750)
  expect readings(tab) == ["5°", "20° left", "100 km/h", "750 rpm"]
}

test "a throw scores when it's caught, and not while it's in the air" {
  tab = open_field()
  set_good_throw(tab)
  tab.click("Throw")
  wait(7s)
  expect score(tab) == "0 of 150" and throws(tab) == ["Throw 1", "Throw 2", "Throw 3"]
  wait(2s)
  expect score(tab) == "60 of 150" and throws(tab) == ["Caught +60", "Throw 2", "Throw 3"]
}

test "a drop scores nothing, flags score once, and there are three throws" {
  tab = open_field()
  set_dials(tab, 20, 66, 84, 660)
  throw_and_skip(tab)
  set_good_throw(tab)
  throw_and_skip(tab)
  throw_and_skip(tab)
  expect tab.texts(css(".throw")) == ["Three more throws"]
  expect throws(tab) == ["4.0 m off", "Caught +60", "Caught +0"] and score(tab) == "60 of 150"
}

test "3.0 m away is a catch, and 3.1 m isn't" {
  tab = open_field()
  set_dials(tab, 39, 93, 63, 540)
  throw_and_skip(tab)
  expect tab.has_text(css(".notes h2"), "Down 3.1 m away") and tab.count(css(".advice")) == 1
  set_dials(tab, 21, 78, 97, 770)
  throw_and_skip(tab)
  expect tab.is_visible("Caught, 3.0 m from your spot") and tab.count(css(".advice")) == 0
  expect throws(tab) == ["3.1 m off", "Caught +30", "Throw 3"]
}

test "pressing Throw again, or moving a dial, doesn't disturb a flight" {
  tab = open_field()
  set_good_throw(tab)
  tab.click("Throw")
  wait(1s)
  tab.type("Tilt", "60")
  tab.fire_event(css(".throw"), "click")
  wait(8s)
  expect throws(tab) == ["Caught +60", "Throw 2", "Throw 3"]
}

test "a flight waits while the tab is hidden" {
  tab = open_field()
  tab.click("Throw")
  wait(1s)
  tab.hide()
  wait(1m)
  tab.show()
  wait(1s)
  expect tab.is_visible("In the air…")
}

test "the page fits a phone, a tablet and a small laptop" {
  set_time_limit(120s)
  tab = open_field()
  (width, height) = each((360, 640), (820, 1100), (1140, 620))
  tab.resize(width, height)
  throw_three(tab)
  expect not tab.overflows_horizontally(css("html"))
  for part in [".throw", ".scoreboard", ".today", ".summary"] {
    box = tab.bounding_box(css(part))
    expect box.x >= 0.0 and box.x + box.width <= F64(width) and box.y + box.height <= F64(height)
  }
}

test "a double click starts a new set without throwing" {
  tab = open_field()
  throw_three(tab)
  tab.double_click("Three more throws")
  expect tab.texts(css(".throw")) == ["Throw"] and throws(tab) == ["Throw 1", "Throw 2", "Throw 3"]
}

test "nothing that a player presses breaks the page" {
  set_time_limit(120s)
  tab = open_field()
  tab.run_random_steps(60)
}
