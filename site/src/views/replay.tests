import test_tabs { BrowserTab, css }
import ../player { open_field, score, set_dials, set_good_throw, throw_and_skip, throws }

with test_tabs

fn caption(tab: BrowserTab) -> Text { tab.texts(css(".close-up strong")).join("") }

test "the replay shows the wing turn, flatten and hover, and scores nothing again" {
  tab = open_field()
  set_good_throw(tab)
  expect caption(tab) == "In your hand, tilted 16°"
  throw_and_skip(tab)
  for (percent, title) in [(0, "Turning"), (30, "Flattening"), (95, "Hovering"), (100, "Caught")] {
    tab.type("Replay", "{percent}")
    expect caption(tab).starts_with(title)
  }

  expect score(tab) == "60 of 150" and throws(tab) == ["Caught +60", "Throw 2", "Throw 3"]
}

test "a wing that's standing up isn't said to be flattening" {
  tab = open_field()
  throw_and_skip(tab)
  for (percent, tilt) in [(66, 59), (70, 48), (75, 40)] {
    tab.type("Replay", "{percent}")
    expect caption(tab).ends_with("tilted {tilt}°") and not caption(tab).starts_with("Flattening")
  }
}

test "the opening throw glides, climbs and flies level as it stands up again" {
  tab = open_field()
  throw_and_skip(tab)
  for (percent, words) in [
    (60, "Gliding, tilted 82°"),
    (70, "Climbing, tilted 48°"),
    (80, "Flying level, tilted 36°"),
  ] {
    tab.type("Replay", "{percent}")
    expect caption(tab) == words
  }
}

test "a boomerang that's climbing isn't said to be falling" {
  tab = open_field()
  set_dials(tab, 34, 42, 115, 700)
  throw_and_skip(tab)
  for percent in [27, 35, 44, 80] {
    tab.type("Replay", "{percent}")
    expect caption(tab).starts_with("Falling") == (percent == 80)
  }
}

test "the figures and the chart are those of the flight" {
  tab = open_field()
  set_good_throw(tab)
  throw_and_skip(tab)
  expect tab.has_text(css(".figures"), "24 m out, 6 m up, 7.7 s")

  // It leaves the hand at 1.7 m, on a chart that's 76 units and 8 m high.
  expect (tab.attribute(css(".heights polygon"), "points") else "").starts_with("0,76 0.0,59.9 ")
}

test "the close-up leans as the tilt is set, with more lift on the top arm" {
  tab = open_field()
  tab.type("Tilt", "25")
  expect (tab.attribute(css(".close-up g"), "transform") else "").starts_with("rotate(25.0)")

  // At 88 km/h and 620 rpm, the top tip meets the air at about 41 m/s and the bottom one at 9.
  expect (tab.attribute(css(".lift:last-of-type"), "d") else "").starts_with("M0 -30 h-42 ")
  expect (tab.attribute(css(".lift:first-of-type"), "d") else "").starts_with("M0 30 h-7.")
}

test "an earlier throw is shown to its end, wherever the replay was left" {
  tab = open_field()
  set_good_throw(tab)
  throw_and_skip(tab)
  tab.type("Tilt", "20")
  throw_and_skip(tab)
  expect caption(tab).starts_with("Landed") and tab.value("Replay") == "100"
  tab.type("Replay", "10")
  tab.click("Throw 1: Caught +60")
  expect caption(tab).starts_with("Caught") and tab.value("Replay") == "100"
}

test "the replay brings a throw back to the field after a dial has been moved" {
  tab = open_field()
  set_good_throw(tab)
  throw_and_skip(tab)
  tab.type("Tilt", "25")
  expect caption(tab) == "In your hand, tilted 25°"
  tab.type("Replay", "95")
  expect caption(tab).starts_with("Hovering")
}
