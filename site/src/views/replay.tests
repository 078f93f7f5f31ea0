import random
import test_tabs { BrowserTab, css }
import ../player { open_field, score, set_dials, set_good_throw, throw_and_skip, throws }
import ../rules/days { Day }
import ../rules/setup { any_setup }

with test_tabs

fn caption(tab: BrowserTab) -> Text { tab.texts(css(".close-up strong")).join("") }

test "the replay shows the wing turn, flatten and hover, and scores nothing again" {
  tab = open_field()
  set_good_throw(tab)
  expect caption(tab) == "In your hand, tilted 16°"
  throw_and_skip(tab)
  for (percent, title) in [(0, "Turning"), (30, "Flattening"), (95, "Hovering"), (100, "Caught")] {
    tab.type("Replay", "{percent}")
    expect caption(tab).starts_with(title)
  }

  expect score(tab) == "60 of 150" and throws(tab) == ["Caught +60", "Throw 2", "Throw 3"]
}

test "a wing that's standing up isn't said to be flattening" {
  tab = open_field()
  throw_and_skip(tab)
  for (percent, tilt) in [(66, 59), (70, 48), (75, 40)] {
    tab.type("Replay", "{percent}")
    expect caption(tab).ends_with("tilted {tilt}°") and not caption(tab).starts_with("Flattening")
  }
}

test "the opening throw glides, climbs and flies level as it stands up again" {
  tab = open_field()
  throw_and_skip(tab)
  for (percent, words) in [
    (60, "Gliding, tilted 82°"),
    (70, "Climbing, tilted 48°"),
    (80, "Flying level, tilted 36°"),
  ] {
    tab.type("Replay", "{percent}")
    expect caption(tab) == words
  }
}

test "a boomerang that's climbing isn't said to be falling" {
  tab = open_field()
  set_dials(tab, 34, 42, 115, 700)
  throw_and_skip(tab)
  for percent in [27, 35, 44, 80] {
    tab.type("Replay", "{percent}")
    expect caption(tab).starts_with("Falling") == (percent == 80)
  }
}

// Whether a caption and its explanation are true of a moment. It goes by what's drawn, which is
// where the boomerang is and how it leans, just before and just after.
fn is_true(act: Act, flight: Flight, seconds: F64) -> Bool {
  (now, soon) = (flight.pose_at(seconds), flight.pose_at(seconds + 1e-6))
  velocity = (soon.position - now.position) / 1e-6
  came = (now.position - flight.pose_at(seconds - 0.02).position).xy()
  going = (flight.pose_at(seconds + 0.02).position - now.position).xy()
  is_held_up = now.tilt() > 60.0 and velocity.z.abs() < 3.0
  is_over = seconds >= flight.seconds()
  match act {
    :ready => false
    :turning => not is_over and came.cross(going) >= 0.0
    :flattening => soon.tilt() > now.tilt()
    :gliding => not is_over and is_held_up
    :hovering => not is_over and is_held_up and velocity.length() < 5.5
    :climbing => velocity.z > 0.0
    :level => not is_over and velocity.z.abs() < 1.0
    :falling => velocity.z < 0.0
    :caught => is_over and flight.is_caught()
    :grounded => is_over and now.position.z <= 0.0
  }
}

test "at any moment of any throw, the caption is true" {
  set_time_limit(120s)
  day = each(Day.all)
  var rng = random.new(u64(Int(day))), shown = Set<Act>(), untrue = Set<Text>()
  for _ in 0..100 {
    flown = flight.fly(any_setup(edit rng), day.wind)

    // Replay stops at each hundredth, and a frame can come at any time.
    shares = List.filled_by(101, i => F64(i) / 100.0) + List.filled_by(100, _ => rng.float())
    for share in shares {
      seconds = flown.seconds() * share
      act = act_at(flown, seconds)
      shown.add(act)
      if not is_true(act, flown, seconds) { untrue.add(act.title) }
    }
  }

  expect untrue == Set<Text>()
  expect Act.all.all(act => act == :ready or act == :caught or shown.has(act))
}

test "the figures and the chart are those of the flight" {
  tab = open_field()
  set_good_throw(tab)
  throw_and_skip(tab)
  expect tab.has_text(css(".figures"), "24 m out, 6 m up, 7.7 s")

  // It leaves the hand at 1.7 m, on a chart that's 76 units and 8 m high.
  expect (tab.attribute(css(".heights polygon"), "points") else "").starts_with("0,76 0.0,59.9 ")
}

test "the close-up leans as the tilt is set, with more lift on the top arm" {
  tab = open_field()
  tab.type("Tilt", "25")
  expect (tab.attribute(css(".close-up g"), "transform") else "").starts_with("rotate(25.0)")

  // At 88 km/h and 620 rpm, the top tip meets the air at about 41 m/s and the bottom one at 9.
  expect (tab.attribute(css(".lift:last-of-type"), "d") else "").starts_with("M0 -30 h-42 ")
  expect (tab.attribute(css(".lift:first-of-type"), "d") else "").starts_with("M0 30 h-7.")
}

test "an earlier throw is shown to its end, wherever the replay was left" {
  tab = open_field()
  set_good_throw(tab)
  throw_and_skip(tab)
  tab.type("Tilt", "20")
  throw_and_skip(tab)
  expect caption(tab).starts_with("Landed") and tab.value("Replay") == "100"
  tab.type("Replay", "10")
  tab.click("Throw 1: Caught +60")
  expect caption(tab).starts_with("Caught") and tab.value("Replay") == "100"
}

test "the replay brings a throw back to the field after a dial has been moved" {
  tab = open_field()
  set_good_throw(tab)
  throw_and_skip(tab)
  tab.type("Tilt", "25")
  expect caption(tab) == "In your hand, tilted 25°"
  tab.type("Replay", "95")
  expect caption(tab).starts_with("Hovering")
}
