// What the coach says, the way out of a dead end, and keeping her notes in sight. advice.tests has
// the tests of taking her advice.
import test_tabs { css, wait }
import ../player {
  choose, is_in_sight, open_field, opening_readings, practice, readings, said, score, set_dials,
  set_good_throw, throw_and_skip, throws,
}

with test_tabs

test "the coach welcomes a newcomer until First light has a score, and then gives the outlook" {
  tab = open_field()
  expect said(tab, "h2") == "Never had one come back? Good."
  throw_and_skip(tab)
  tab.reload()
  expect said(tab, "h2") == "Never had one come back? Good."
  set_good_throw(tab)
  throw_and_skip(tab)
  tab.reload()
  expect tab.texts(css(".notes > *")) == [
    "Coach",
    "First light. Three throws.",
    "A gentle breeze from straight ahead. There's no kinder wind to learn in.",
  ]
  choose(tab, "Still noon")
  expect said(tab, "h2") == "Still noon. Three throws."
}

test "an earlier throw can be looked at again, and its setup brought back" {
  tab = open_field()
  set_good_throw(tab)
  throw_and_skip(tab)
  set_dials(tab, 20, 66, 84, 660)
  throw_and_skip(tab)
  expect said(tab, "h2") == "Down 4.0 m away, to your left"
  tab.click("Throw 1: Caught +60")
  expect said(tab, "h2") == "Caught, 1.1 m from your spot"
  expect tab.has_text(css(".comment"), "That scores the 10, 20 and 30.")
  tab.click("Go back to this throw")
  expect readings(tab)[0] == "16°" and throws(tab) == ["Caught +60", "4.0 m off", "Throw 3"]
}

test "during a flight, the coach counts only the points that are still to be won" {
  tab = open_field()
  set_dials(tab, 14, 66, 84, 660)
  throw_and_skip(tab)
  expect score(tab) == "40 of 150" and tab.is_visible("You missed the ring of the 20 by 0.5 m.")
  set_good_throw(tab)
  tab.click("Throw")
  wait(1500ms)
  expect said(tab, "h2") == "Watch the shadow."
  wait(4s)
  expect said(tab, "h2") == "That's 20 points, if you catch it."
}

test "after a miss that no trial improves, the coach says so, and has no advice to take" {
  tab = open_field()
  choose(tab, "Last light")

  // This one has advice, which mustn't linger.
  throw_and_skip(tab)
  expect tab.is_visible("Set it up") and tab.count(css(".trial")) == 1
  set_dials(tab, 0, 42, 60, 890)
  throw_and_skip(tab)
  expect said(tab, "h2") == "Down 13.4 m away, in front of you"
  expect tab.texts(css(".advice"))
    == ["I tried one change at a time, and none came closer. So I won't suggest one."]
  expect tab.texts(css(".notes button")) == ["Start afresh"] and tab.count(css(".trial")) == 0
  tab.press("c")
  expect readings(tab) == ["0°", "42° right", "60 km/h", "890 rpm"] and score(tab) == "0 of 150"
}

test "her notes say which throw they're on, and name a missed ring only while it's to be won" {
  tab = open_field()
  (byline, near_miss) = (css(".byline"), css(".near-miss"))
  set_good_throw(tab)
  throw_and_skip(tab)
  expect tab.texts(byline) == ["Coach, on throw 1"]
  expect tab.texts(css(".notes > :last-child")) == ["You missed the ring of the 50 by 5.8 m."]
  set_dials(tab, 15, 97, 114, 880)
  throw_and_skip(tab)
  expect tab.texts(byline) == ["Coach, on throw 2"] and tab.count(near_miss) == 0
  tab.click("Throw 1: Caught +60")
  expect tab.texts(byline) == ["Coach, on throw 1"] and tab.count(near_miss) == 0
  expect said(tab, ".comment").ends_with("That's how it's done. That scores the 10, 20 and 30.")
  choose(tab, "First light")
  expect tab.texts(byline) == ["Coach, on your last set"]
  expect said(tab, ".comment")
    == "Out, round, flat, and down into your hands. That's how it's done."
  expect tab.texts(near_miss) == ["You missed the ring of the 50 by 5.8 m."]
  practice(tab, 50)
  expect tab.texts(byline) == ["Coach, on the 50"]
}

test "a steep catch that passes no flags is still a catch, and scores nothing" {
  tab = open_field()
  set_dials(tab, 60, 99, 77, 650)
  throw_and_skip(tab)
  expect said(tab, "h2") == "Caught, 0.9 m from your spot"
  expect said(tab, ".comment") == "A steep way to do it, but it did come back. It passed no flags."
  expect throws(tab) == ["Caught +0", "Throw 2", "Throw 3"]
}

test "the wind isn't blamed for a throw that would fly past in still air too" {
  tab = open_field()
  choose(tab, "Rain coming")
  set_dials(tab, 11, 49, 110, 580)
  throw_and_skip(tab)
  expect said(tab, "h2") == "Down 14.0 m away, behind on your right"
  expect tab.is_visible("Throw more gently: 70 km/h instead of 110 km/h.")
  expect tab.has_text(css(".advice"), "ended 6.0 m away")
  expect said(tab, ".comment").starts_with("It came round, and flew on past you.")
}

test "the wind is blamed for a throw that would have ended upwind without it" {
  tab = open_field()
  choose(tab, "Last light")
  set_good_throw(tab)
  throw_and_skip(tab)
  expect said(tab, "h2").starts_with("Down 15.6 m away") and tab.is_visible("Set it up")
  expect said(tab, ".comment").starts_with("It came round, and then the wind carried it past you.")
  expect not tab.is_visible("Start afresh")
}

test "starting afresh spends no throw, and leads out of a dead end to a catch" {
  tab = open_field()
  choose(tab, "Last light")
  set_dials(tab, 0, 42, 60, 890)
  throw_and_skip(tab)
  notes = tab.texts(css(".notes"))
  tab.press("c")
  expect readings(tab) == ["0°", "42° right", "60 km/h", "890 rpm"]
  expect tab.texts(css(".afresh p")) == ["This goes back to the opening throw."]
  tab.click("Start afresh")
  expect readings(tab) == opening_readings and throws(tab) == ["13.4 m off", "Throw 2", "Throw 3"]
  expect tab.texts(css(".notes")) == notes and tab.has_text(css(".today"), "Last light")
  throw_and_skip(tab)
  expect said(tab, "h2").starts_with("Down 27.6 m away") and not tab.is_visible("Start afresh")
  expect tab.is_visible("Hold it more upright: 8° instead of 38°.")
  tab.click("Set it up")
  throw_and_skip(tab)
  expect said(tab, "h2") == "Caught, 0.1 m from your spot"
}

test "starting afresh takes off the coins, and a set that's over stays over" {
  tab = open_field()
  choose(tab, "Last light")
  set_dials(tab, 0, 27, 60, 900)
  tab.click("Coin on the tip of the leading arm")
  for _ in 0..3 {
    throw_and_skip(tab)
    expect tab.texts(css(".notes button")) == ["Start afresh"]
  }

  tab.click("Start afresh")
  expect readings(tab) == opening_readings and tab.texts(css(".grams")) == ["none"]
  expect throws(tab) == ["13.6 m off", "13.6 m off", "13.6 m off"] and score(tab) == "0 of 150"
  expect tab.is_visible("Next day") and tab.texts(css(".throw")) == ["Three more throws"]
}

test "starting afresh is offered with the notes on a dead end, and not with those on a catch" {
  tab = open_field()
  set_dials(tab, 12, 63, 88, 620)
  throw_and_skip(tab)
  expect said(tab, "h2").starts_with("Caught") and not tab.is_visible("Start afresh")

  choose(tab, "Last light")
  set_dials(tab, 0, 42, 60, 890)
  throw_and_skip(tab)
  set_dials(tab, 8, 63, 88, 620)
  throw_and_skip(tab)
  expect said(tab, "h2").starts_with("Caught") and not tab.is_visible("Start afresh")
  tab.click("Throw 1: 13.4 m off")
  expect tab.is_visible("Start afresh")

  // The notes carry over to a new set in the same wind, and to no other.
  choose(tab, "Last light")
  tab.click("Start afresh")
  expect readings(tab) == opening_readings
  choose(tab, "Sea breeze")
  expect not tab.is_visible("Start afresh")
}

test "on a phone, a landing brings her notes back into sight" {
  set_time_limit(120s)
  tab = open_field()
  tab.resize(390, 844)
  tab.scroll_by(css("html"), 0.0, 450.0)
  tab.click("Coin on the tip of the leading arm")
  tab.click("Throw")
  wait(1s)
  expect not is_in_sight(tab, ".notes h2", 844)
  if each(false, true) { tab.click("Skip to the landing") } else { wait(10s) }
  wait(1s)
  expect said(tab, "h2").starts_with("Down 13.4 m away")
  expect is_in_sight(tab, ".notes h2", 844) and is_in_sight(tab, ".advice", 844)
}

test "in a small window, every landing brings her notes into sight, in a set or a lesson" {
  set_time_limit(120s)
  tab = open_field()
  (width, height) = each((360, 640), (375, 553), (844, 390), (820, 700))
  tab.resize(width, height)
  choose(tab, "Sea breeze")
  for thrown_so_far in 0..4 {
    if thrown_so_far == 1 { practice(tab, 10) }
    if thrown_so_far == 3 { set_dials(tab, 38, 63, 106, 380) }
    tab.scroll_by(css("html"), 0.0, 2000.0)
    tab.press("t")

    // The throw may have scrolled up, so every other landing is made to come from below her notes.
    if thrown_so_far % 2 == 0 { tab.scroll_by(css("html"), 0.0, 2000.0) }
    tab.press("s")
    wait(1s)
    expect is_in_sight(tab, ".notes h2", height) and is_in_sight(tab, ".advice", height)
    if thrown_so_far == 3 { expect is_in_sight(tab, ".afresh button", height) }

    // Taking her advice doesn't scroll the page.
    tab.scroll_by(css("html"), 0.0, 2000.0)
    tab.press("c")
    wait(1s)
    expect not is_in_sight(tab, ".notes h2", height)
  }
}
