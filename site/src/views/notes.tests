import test_tabs { BrowserTab, css, wait }
import ../player {
  bests, choose, entries, is_in_sight, open_field, opening_readings, practice, readings, said,
  score, set_dials, set_good_throw, throw_and_skip, throws,
}
import ../rules/setup { Spot }

with test_tabs

test "the coach welcomes a newcomer until First light has a score, and then gives the outlook" {
  tab = open_field()
  expect said(tab, "h2") == "Never had one come back? Good."
  throw_and_skip(tab)
  tab.reload()
  expect said(tab, "h2") == "Never had one come back? Good."
  set_good_throw(tab)
  throw_and_skip(tab)
  tab.reload()
  expect tab.texts(css(".notes > *")) == [
    "Coach",
    "First light. Three throws.",
    "A gentle breeze from straight ahead. There's no kinder wind to learn in.",
  ]
  choose(tab, "Still noon")
  expect said(tab, "h2") == "Still noon. Three throws."
}

test "the coach has no advice before a throw, and her trial comes true when it's taken" {
  tab = open_field()
  expect tab.count(css(".advice")) == 0
  throw_and_skip(tab)
  expect tab.is_visible("Hold it more upright: 12° instead of 38°.")
  expect tab.has_text(css(".advice"), "ended 0.7 m away, near enough to catch.")
  tab.click("Set it up")
  expect readings(tab) == ["12°", "63° right", "88 km/h", "620 rpm"] and tab.is_visible("All set")
  throw_and_skip(tab)
  expect said(tab, "h2") == "Caught, 0.7 m from your spot" and score(tab) == "60 of 150"
  expect tab.count(css(".advice")) == 0
}

test "an earlier throw can be looked at again, and its setup brought back" {
  tab = open_field()
  set_good_throw(tab)
  throw_and_skip(tab)
  set_dials(tab, 20, 66, 84, 660)
  throw_and_skip(tab)
  expect said(tab, "h2") == "Down 4.0 m away, to your left"
  tab.click("Throw 1: Caught +60")
  expect said(tab, "h2") == "Caught, 1.1 m from your spot"
  expect tab.has_text(css(".comment"), "That scores the 10, 20 and 30.")
  tab.click("Go back to this throw")
  expect readings(tab)[0] == "16°" and throws(tab) == ["Caught +60", "4.0 m off", "Throw 3"]
}

test "during a flight, the coach counts only the points that are still to be won" {
  tab = open_field()
  set_dials(tab, 14, 66, 84, 660)
  throw_and_skip(tab)
  expect score(tab) == "40 of 150" and tab.is_visible("You missed the ring of the 20 by 0.5 m.")
  set_good_throw(tab)
  tab.click("Throw")
  wait(1500ms)
  expect said(tab, "h2") == "Watch the shadow."
  wait(4s)
  expect said(tab, "h2") == "That's 20 points, if you catch it."
}

test "after a miss that no trial improves, the coach says so, and has no advice to take" {
  tab = open_field()
  choose(tab, "Last light")

  // This one has advice, which mustn't linger.
  throw_and_skip(tab)
  expect tab.is_visible("Set it up") and tab.count(css(".trial")) == 1
  set_dials(tab, 0, 42, 60, 890)
  throw_and_skip(tab)
  expect said(tab, "h2") == "Down 13.4 m away, in front of you"
  expect tab.texts(css(".advice"))
    == ["I tried one change at a time, and none came closer. So I won't suggest one."]
  expect tab.texts(css(".notes button")) == ["Start afresh"] and tab.count(css(".trial")) == 0
  tab.press("c")
  expect readings(tab) == ["0°", "42° right", "60 km/h", "890 rpm"] and score(tab) == "0 of 150"
}

test "her notes say which throw they're on, and name a missed ring only while it's to be won" {
  tab = open_field()
  (byline, near_miss) = (css(".byline"), css(".near-miss"))
  set_good_throw(tab)
  throw_and_skip(tab)
  expect tab.texts(byline) == ["Coach, on throw 1"]
  expect tab.texts(css(".notes > :last-child")) == ["You missed the ring of the 50 by 5.8 m."]
  set_dials(tab, 15, 97, 114, 880)
  throw_and_skip(tab)
  expect tab.texts(byline) == ["Coach, on throw 2"] and tab.count(near_miss) == 0
  tab.click("Throw 1: Caught +60")
  expect tab.texts(byline) == ["Coach, on throw 1"] and tab.count(near_miss) == 0
  expect said(tab, ".comment").ends_with("That's how it's done. That scores the 10, 20 and 30.")
  choose(tab, "First light")
  expect tab.texts(byline) == ["Coach, on your last set"]
  expect said(tab, ".comment")
    == "Out, round, flat, and down into your hands. That's how it's done."
  expect tab.texts(near_miss) == ["You missed the ring of the 50 by 5.8 m."]
  practice(tab, 50)
  expect tab.texts(byline) == ["Coach, on the 50"]
}

test "a steep catch that passes no flags is still a catch, and scores nothing" {
  tab = open_field()
  set_dials(tab, 60, 99, 77, 650)
  throw_and_skip(tab)
  expect said(tab, "h2") == "Caught, 0.9 m from your spot"
  expect said(tab, ".comment") == "A steep way to do it, but it did come back. It passed no flags."
  expect throws(tab) == ["Caught +0", "Throw 2", "Throw 3"]
}

test "the wind isn't blamed for a throw that would fly past in still air too" {
  tab = open_field()
  choose(tab, "Rain coming")
  set_dials(tab, 11, 49, 110, 580)
  throw_and_skip(tab)
  expect said(tab, "h2") == "Down 14.0 m away, behind on your right"
  expect tab.is_visible("Throw more gently: 70 km/h instead of 110 km/h.")
  expect tab.has_text(css(".advice"), "ended 6.0 m away")
  expect said(tab, ".comment").starts_with("It came round, and flew on past you.")
}

test "the wind is blamed for a throw that would have ended upwind without it" {
  tab = open_field()
  choose(tab, "Last light")
  set_good_throw(tab)
  throw_and_skip(tab)
  expect said(tab, "h2").starts_with("Down 15.6 m away") and tab.is_visible("Set it up")
  expect said(tab, ".comment").starts_with("It came round, and then the wind carried it past you.")
  expect not tab.is_visible("Start afresh")
}

test "starting afresh spends no throw, and leads out of a dead end to a catch" {
  tab = open_field()
  choose(tab, "Last light")
  set_dials(tab, 0, 42, 60, 890)
  throw_and_skip(tab)
  notes = tab.texts(css(".notes"))
  tab.press("c")
  expect readings(tab) == ["0°", "42° right", "60 km/h", "890 rpm"]
  expect tab.texts(css(".afresh p")) == ["This goes back to the opening throw."]
  tab.click("Start afresh")
  expect readings(tab) == opening_readings and throws(tab) == ["13.4 m off", "Throw 2", "Throw 3"]
  expect tab.texts(css(".notes")) == notes and tab.has_text(css(".today"), "Last light")
  throw_and_skip(tab)
  expect said(tab, "h2").starts_with("Down 27.6 m away") and not tab.is_visible("Start afresh")
  expect tab.is_visible("Hold it more upright: 8° instead of 38°.")
  tab.click("Set it up")
  throw_and_skip(tab)
  expect said(tab, "h2") == "Caught, 0.1 m from your spot"
}

test "starting afresh takes off the coins, and a set that's over stays over" {
  tab = open_field()
  choose(tab, "Last light")
  set_dials(tab, 0, 27, 60, 900)
  tab.click("Coin on the tip of the leading arm")
  for _ in 0..3 {
    throw_and_skip(tab)
    expect tab.texts(css(".notes button")) == ["Start afresh"]
  }

  tab.click("Start afresh")
  expect readings(tab) == opening_readings and tab.texts(css(".grams")) == ["none"]
  expect throws(tab) == ["13.6 m off", "13.6 m off", "13.6 m off"] and score(tab) == "0 of 150"
  expect tab.is_visible("Next day") and tab.texts(css(".throw")) == ["Three more throws"]
}

test "starting afresh is offered with the notes on a dead end, and not with those on a catch" {
  tab = open_field()
  set_dials(tab, 12, 63, 88, 620)
  throw_and_skip(tab)
  expect said(tab, "h2").starts_with("Caught") and not tab.is_visible("Start afresh")

  choose(tab, "Last light")
  set_dials(tab, 0, 42, 60, 890)
  throw_and_skip(tab)
  set_dials(tab, 8, 63, 88, 620)
  throw_and_skip(tab)
  expect said(tab, "h2").starts_with("Caught") and not tab.is_visible("Start afresh")
  tab.click("Throw 1: 13.4 m off")
  expect tab.is_visible("Start afresh")

  // The notes carry over to a new set in the same wind, and to no other.
  choose(tab, "Last light")
  tab.click("Start afresh")
  expect readings(tab) == opening_readings
  choose(tab, "Sea breeze")
  expect not tab.is_visible("Start afresh")
}

test "on a phone, a landing brings her notes back into sight" {
  set_time_limit(120s)
  tab = open_field()
  tab.resize(390, 844)
  tab.scroll_by(css("html"), 0.0, 450.0)
  tab.click("Coin on the tip of the leading arm")
  tab.click("Throw")
  wait(1s)
  expect not is_in_sight(tab, ".notes h2", 844)
  if each(false, true) { tab.click("Skip to the landing") } else { wait(10s) }
  wait(1s)
  expect said(tab, "h2").starts_with("Down 13.4 m away")
  expect is_in_sight(tab, ".notes h2", 844) and is_in_sight(tab, ".advice", 844)
}

test "in a small window, every landing brings her notes into sight, in a set or a lesson" {
  set_time_limit(120s)
  tab = open_field()
  (width, height) = each((360, 640), (375, 553), (844, 390), (820, 700))
  tab.resize(width, height)
  choose(tab, "Sea breeze")
  for thrown_so_far in 0..4 {
    if thrown_so_far == 1 { practice(tab, 10) }
    if thrown_so_far == 3 { set_dials(tab, 38, 63, 106, 380) }
    tab.scroll_by(css("html"), 0.0, 2000.0)
    tab.press("t")

    // The throw may have scrolled up, so every other landing is made to come from below her notes.
    if thrown_so_far % 2 == 0 { tab.scroll_by(css("html"), 0.0, 2000.0) }
    tab.press("s")
    wait(1s)
    expect is_in_sight(tab, ".notes h2", height) and is_in_sight(tab, ".advice", height)
    if thrown_so_far == 3 { expect is_in_sight(tab, ".afresh button", height) }

    // Taking her advice doesn't scroll the page.
    tab.scroll_by(css("html"), 0.0, 2000.0)
    tab.press("c")
    wait(1s)
    expect not is_in_sight(tab, ".notes h2", height)
  }
}

// Whether all of the field is in the window, and clear of the Throw button.
fn is_field_in_sight(tab: BrowserTab, height: Int) -> Bool {
  stage = tab.bounding_box(css(".stage"))
  stage.y == 0.0
    and stage.height <= F64(height)
    and not stage.overlaps(tab.bounding_box(css(".throw")))
}

test "on a phone on its side, a throw brings back the field that a landing scrolled away" {
  set_time_limit(120s)
  tab = open_field()
  tab.resize(844, 390)
  tab.click("Throw")
  wait(9s)
  expect not is_field_in_sight(tab, 390)
  tab.click("Set it up")
  tab.click("Throw")
  wait(1s)
  expect is_field_in_sight(tab, 390) and tab.is_visible("In the air…")
  wait(9s)
  expect said(tab, "h2").starts_with("Caught") and is_in_sight(tab, ".notes", 390)
}

test "on a small phone that was scrolled down to the spin dial, a throw brings back the field" {
  tab = open_field()
  tab.resize(375, 553)
  tab.scroll_by(css("html"), 0.0, 500.0)
  wait(1s)
  expect is_in_sight(tab, "#dial-spin", 553) and not is_field_in_sight(tab, 553)
  tab.click("Throw")
  wait(1s)
  expect is_field_in_sight(tab, 553)
}

const leading_root = "Coin on the root of the leading arm"
const leading_tip = "Coin on the tip of the leading arm"
const trailing_tip = "Coin on the tip of the trailing arm"

fn coins(tab: BrowserTab) -> List<Text> {
  Spot.all
    .map(spot => "Coin on the {spot.label}")
    .filter(coin => tab.attribute(coin, "aria-pressed") == "true")
}

const still_on = "Your other changes are still on."
const will_undo = "To help, I have to undo your other changes."

fn speaks_of_other_changes(tab: BrowserTab) -> Bool { tab.has_text(css(".notes"), "other changes") }

test "taking her advice keeps a dial that was turned since, and spends no throw" {
  tab = open_field()
  throw_and_skip(tab)
  tab.type("Direction", "66")
  expect not speaks_of_other_changes(tab)
  tab.click("Set it up")
  expect tab.is_visible(still_on)
  expect readings(tab) == ["12°", "66° right", "88 km/h", "620 rpm"] and tab.is_visible("All set")
  expect throws(tab) == ["20.1 m off", "Throw 2", "Throw 3"] and score(tab) == "0 of 150"
  expect entries(tab) == List.filled(5, "Not won yet") and bests(tab)[0] == "Best 0"
  throw_and_skip(tab)
  expect said(tab, "h2") == "Caught, 0.5 m from your spot" and score(tab) == "30 of 150"
}

test "C keeps a coin that was taped on since" {
  tab = open_field()
  throw_and_skip(tab)
  tab.type("Tilt", "20")
  tab.click(leading_root)
  tab.press("c")
  expect tab.is_visible(still_on)
  expect readings(tab) == ["12°", "63° right", "88 km/h", "620 rpm"]
    and coins(tab) == [leading_root]
  throw_and_skip(tab)
  expect said(tab, "h2") == "Caught, 1.0 m from your spot" and score(tab) == "60 of 150"
}

test "her value replaces the player's on the dial that she names" {
  tab = open_field()
  throw_and_skip(tab)
  if each(true, false) { tab.type("Tilt", "20") }
  tab.click("Set it up")
  expect not speaks_of_other_changes(tab)
  expect readings(tab) == ["12°", "63° right", "88 km/h", "620 rpm"] and tab.is_visible("All set")
}

test "a coin that she wants off stays off" {
  tab = open_field()
  tab.type("Tilt", "12")
  tab.click(leading_tip)
  throw_and_skip(tab)
  expect said(tab, "h2").starts_with("Down 11.8 m away")
  expect tab.is_visible("Take the coin off the tip of the leading arm.")
  tab.click(leading_tip)
  tab.type("Strength", "84")
  tab.press("c")
  expect tab.is_visible("All set") and tab.is_visible(still_on)
  expect readings(tab) == ["12°", "63° right", "84 km/h", "620 rpm"] and coins(tab).is_empty()
  throw_and_skip(tab)
  expect said(tab, "h2") == "Caught, 0.7 m from your spot" and score(tab) == "60 of 150"
}

test "advice on an earlier throw keeps the dials of a later one" {
  tab = open_field()
  throw_and_skip(tab)
  tab.type("Strength", "84")
  throw_and_skip(tab)
  tab.click("Throw 1: 20.1 m off")
  expect tab.is_visible("Hold it more upright: 12° instead of 38°.")
  tab.click("Set it up")
  expect readings(tab) == ["12°", "63° right", "84 km/h", "620 rpm"]
}

const her_trial: List<Text> = ["12°", "63° right", "88 km/h", "620 rpm"]

test "in a set, she undoes changes that would end further away, and says so first" {
  tab = open_field()
  throw_and_skip(tab)

  // With her tilt, this would be down 30.8 m away.
  tab.type("Spin", "900")
  expect tab.is_visible(will_undo)
  tab.press("c")
  expect readings(tab) == her_trial and tab.is_visible("All set")
  expect not speaks_of_other_changes(tab)
  throw_and_skip(tab)
  expect said(tab, "h2") == "Caught, 0.7 m from your spot" and score(tab) == "60 of 150"
}

test "a tenth closer is enough to keep the player's changes, though it's no catch" {
  tab = open_field()
  throw_and_skip(tab)

  // The throw was down 20.1 m away. With her tilt, these would be 20.0 m and 20.7 m.
  tab.type("Strength", "65")
  tab.click("Set it up")
  expect readings(tab) == ["12°", "63° right", "65 km/h", "620 rpm"] and tab.is_visible(still_on)
  tab.type("Strength", "66")
  expect tab.is_visible(will_undo) and not tab.is_visible(still_on)
  tab.click("Set it up")
  expect readings(tab) == her_trial
}

test "advice from the last set undoes changes that would spoil it, and spends no throw" {
  tab = open_field()
  throw_and_skip(tab)
  choose(tab, "First light")
  tab.type("Strength", "68")
  expect tab.is_visible(will_undo)
  tab.press("c")
  expect readings(tab) == her_trial and throws(tab) == ["Throw 1", "Throw 2", "Throw 3"]
}

test "advice on an earlier throw measures the player's changes against it, and not the latest" {
  tab = open_field()
  throw_and_skip(tab)
  set_dials(tab, 12, 63, 88, 900)
  throw_and_skip(tab)
  tab.click("Throw 1: 20.1 m off")
  set_dials(tab, 12, 63, 66, 620)
  expect throws(tab)[1] == "30.8 m off" and tab.is_visible(will_undo)
  tab.click("Set it up")
  expect readings(tab) == her_trial
}

// The throw misses the ring by 5.9 m.
fn lesson_on_the_50() -> BrowserTab {
  tab = open_field()
  practice(tab, 50)
  tab.type("Tilt", "12")
  throw_and_skip(tab)
  expect tab.is_visible("Tape a coin to the tip of the trailing arm.")
  tab
}

test "a lesson's advice keeps the player's changes, and a coin that she wants on stays on" {
  tab = lesson_on_the_50()
  notebook = entries(tab)
  tab.type("Strength", "92")
  if each(true, false) {
    tab.click("Set it up")
  } else {
    tab.click(trailing_tip)
    tab.press("c")
  }

  expect readings(tab) == ["12°", "63° right", "92 km/h", "620 rpm"]
    and coins(tab) == [trailing_tip]
  expect tab.is_visible("All set") and tab.is_visible(still_on) and entries(tab) == notebook
  throw_and_skip(tab)
  expect said(tab, "h2").starts_with("Down 5.0 m away")
  expect said(tab, ".comment").ends_with("It passed the ring with no gap.")
}

test "a lesson's advice undoes changes that would widen the gap, and she says so first" {
  tab = lesson_on_the_50()

  // With her coin, this would miss the ring by 8.4 m.
  tab.type("Strength", "70")
  if each(false, true) { tab.click(trailing_tip) }
  expect tab.is_visible(will_undo) and not tab.is_visible(still_on)
  tab.click("Set it up")
  expect tab.is_visible("All set") and not speaks_of_other_changes(tab)
  expect readings(tab) == ["12°", "63° right", "88 km/h", "620 rpm"]
    and coins(tab) == [trailing_tip]
}

test "Start afresh, Show me, Go back and Use this throw each set every dial and coin" {
  tab = open_field()
  choose(tab, "Sea breeze")
  practice(tab, 10)
  set_dials(tab, 38, 63, 106, 380)
  throw_and_skip(tab)
  expect tab.texts(css(".notes button")) == ["Show me", "Start afresh"]
  tab.click(leading_root)
  tab.click("Start afresh")
  expect readings(tab) == opening_readings and coins(tab).is_empty()

  tab.click("Show me")
  shown = (readings(tab), coins(tab))
  for button in ["Show me", "Go back to this throw", "Use this throw for the 10"] {
    set_dials(tab, 60, 0, 61, 390)
    tab.click(leading_root)
    if button.starts_with("Use") { tab.click("Notebook") }
    tab.click(button)
    expect (readings(tab), coins(tab)) == shown
    throw_and_skip(tab)
  }
}

test "what she says of other changes fits in her notes, and doesn't move the dials" {
  set_time_limit(120s)
  is_lesson = each(true, false)
  tab = if is_lesson { lesson_on_the_50() } else { open_field() }
  if not is_lesson { throw_and_skip(tab) }
  tab.press("c")
  for (width, height) in [(360, 640), (390, 844), (820, 700), (1121, 700)] {
    tab.resize(width, height)
    tab.type("Strength", "88")
    before = top_of_controls(tab)
    for (strength, words) in [("92", still_on), (if is_lesson { "70" } else { "68" }, will_undo)] {
      tab.type("Strength", strength)
      expect tab.is_visible(words)
      (notes, line) = (tab.bounding_box(css(".notes")), tab.bounding_box(css(".other-changes")))
      expect line.y + line.height <= notes.y + notes.height
      expect (top_of_controls(tab) - before).abs() < 1.0
    }
  }
}

// This is measured down the page, however far that's scrolled.
fn top_of_controls(tab: BrowserTab) -> F64 {
  tab.bounding_box(css(".controls")).y - tab.bounding_box(css("main")).y
}
