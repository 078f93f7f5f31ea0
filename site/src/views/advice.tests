// Taking the coach's advice on the page, and what that does to the player's own changes.
import test_tabs { BrowserTab, css }
import ../player {
  bests, choose, entries, open_field, opening_readings, practice, readings, said, score, set_dials,
  throw_and_skip, throws,
}
import ../rules/setup { Spot }

with test_tabs

const leading_root = "Coin on the root of the leading arm"
const leading_tip = "Coin on the tip of the leading arm"
const trailing_tip = "Coin on the tip of the trailing arm"

fn coins(tab: BrowserTab) -> List<Text> {
  Spot.all
    .map(spot => "Coin on the {spot.label}")
    .filter(coin => tab.attribute(coin, "aria-pressed") == "true")
}

const still_on = "Your other changes are still on."
const will_undo = "To help, I have to undo your other changes."

fn speaks_of_other_changes(tab: BrowserTab) -> Bool { tab.has_text(css(".notes"), "other changes") }

test "the coach has no advice before a throw, and her trial comes true when it's taken" {
  tab = open_field()
  expect tab.count(css(".advice")) == 0
  throw_and_skip(tab)
  expect tab.is_visible("Hold it more upright: 12° instead of 38°.")
  expect tab.has_text(css(".advice"), "ended 0.7 m away, near enough to catch.")
  tab.click("Set it up")
  expect readings(tab) == ["12°", "63° right", "88 km/h", "620 rpm"] and tab.is_visible("All set")
  throw_and_skip(tab)
  expect said(tab, "h2") == "Caught, 0.7 m from your spot" and score(tab) == "60 of 150"
  expect tab.count(css(".advice")) == 0
}

test "taking her advice keeps a dial that was turned since, and spends no throw" {
  tab = open_field()
  throw_and_skip(tab)
  tab.type("Direction", "66")
  expect not speaks_of_other_changes(tab)
  tab.click("Set it up")
  expect tab.is_visible(still_on)
  expect readings(tab) == ["12°", "66° right", "88 km/h", "620 rpm"] and tab.is_visible("All set")
  expect throws(tab) == ["20.1 m off", "Throw 2", "Throw 3"] and score(tab) == "0 of 150"
  expect entries(tab) == List.filled(5, "Not won yet") and bests(tab)[0] == "Best 0"
  throw_and_skip(tab)
  expect said(tab, "h2") == "Caught, 0.5 m from your spot" and score(tab) == "30 of 150"
}

test "C keeps a coin that was taped on since" {
  tab = open_field()
  throw_and_skip(tab)
  tab.type("Tilt", "20")
  tab.click(leading_root)
  tab.press("c")
  expect tab.is_visible(still_on)
  expect readings(tab) == ["12°", "63° right", "88 km/h", "620 rpm"]
    and coins(tab) == [leading_root]
  throw_and_skip(tab)
  expect said(tab, "h2") == "Caught, 1.0 m from your spot" and score(tab) == "60 of 150"
}

test "her value replaces the player's on the dial that she names" {
  tab = open_field()
  throw_and_skip(tab)
  if each(true, false) { tab.type("Tilt", "20") }
  tab.click("Set it up")
  expect not speaks_of_other_changes(tab)
  expect readings(tab) == ["12°", "63° right", "88 km/h", "620 rpm"] and tab.is_visible("All set")
}

test "a coin that she wants off stays off" {
  tab = open_field()
  tab.type("Tilt", "12")
  tab.click(leading_tip)
  throw_and_skip(tab)
  expect said(tab, "h2").starts_with("Down 11.8 m away")
  expect tab.is_visible("Take the coin off the tip of the leading arm.")
  tab.click(leading_tip)
  tab.type("Strength", "84")
  tab.press("c")
  expect tab.is_visible("All set") and tab.is_visible(still_on)
  expect readings(tab) == ["12°", "63° right", "84 km/h", "620 rpm"] and coins(tab).is_empty()
  throw_and_skip(tab)
  expect said(tab, "h2") == "Caught, 0.7 m from your spot" and score(tab) == "60 of 150"
}

test "advice on an earlier throw keeps the dials of a later one" {
  tab = open_field()
  throw_and_skip(tab)
  tab.type("Strength", "84")
  throw_and_skip(tab)
  tab.click("Throw 1: 20.1 m off")
  expect tab.is_visible("Hold it more upright: 12° instead of 38°.")
  tab.click("Set it up")
  expect readings(tab) == ["12°", "63° right", "84 km/h", "620 rpm"]
}

const her_trial: List<Text> = ["12°", "63° right", "88 km/h", "620 rpm"]

test "in a set, she undoes changes that would end further away, and says so first" {
  tab = open_field()
  throw_and_skip(tab)

  // With her tilt, this would be down 30.8 m away.
  tab.type("Spin", "900")
  expect tab.is_visible(will_undo)
  tab.press("c")
  expect readings(tab) == her_trial and tab.is_visible("All set")
  expect not speaks_of_other_changes(tab)
  throw_and_skip(tab)
  expect said(tab, "h2") == "Caught, 0.7 m from your spot" and score(tab) == "60 of 150"
}

test "a tenth closer is enough to keep the player's changes, though it's no catch" {
  tab = open_field()
  throw_and_skip(tab)

  // The throw was down 20.1 m away. With her tilt, these would be 20.0 m and 20.7 m.
  tab.type("Strength", "65")
  tab.click("Set it up")
  expect readings(tab) == ["12°", "63° right", "65 km/h", "620 rpm"] and tab.is_visible(still_on)
  tab.type("Strength", "66")
  expect tab.is_visible(will_undo) and not tab.is_visible(still_on)
  tab.click("Set it up")
  expect readings(tab) == her_trial
}

test "advice from the last set undoes changes that would spoil it, and spends no throw" {
  tab = open_field()
  throw_and_skip(tab)
  choose(tab, "First light")
  tab.type("Strength", "68")
  expect tab.is_visible(will_undo)
  tab.press("c")
  expect readings(tab) == her_trial and throws(tab) == ["Throw 1", "Throw 2", "Throw 3"]
}

test "advice on an earlier throw measures the player's changes against it, and not the latest" {
  tab = open_field()
  throw_and_skip(tab)
  set_dials(tab, 12, 63, 88, 900)
  throw_and_skip(tab)
  tab.click("Throw 1: 20.1 m off")
  set_dials(tab, 12, 63, 66, 620)
  expect throws(tab)[1] == "30.8 m off" and tab.is_visible(will_undo)
  tab.click("Set it up")
  expect readings(tab) == her_trial
}

// The throw misses the ring by 5.9 m.
fn lesson_on_the_50() -> BrowserTab {
  tab = open_field()
  practice(tab, 50)
  tab.type("Tilt", "12")
  throw_and_skip(tab)
  expect tab.is_visible("Tape a coin to the tip of the trailing arm.")
  tab
}

test "a lesson's advice keeps the player's changes, and a coin that she wants on stays on" {
  tab = lesson_on_the_50()
  notebook = entries(tab)
  tab.type("Strength", "92")
  if each(true, false) {
    tab.click("Set it up")
  } else {
    tab.click(trailing_tip)
    tab.press("c")
  }

  expect readings(tab) == ["12°", "63° right", "92 km/h", "620 rpm"]
    and coins(tab) == [trailing_tip]
  expect tab.is_visible("All set") and tab.is_visible(still_on) and entries(tab) == notebook
  throw_and_skip(tab)
  expect said(tab, "h2").starts_with("Down 5.0 m away")
  expect said(tab, ".comment").ends_with("It passed the ring with no gap.")
}

test "a lesson's advice undoes changes that would widen the gap, and she says so first" {
  tab = lesson_on_the_50()

  // With her coin, this would miss the ring by 8.4 m.
  tab.type("Strength", "70")
  if each(false, true) { tab.click(trailing_tip) }
  expect tab.is_visible(will_undo) and not tab.is_visible(still_on)
  tab.click("Set it up")
  expect tab.is_visible("All set") and not speaks_of_other_changes(tab)
  expect readings(tab) == ["12°", "63° right", "88 km/h", "620 rpm"]
    and coins(tab) == [trailing_tip]
}

test "Start afresh, Show me, Go back and Use this throw each set every dial and coin" {
  tab = open_field()
  choose(tab, "Sea breeze")
  practice(tab, 10)
  set_dials(tab, 38, 63, 106, 380)
  throw_and_skip(tab)
  expect tab.texts(css(".notes button")) == ["Show me", "Start afresh"]
  tab.click(leading_root)
  tab.click("Start afresh")
  expect readings(tab) == opening_readings and coins(tab).is_empty()

  tab.click("Show me")
  shown = (readings(tab), coins(tab))
  for button in ["Show me", "Go back to this throw", "Use this throw for the 10"] {
    set_dials(tab, 60, 0, 61, 390)
    tab.click(leading_root)
    if button.starts_with("Use") { tab.click("Notebook") }
    tab.click(button)
    expect (readings(tab), coins(tab)) == shown
    throw_and_skip(tab)
  }
}

test "what she says of other changes fits in her notes, and doesn't move the dials" {
  set_time_limit(120s)
  is_lesson = each(true, false)
  tab = if is_lesson { lesson_on_the_50() } else { open_field() }
  if not is_lesson { throw_and_skip(tab) }
  tab.press("c")
  for (width, height) in [(360, 640), (390, 844), (820, 700), (1121, 700)] {
    tab.resize(width, height)
    tab.type("Strength", "88")
    before = top_of_controls(tab)
    for (strength, words) in [("92", still_on), (if is_lesson { "70" } else { "68" }, will_undo)] {
      tab.type("Strength", strength)
      expect tab.is_visible(words)
      (notes, line) = (tab.bounding_box(css(".notes")), tab.bounding_box(css(".other-changes")))
      expect line.y + line.height <= notes.y + notes.height
      expect (top_of_controls(tab) - before).abs() < 1.0
    }
  }
}

// This is measured down the page, however far that's scrolled.
fn top_of_controls(tab: BrowserTab) -> F64 {
  tab.bounding_box(css(".controls")).y - tab.bounding_box(css("main")).y
}
