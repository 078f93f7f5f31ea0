import test_tabs { BrowserTab, css, wait }
import ../player {
  bests, choose, entries, open_field, opening_readings, practice, readings, said, score, set_dials,
  set_dials_to, set_good_throw, throw_and_skip, throw_three, throws,
}
import ../rules/days { Day }
import ../rules/show_me { winner }

with test_tabs

fn won(tab: BrowserTab) -> List<Bool> { entries(tab).map(entry => entry != "Not won yet") }

test "a lesson leads to the 50, and the set is then as it was left" {
  tab = open_field()
  throw_and_skip(tab)
  practice(tab, 50)
  expect tab.texts(css(".lesson p")) == ["Practicing the 50"] and tab.count(css(".advice")) == 0
  throw_and_skip(tab)
  expect said(tab, "h2").starts_with("Down 20.1 m away")
  expect said(tab, ".comment").ends_with("It missed the ring by a gap of 13.6 m.")
  expect said(tab, ".advice p")
    == "Hold it more upright: 2° instead of 38°. My trial missed the ring by a gap of 1.8 m, and ended 8.3 m away."
  tab.click("Set it up")
  throw_and_skip(tab)
  expect said(tab, ".advice p")
    == "Throw harder: 108 km/h instead of 88 km/h. My trial passed the ring with no gap, and ended 4.0 m away."
  tab.press("c")
  throw_and_skip(tab)
  expect said(tab, ".comment").ends_with("It passed the ring with no gap.")
  expect said(tab, ".advice p")
    == "Tape a coin to the root of the trailing arm. My trial passed the ring with no gap, and was caught 3.0 m away."
  tab.press("c")
  throw_and_skip(tab)
  expect said(tab, "h2") == "Caught, 3.0 m from your spot" and tab.count(css(".advice")) == 0
  expect said(tab, ".comment").ends_with("It passed the ring with no gap. That wins the 50!")

  tab.click("Back to the set")
  expect throws(tab) == ["20.1 m off", "Throw 2", "Throw 3"] and score(tab) == "0 of 150"
  expect tab.is_visible("Hold it more upright: 12° instead of 38°.")
  expect readings(tab) == ["2°", "63° right", "108 km/h", "620 rpm"]
  expect tab.attribute("Coin on the root of the trailing arm", "aria-pressed") == "true"
  expect tab.value("Replay") == "100" and bests(tab)[0] == "Best 0"
}

test "a lesson's catch that misses the ring gets advice, and is no best score" {
  tab = open_field()
  practice(tab, 50)
  set_dials(tab, 12, 63, 88, 620)
  throw_and_skip(tab)
  expect said(tab, "h2").starts_with("Caught")
  expect said(tab, ".comment").ends_with("It missed the ring by a gap of 5.9 m.")
  expect said(tab, ".advice p")
    == "Tape a coin to the tip of the trailing arm. My trial passed the ring with no gap, and ended 5.3 m away."
  expect tab.texts(css(".notes button")) == ["Set it up"]
  expect bests(tab)[0] == "Best 0" and tab.stored(:local, "records") is none
  expect won(tab) == [true, true, true, false, false]
}

test "the same throw gets one piece of advice in a lesson, and another in a set" {
  tab = open_field()
  choose(tab, "Rain coming")
  practice(tab, 10)
  throw_and_skip(tab)
  expect said(tab, "h2").starts_with("Down 24.7 m away")
  expect said(tab, ".advice p")
    == "Throw more gently: 60 km/h instead of 88 km/h. My trial passed the ring with no gap, and ended 15.0 m away."
  tab.click("Back to the set")
  throw_and_skip(tab)
  expect tab.is_visible("Hold it more upright: 8° instead of 38°.")
}

fn speaks_of_scoring(tab: BrowserTab) -> Bool {
  ["scor", "points", "of 150", "+", "hree", "✓"].any(word => tab.screen().contains(word))
}

test "a lesson shows nothing of a set that's over, and never speaks of scoring" {
  tab = open_field()
  set_good_throw(tab)
  throw_three(tab)
  left = tab.screen()
  expect speaks_of_scoring(tab) and tab.count(css(".earlier")) == 3
  practice(tab, 20)
  expect tab.count(css(".scoreboard, .summary, .earlier, .latest")) == 0
  expect tab.texts(css(".ring")) == ["10", "20", "30", "40", "50"]
  expect tab.texts(css(".chosen")) == ["20"] and not speaks_of_scoring(tab)
  tab.click("Throw")
  wait(1s)
  expect said(tab, "h2") == "Watch the shadow." and not speaks_of_scoring(tab)
  wait(5s)
  expect said(tab, "h2") == "That's through the ring." and not speaks_of_scoring(tab)
  wait(3s)
  expect tab.has_text(css(".comment"), "That wins the 20!") and not speaks_of_scoring(tab)
  tab.click("Back to the set")
  expect tab.screen() == left and tab.count(css(".chosen")) == 0
}

test "another flag begins a new lesson, but not while a throw is in the air" {
  tab = open_field()
  practice(tab, 50)
  tab.click("Throw")
  tab.fire_event("Practice", "click")
  expect tab.is_disabled("Practice") and not tab.is_visible("Practice a flag")
  tab.press("s")
  expect tab.count(css(".advice")) == 1
  practice(tab, 40)
  expect tab.texts(css(".lesson p")) == ["Practicing the 40"]
  expect tab.count(css(".advice, .comment, .latest, .trial")) == 0
}

test "going back to the set, or choosing a day, abandons a lesson's throw" {
  tab = open_field()
  throw_and_skip(tab)
  practice(tab, 10)
  set_dials(tab, 12, 63, 88, 620)
  tab.click("Throw")
  wait(1s)
  is_new_set = each(false, true)
  if is_new_set { choose(tab, "First light") } else { tab.click("Back to the set") }
  wait(10s)
  expect throws(tab) == [if is_new_set { "Throw 1" } else { "20.1 m off" }, "Throw 2", "Throw 3"]
  expect said(tab, "h2").starts_with("Down 20.1 m away") and score(tab) == "0 of 150"
  expect not won(tab).has(true)
}

test "at a dead end, Show me sets up a throw that wins, and C doesn't press it" {
  tab = open_field()
  choose(tab, "Sea breeze")
  practice(tab, 10)
  set_dials(tab, 38, 63, 106, 380)
  throw_and_skip(tab)
  expect said(tab, "h2").starts_with("Down 14.4 m away")
  expect said(tab, ".comment").ends_with("It passed the ring with no gap.")
  expect said(tab, ".advice p").starts_with("No single change helped, so I have no advice.")
  expect tab.texts(css(".notes button")) == ["Show me", "Start afresh"]
  tab.press("c")
  expect readings(tab) == ["38°", "63° right", "106 km/h", "380 rpm"]
  tab.click("Start afresh")
  expect readings(tab) == opening_readings
  tab.click("Coin on the tip of the leading arm")
  tab.click("Show me")
  expect tab.texts(css(".grams")) == ["none"] and tab.has_text(css(".advice"), "You're all set")
  expect not won(tab).has(true)
  throw_and_skip(tab)
  expect won(tab)[0]
  expect said(tab, ".comment").ends_with("That wins the 10!")
  expect tab.count(css(".notes button")) == 0
}

test "a catch that she can't bring to the ring gets Show me, but no fresh start" {
  tab = open_field()
  choose(tab, "Rain coming")
  practice(tab, 40)
  set_dials(tab, 17, 22, 105, 450)
  throw_and_skip(tab)
  expect said(tab, "h2").starts_with("Caught") and tab.texts(css(".notes button")) == ["Show me"]
  tab.click("Show me")
  throw_and_skip(tab)
  expect said(tab, ".comment").ends_with("That wins the 40!")
}

test "each of Show me's throws wins when it's the page that flies it" {
  set_time_limit(120s)
  day = each(Day.all)
  tab = open_field()
  choose(tab, day.title)
  for flag in Flag.all {
    shown = winner(day, flag)
    practice(tab, flag.points)
    set_dials_to(tab, shown)
    for spot in shown.taped_spots() { tab.click("Coin on the {spot.label}") }
    throw_and_skip(tab)
    expect said(tab, ".comment").ends_with("That wins the {flag.points}!")
    for spot in shown.taped_spots() { tab.click("Coin on the {spot.label}") }
  }
}
