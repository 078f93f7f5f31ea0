import test_tabs { css, wait }
import ../player {
  choose, open_field, plotted, practice, set_dials, set_good_throw, throw_and_skip,
}

with test_tabs

test "the plan plots where a throw went, and where the coach's trial did" {
  tab = open_field()
  set_dials(tab, 20, 66, 84, 660)
  throw_and_skip(tab)

  // It landed 4.0 m to the left, and 0.3 m behind.
  expect plotted(tab, ".latest").last() == "-4.0,0.3"
  promised = plotted(tab, ".trial")
  expect promised != plotted(tab, ".latest")
  tab.click("Set it up")
  throw_and_skip(tab)
  expect plotted(tab, ".latest") == promised
  expect tab.count(css(".earlier")) == 2 and tab.count(css(".trial")) == 0
  expect tab.texts(css(".ring")) == ["✓", "✓", "✓", "40", "50"]
}

test "the plan doesn't run ahead of the flight" {
  tab = open_field()
  tab.click("Throw")
  wait(2s)

  // There are fifty points to a second.
  expect 75 <= plotted(tab, ".latest").size <= 101
}

test "choosing today from a lesson plots all of the set's throw" {
  tab = open_field()
  throw_and_skip(tab)
  whole = plotted(tab, ".latest")
  practice(tab, 10)
  set_dials(tab, 16, 66, 84, 380)
  if each(true, false) { throw_and_skip(tab) } else { tab.click("Throw") }
  choose(tab, "First light")
  expect tab.is_visible("Down 20.1 m away, behind on your left") and tab.value("Replay") == "100"

  // That's 7.3 seconds, at fifty points to a second.
  expect plotted(tab, ".latest") == whole and whole.size == 366
}

test "choosing today from a lesson with a longer throw doesn't leave Replay past its end" {
  tab = open_field()
  set_dials(tab, 16, 66, 84, 380)
  throw_and_skip(tab)
  practice(tab, 10)
  set_good_throw(tab)
  throw_and_skip(tab)
  choose(tab, "First light")
  expect tab.attribute("Replay", "aria-valuetext") == "1.1 seconds"
  expect tab.attribute(css(".heights circle"), "cx") == tab.attribute(css(".ground"), "x2")
}

test "a ring and the aim are plotted where they are on the field" {
  tab = open_field()
  tab.type("Direction", "0")

  // The 10 is 12 m to the right and 13 m ahead.
  ring = css(".ring:first-of-type circle")
  expect tab.attribute(ring, "cx") == "12" and tab.attribute(ring, "cy") == "-13"
  expect tab.attribute(css(".aim"), "x2") == "0" and tab.attribute(css(".aim"), "y2") == "-9"
}
