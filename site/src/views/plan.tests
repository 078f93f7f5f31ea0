import test_tabs { BrowserTab, css, wait }
import ../player { open_field, set_dials, throw_and_skip }

with test_tabs

fn plotted(tab: BrowserTab, line: Str) -> List<Text> {
  (tab.attribute(css(line), "points") else "").split(' ').list().map(point => "{point}")
}

test "the plan plots where a throw went, and where the coach's trial did" {
  tab = open_field()
  set_dials(tab, 20, 66, 84, 660)
  throw_and_skip(tab)

  // It landed 4.0 m to the left, and 0.3 m behind.
  expect plotted(tab, ".latest").last() == "-4.0,0.3"
  promised = plotted(tab, ".trial")
  expect promised != plotted(tab, ".latest")
  tab.click("Set it up")
  throw_and_skip(tab)
  expect plotted(tab, ".latest") == promised
  expect tab.count(css(".earlier")) == 2 and tab.count(css(".trial")) == 0
  expect tab.texts(css(".ring")) == ["✓", "✓", "✓", "40", "50"]
}

test "the plan doesn't run ahead of the flight" {
  tab = open_field()
  tab.click("Throw")
  wait(2s)

  // There are fifty points to a second.
  expect 75 <= plotted(tab, ".latest").size <= 101
}

test "a ring and the aim are plotted where they are on the field" {
  tab = open_field()
  tab.type("Direction", "0")

  // The 10 is 12 m to the right and 13 m ahead.
  ring = css(".ring:first-of-type circle")
  expect tab.attribute(ring, "cx") == "12" and tab.attribute(ring, "cy") == "-13"
  expect tab.attribute(css(".aim"), "x2") == "0" and tab.attribute(css(".aim"), "y2") == "-9"
}
