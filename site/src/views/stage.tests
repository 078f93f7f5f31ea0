import test_tabs { BrowserTab, TestColor, css, wait }
import ../player { open_field, score, set_dials, throw_and_skip, throws }

with test_tabs

// With reduced motion the scenery stands still, and the camera settles at once.
fn open_window(width: Int, height: Int) -> BrowserTab {
  tab = open_field()
  tab.set_reduced_motion(true)
  tab.resize(width, height)
  tab
}

// A row of the canvas, with a share of the flight replayed.
fn row_at(tab: BrowserTab, y: F64, percent: Int) -> List<TestColor> {
  tab.type("Replay", "{percent}")
  wait(1s)
  columns = tab.bounding_box(css("canvas")).width.to_int() else panic("no width")
  List.filled_by(columns / 2, i => tab.color_at(css("canvas"), F64(2 * i), y))
}

// A flight starts below the panels, so it can't get behind one without changing the row at its
// foot.
fn is_crossed(tab: BrowserTab, y: F64) -> Bool { row_at(tab, y, 0) != row_at(tab, y, 100) }

test "on a phone, the top of a steep third throw isn't behind the summary" {
  set_time_limit(120s)
  tab = open_window(390, 844)
  set_dials(tab, 56, 10, 110, 620)
  for _ in 0..3 { throw_and_skip(tab) }
  expect throws(tab) == ["18.3 m off", "18.3 m off", "18.3 m off"]
  expect score(tab) == "0 of 150" and tab.is_visible("Next day")
  summary = tab.bounding_box(css(".summary"))
  foot = summary.y + summary.height
  expect is_crossed(tab, foot + 50.0)
  expect not is_crossed(tab, foot)
}
