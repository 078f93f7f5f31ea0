import random
import test_tabs { BoundingBox, BrowserTab, TestColor, becomes_true, css, wait }
import ../paint/boomerang { Disc }
import ../paint/camera { Camera }
import ../paint/scene
import ../player {
  is_in_sight, open_field, open_still_field, practice, said, score, set_dials, set_good_throw,
  throw_and_skip, throw_three, throws,
}
import ../rules/days { Day }
import ../rules/field { Vector, on_ground, up }
import ../rules/flight { Flight, seconds_per_step }
import ../rules/setup { Setup, Spot, any_setup, setup_of }
import ../rules/throw_set { Throw, ThrowSet }

with test_tabs

// A row of the canvas, with a share of the flight replayed.
fn row_at(tab: BrowserTab, y: F64, percent: Int) -> List<TestColor> {
  tab.type("Replay", "{percent}")
  wait(1s)
  columns = tab.bounding_box(css("canvas")).width.to_int() else panic("no width")
  List.filled_by(columns / 2, i => tab.color_at(css("canvas"), F64(2 * i), y))
}

// A flight starts below the panels, so it can't get behind one without changing the row at its
// foot.
fn is_crossed(tab: BrowserTab, y: F64) -> Bool { row_at(tab, y, 0) != row_at(tab, y, 100) }

test "on a phone, the top of a steep third throw isn't behind the summary" {
  set_time_limit(120s)
  tab = open_still_field()
  tab.resize(390, 844)
  set_dials(tab, 56, 10, 110, 620)
  throw_three(tab)
  expect throws(tab) == ["18.3 m off", "18.3 m off", "18.3 m off"]
  expect score(tab) == "0 of 150" and tab.is_visible("Next day")
  summary = tab.bounding_box(css(".summary"))
  foot = summary.y + summary.height
  expect is_crossed(tab, foot + 50.0)
  expect not is_crossed(tab, foot)
}

// These have the smallest and the flattest field of each layout, and both sides of each change.
const windows: List<(Int, Int)> = [
  (360, 640), (390, 844), (360, 1400), (680, 640), (681, 640), (820, 1100), (1120, 640),
  (1121, 640), (1280, 800), (2560, 640), (1920, 1080),
]

// The canvas begins at the window's corner, so these are in its pixels too.
fn panels(tab: BrowserTab) -> List<BoundingBox> {
  tab.bounding_boxes(css("h1, .today, .scoreboard, .summary, .lesson"))
}

// A box around the boomerang as it's drawn at `center`, however it's turned. Its trail is narrower.
fn box_around(camera: Camera, center: Vector, radius: F64) -> BoundingBox {
  reach = 1.15 * radius * camera.scale_at(center) + 1.0
  pixel = camera.project(center)
  BoundingBox { x: pixel.x - reach, y: pixel.y - reach, width: 2.0 * reach, height: 2.0 * reach }
}

fn is_clear_of_panels(flight: Flight, camera: Camera, covers: [BoundingBox]) -> Bool {
  for step in 0..flight.path.size {
    disc = Disc.in_flight(flight, F64(step) * seconds_per_step, camera)
    for center in [disc.center, on_ground(disc.center.xy())] {
      box = box_around(camera, center, disc.across.length())
      if covers.any(cover => cover.overlaps(box)) { return false }
    }
  }

  true
}

// Throws with each dial at one end or the other, and then drawn ones.
fn many_setups(edit rng: random.Rng) -> List<Setup> {
  var setups = List<Setup>()
  for coins in [List<Spot>(), Spot.all.filter(spot => spot.arm == :trailing)] {
    for tilt in [0, 60] {
      for direction in [-30, 120] {
        for strength in [60, 116] {
          for spin in [380, 900] {
            setups.push(setup_of(tilt, direction, strength, spin, coins: coins))
          }
        }
      }
    }
  }

  setups + List.filled_by(50, _ => any_setup(edit rng))
}

fn color_after(tab: BrowserTab, percent: Int, pixel: camera.Pixel) -> TestColor {
  tab.type("Replay", "{percent}")
  wait(1s)
  tab.color_at(css("canvas"), pixel.x, pixel.y)
}

test "in any window, no panel covers any part of any flight or its shadow" {
  set_time_limit(4m)
  (width, height) = each(windows)
  var rng = random.new(u64(width * height))
  tab = open_still_field()
  tab.resize(width, height)
  set_dials(tab, 56, 10, 110, 620)
  for thrown_so_far in 1..=4 {
    if thrown_so_far == 4 { practice(tab, 50) }
    throw_and_skip(tab)
    if thrown_so_far == 2 { continue }
    (box, covers) = (tab.bounding_box(css("canvas")), panels(tab))
    expect box.x == 0.0 and box.y == 0.0 and covers.size == if thrown_so_far == 3 { 4 } else { 3 }
    expect covers.all(cover => cover.x + cover.width <= box.width)
    canvas = Camera { width: box.width.round(), height: box.height.round() }
    covered = tab.bounding_box(css(".panels")).height

    // The page draws the top of its flight just where this test's camera has it.
    steep = ThrowSet(:first_light).trial(setup_of(56, 10, 110, 620))
    settled =
      canvas.framing(scene.points_of_interest(ThrowSet(:first_light), steep), covered: covered)
    top = steep.flight.path.map(pose => settled.project(pose.position)).min_by(pixel => pixel.y)
      else panic("no path")
    expect color_after(tab, 0, top) != color_after(tab, 100, top)

    for day in Day.all {
      for chosen in many_setups(edit rng) {
        thrown = ThrowSet(day).trial(chosen)
        framed = canvas.framing(scene.points_of_interest(ThrowSet(day), thrown), covered: covered)
        expect is_clear_of_panels(thrown.flight, framed, covers)
      }
    }
  }
}

test "in any window, the score, the stars and Next day are in sight when a set ends" {
  set_time_limit(120s)
  tab = open_still_field()
  tab.resize(360, 640)
  set_good_throw(tab)
  throw_and_skip(tab)
  set_dials(tab, 15, 97, 114, 880)
  for _ in 0..2 { throw_and_skip(tab) }
  expect tab.is_visible("Every flag. A perfect set!")
  for (width, height) in windows {
    tab.resize(width, height)
    (stage, covers) = (tab.bounding_box(css(".stage")), panels(tab))
    for part in [css(".score"), css(".summary .stars"), css(".summary button")] {
      box = tab.bounding_box(part)
      expect box.x >= 0.0 and box.x + box.width <= stage.width
      expect box.y >= 0.0 and box.y + box.height <= stage.height

      // It touches no panel but the one that it's on.
      expect covers.count(cover => cover.overlaps(box)) == 1
    }
  }
}

// The field stays put in the last three of these, and doesn't fit in the first two.
const scrolling_windows: List<(Int, Int)> = [
  (568, 260), (1280, 300), (844, 390), (1280, 450), (375, 553), (1120, 599), (1120, 600),
  (360, 640), (390, 845),
]

fn scrolled(tab: BrowserTab) -> F64 { -tab.bounding_box(css("main")).y }

test "from anywhere on the page, a throw scrolls just far enough to show the field from its top" {
  set_time_limit(4m)
  (width, height) = each(scrolling_windows)
  var rng = random.new(u64(width * height))
  tab = open_still_field()
  tab.resize(width, height)
  for thrown_so_far in 0..4 {
    if thrown_so_far == 3 { practice(tab, 10) }
    tab.scroll_by(css("html"), 0.0, -3000.0)
    tab.scroll_by(
      css("html"),
      0.0,
      if thrown_so_far == 1 { 3000.0 } else { F64(rng.between(1, 400)) },
    )
    wait(500ms)
    (before, hidden) = (tab.bounding_box(css("main")), -tab.bounding_box(css(".stage")).y)
    if thrown_so_far % 2 == 0 { tab.press("t") } else { tab.click("Throw") }
    wait(500ms)
    expect tab.bounding_box(css(".stage")).y == 0.0

    // Her notes shrink at a throw, and the browser may scroll by as much to keep the rest in place.
    shrunk = before.height - tab.bounding_box(css("main")).height
    expect before.y < 0.0 and (scrolled(tab) - (-before.y - hidden)).abs() <= shrunk.abs().ceil()
    if thrown_so_far % 2 == 1 { expect tab.is_focused(css(".throw")) }

    // The player may scroll during a flight, and a T that throws nothing leaves the page there.
    tab.scroll_by(css("html"), 0.0, 3000.0)
    wait(500ms)
    after = scrolled(tab)
    tab.press("t")
    wait(500ms)
    expect after > 0.0 and scrolled(tab) == after
    tab.press("s")
  }
}

test "a throw scrolls to the top of the field when the page is zoomed in on her notes" {
  tab = open_still_field()
  tab.resize(390, each(553, 844))
  notes = css(".notes")
  for finger in 1..=2 {
    tab.finger_down(notes, 130.0 + 40.0 * F64(finger), 120.0, finger: finger)
  }

  tab.finger_move(notes, 40.0, 120.0)
  tab.finger_move(notes, 340.0, 120.0, finger: 2)
  expect becomes_true(10s, () => tab.bounding_box(css(".stage")).y < -20.0)
  tab.press("t")
  wait(500ms)
  expect tab.bounding_box(css(".stage")).y.abs() < 1.0
}

// Whether all of the field is in the window, and clear of the Throw button.
fn is_field_in_sight(tab: BrowserTab, height: Int) -> Bool {
  stage = tab.bounding_box(css(".stage"))
  stage.y == 0.0
    and stage.height <= F64(height)
    and not stage.overlaps(tab.bounding_box(css(".throw")))
}

test "on a phone on its side, a throw brings back the field that a landing scrolled away" {
  set_time_limit(120s)
  tab = open_field()
  tab.resize(844, 390)
  tab.click("Throw")
  wait(9s)
  expect not is_field_in_sight(tab, 390)
  tab.click("Set it up")
  tab.click("Throw")
  wait(1s)
  expect is_field_in_sight(tab, 390) and tab.is_visible("In the air…")
  wait(9s)
  expect said(tab, "h2").starts_with("Caught") and is_in_sight(tab, ".notes", 390)
}

test "on a small phone that was scrolled down to the spin dial, a throw brings back the field" {
  tab = open_field()
  tab.resize(375, 553)
  tab.scroll_by(css("html"), 0.0, 500.0)
  wait(1s)
  expect is_in_sight(tab, "#dial-spin", 553) and not is_field_in_sight(tab, 553)
  tab.click("Throw")
  wait(1s)
  expect is_field_in_sight(tab, 553)
}
