// Which clicks, taps, drags and pinches on the field aim, and at what.
import random
import test_tabs { BrowserTab, becomes_true, css, wait }
import vectors { vec3 }
import ../paint/camera { Camera }
import ../paint/scene
import ../player { choose, open_field, open_still_field, readings, throw_and_skip }
import ../rules/days { Day }
import ../rules/field
import ../rules/setup { setup_of }
import ../rules/throw_set { ThrowSet }
import ../rules/wording
import ./picture { camera_for, pixel_of }

with test_tabs

fn point_at(tab: BrowserTab, x: F64, y: F64) {
  pixel = pixel_of(tab, none, vec3(x, y, 0.0))
  tab.point_at(css("canvas"), pixel.x, pixel.y)
}

test "dragging on the field aims, until the pointer is let go" {
  tab = open_still_field()
  wait(1s)
  point_at(tab, 6.0, 6.0)
  tab.pointer_down()
  expect readings(tab)[1] == "45° right"
  point_at(tab, -4.0, 1.0)
  expect readings(tab)[1] == "30° left"
  point_at(tab, 8.0, 0.0)
  tab.pointer_up()
  point_at(tab, 6.0, 6.0)
  expect readings(tab)[1] == "90° right"
}

test "a touch that turns into a scroll doesn't aim, and nor does a click during a flight" {
  tab = open_still_field()
  tab.finger_down(css("canvas"), 100.0, 300.0)
  tab.cancel_touch()
  point_at(tab, 6.0, 6.0)
  tab.click("Throw")
  tab.click(css("canvas"))
  expect readings(tab)[1] == "63° right"
}

test "aiming at a place allows for where the wind is coming from" {
  tab = open_still_field()
  choose(tab, "Sea breeze")
  wait(1s)
  box = tab.bounding_box(css("canvas"))
  camera = Camera { width: box.width.round(), height: box.height.round() }
  pixel = camera.framing(scene.points_of_interest(ThrowSet(:sea_breeze), none))
    .project(vec3(6.0, 6.0, 0.0))
  tab.point_at(css("canvas"), pixel.x, pixel.y)
  tab.pointer_down()

  // The place is 45° to the right, and the wind is from 22° to the left.
  expect readings(tab)[1] == "67° right"
}

test "a double click on Skip to the landing doesn't aim at the grass under it" {
  tab = open_field()
  tab.click("Throw")
  tab.double_click("Skip to the landing")
  expect readings(tab)[1] == "63° right" and tab.has_text(css(".close-up"), "Landed")
}

test "a double tap on Skip to the landing doesn't aim at the grass under it" {
  tab = open_field()
  tab.resize(390, 700)
  tab.click("Throw")
  wait(1s)
  skip = tab.bounding_box("Skip to the landing")
  tab.tap("Skip to the landing")
  tab.finger_down(css("canvas"), skip.x + skip.width / 2.0, skip.y + skip.height / 2.0)
  tab.finger_up()
  expect readings(tab)[1] == "63° right" and tab.has_text(css(".close-up"), "Landed")
}

test "swiping up the field to reach the dials doesn't aim" {
  tab = open_field()
  tab.resize(390, 700)
  wait(1s)
  tab.finger_down(css("canvas"), 120.0, 260.0)
  tab.finger_move(css("canvas"), 120.0, 110.0)
  tab.finger_up()
  expect readings(tab)[1] == "63° right"
}

// Two fingers land, slide to their ends a little at a time, and stay down.
fn slide_two(tab: BrowserTab, part: Str, starts: [Pixel; 2], ends: [Pixel; 2]) {
  for i, start in starts { tab.finger_down(css(part), start.x, start.y, finger: i + 1) }
  for step in 1..=4 {
    for i, start in starts {
      place = start.mix(ends[i], F64(step) / 4.0)
      tab.finger_move(css(part), place.x, place.y, finger: i + 1)
    }
  }
}

fn lift_two(tab: BrowserTab) {
  for finger in 1..=2 { tab.finger_up(finger: finger) }
}

test "neither a swipe with two fingers nor a pinch aims" {
  tab = open_still_field()
  tab.resize(390, 844)
  throw_and_skip(tab)
  tab.click("Set it up")
  wait(1s)
  slide_two(
    tab,
    "canvas",
    [vec2(160.0, 320.0), vec2(230.0, 320.0)],
    [vec2(160.0, 170.0), vec2(230.0, 170.0)],
  )
  lift_two(tab)
  expect readings(tab)[1] == "63° right"
  slide_two(
    tab,
    "canvas",
    [vec2(170.0, 260.0), vec2(220.0, 240.0)],
    [vec2(110.0, 290.0), vec2(280.0, 210.0)],
  )
  lift_two(tab)
  expect readings(tab)[1] == "63° right"
}

test "a pinch zooms the page, on the field as on her notes" {
  tab = open_still_field()
  tab.resize(390, 844)
  wait(1s)
  (part, y) = each((".notes", 50.0), ("canvas", 250.0))
  slide_two(
    tab,
    part,
    [vec2(170.0, y + 10.0), vec2(220.0, y - 10.0)],
    [vec2(110.0, y + 40.0), vec2(280.0, y - 40.0)],
  )

  // How far it has zoomed by now depends on how busy the browser is.
  expect becomes_true(10s, () => tab.bounding_box(css("canvas")).width > 391.0)
}

test "a click after a landing aims at the place that was pressed, though the camera then moves" {
  tab = open_still_field()
  throw_and_skip(tab)
  wait(1s)
  pixel =
    pixel_of(tab, ThrowSet(:first_light).trial(setup_of(38, 63, 88, 620)), vec3(12.0, 12.0, 0.0))
  tab.point_at(css("canvas"), pixel.x, pixel.y)
  tab.pointer_down()
  wait(500ms)
  tab.pointer_up()
  expect readings(tab)[1] == "45° right"
}

type Motion = click | shaky_click | tap | drag | slide | scroll

fn direction_to(camera: Camera, pixel: Pixel) -> Text {
  bearing = field.bearing_of(camera.place_under(pixel))
  wording.reading(:direction, bearing.round().to_int_clamped(-30, 120))
}

test "wherever it's made, a gesture aims at what it pointed to, and a scroll doesn't aim" {
  set_time_limit(120s)
  motion = each(Motion.all)
  var rng = random.new(u64(Int(motion)))
  tab = open_still_field()
  tab.resize(390, 700)
  throw_and_skip(tab)
  canvas = css("canvas")
  landed = camera_for(tab, ThrowSet(:first_light).trial(setup_of(38, 63, 88, 620)))
  aiming = camera_for(tab, none)
  for _ in 0..5 {
    // The camera moves off the landing as soon as the aim is turned, so a slide begins without it.
    tab.type("Direction", "0")
    if motion != :slide { tab.click(css(".scoreboard button")) }
    wait(500ms)
    from = vec2(F64(rng.between(200, 380)), F64(rng.between(160, 230)))
    to = from + vec2(F64(rng.between(-150, -60)), F64(rng.between(-40, 40)))
    match motion {
      :click | :shaky_click | :drag => {
        tab.point_at(canvas, from.x, from.y)
        tab.pointer_down()
        wait(500ms)
        if motion == :shaky_click { tab.point_at(canvas, from.x + 2.0, from.y - 1.0) }
        if motion == :drag { tab.point_at(canvas, to.x, to.y) }
        tab.pointer_up()
      }
      :tap | :slide | :scroll => {
        tab.finger_down(canvas, from.x, from.y)
        if motion == :slide { tab.finger_move(canvas, to.x, to.y) }
        if motion == :scroll {
          tab.finger_move(canvas, from.x + to.y - from.y, from.y + to.x - from.x)
        }

        tab.finger_up()
      }
    }

    expect readings(tab)[1] == match motion {
      :click | :shaky_click | :tap => direction_to(landed, from)
      :drag | :slide => direction_to(aiming, to)
      :scroll => "0°"
    }
  }
}

fn place_on_grass(edit rng: random.Rng) -> Pixel {
  vec2(F64(rng.between(20, 370)), F64(rng.between(160, 340)))
}

test "nothing aims from a second finger's touch until all have lifted, and then one finger does" {
  set_time_limit(4m)
  var rng = random.new(each(1, 2, 3, 4))
  tab = open_still_field()
  tab.resize(390, 844)
  (canvas, notes) = (css("canvas"), css(".notes"))
  for _ in 0..3 {
    tab.scroll_by(css("html"), 0.0, -2000.0)
    wait(1s)

    // The first finger may be aiming already, and either of the two may be on her notes.
    on_notes = rng.below(3)
    start = place_on_grass(edit rng)
    if on_notes == 1 {
      tab.finger_down(notes, 150.0, 60.0)
    } else {
      tab.finger_down(canvas, start.x, start.y)
    }

    if on_notes != 1 and rng.below(2) == 0 { tab.finger_move(canvas, 390.0 - start.x, start.y) }
    aimed = readings(tab)[1]
    other = place_on_grass(edit rng)
    if on_notes == 2 {
      tab.finger_down(notes, 150.0, 60.0, finger: 2)
    } else {
      tab.finger_down(canvas, other.x, other.y, finger: 2)
    }

    // Each finger may lift and come back, so long as another stays down.
    var down: List<Int> = [1, 2]
    while not down.is_empty() {
      (finger, place) = (rng.between(1, 3), place_on_grass(edit rng))
      if not down.has(finger) {
        tab.finger_down(canvas, place.x, place.y, finger: finger)
        down.push(finger)
      } else if rng.below(3) == 0 {
        tab.finger_move(canvas, place.x, place.y, finger: finger)
      } else {
        tab.finger_up(finger: finger)
        down.retain(held => held != finger)
      }

      expect readings(tab)[1] == aimed
    }

    tab.type("Direction", "0")
    wait(1s)
    (from, to) = (vec2(100.0, 250.0), vec2(F64(rng.between(250, 370)), 250.0))
    if rng.below(2) == 0 {
      tab.finger_down(canvas, to.x, to.y)
    } else {
      tab.finger_down(canvas, from.x, from.y)
      tab.finger_move(canvas, to.x, to.y)
    }

    tab.finger_up()
    expect readings(tab)[1] == direction_to(camera_for(tab, none), to)
  }
}

test "a double click on anything that then uncovers the field leaves the dials alone" {
  set_time_limit(120s)
  tab = open_field()
  (across, down) = each((1280, 800), (390, 700))
  tab.resize(across, down)
  dials = readings(tab)
  for _ in 0..3 {
    tab.click("Throw")
    tab.double_click("Skip to the landing")
    expect readings(tab) == dials
  }

  tab.double_click("Next day")
  expect readings(tab) == dials
  for choice in Day.all.map(day => "{day.title}") + ["Stay here"] {
    tab.click(css(".today"))
    tab.double_click(choice)
    expect readings(tab) == dials
  }

  for points in [10, 20, 30, 40, 50] {
    tab.click("Practice")
    tab.double_click("Practice the {points}")
    expect readings(tab) == dials
  }

  tab.double_click("Back to the set")
  expect readings(tab) == dials
}
