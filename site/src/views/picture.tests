import test_tabs { BrowserTab, TestColor, css, wait }
import vectors { vec2, vec3 }
import ../paint/camera { Pixel }
import ../player { open_still_field, practice, set_dials, set_good_throw, throw_and_skip }
import ../rules/field { Vector, on_ground }
import ../rules/setup { good_throw, setup_of }
import ../rules/throw_set { Throw, ThrowSet }

with test_tabs

// The camera that frames the first day while `flown` is on show.
pub fn camera_for(tab: BrowserTab, flown: Throw?) -> Camera {
  box = tab.bounding_box(css("canvas"))
  camera = Camera { width: box.width.round(), height: box.height.round() }
  depth = tab.bounding_box(css(".panels")).height
  camera.framing(scene.points_of_interest(ThrowSet(:first_light), flown), covered: depth)
}

// Where a point of the field is drawn then.
pub fn pixel_of(tab: BrowserTab, flown: Throw?, point: Vector) -> Pixel {
  camera_for(tab, flown).project(point)
}

// The color at a point of the field, during the good throw with another tilt.
fn color_at(tab: BrowserTab, tilt: Int, point: Vector) -> TestColor {
  pixel = pixel_of(tab, ThrowSet(:first_light).trial(setup_of(tilt, 66, 84, 660)), point)
  tab.color_at(css("canvas"), pixel.x, pixel.y)
}

fn is_red(color: TestColor) -> Bool { color.r > 200 and color.g < 130 }

// This is inside the ring of the 30, and clear of its pole and of the shadow's track.
const in_red_ring = vec3(-8.6, 11.2, 0.0)

test "a ring lights up when the shadow crosses it, and goes out if the throw is dropped" {
  tab = open_still_field()
  set_dials(tab, 20, 66, 84, 660)
  tab.click("Throw")
  wait(2s)
  expect not is_red(color_at(tab, 20, in_red_ring))
  wait(4s)
  expect is_red(color_at(tab, 20, in_red_ring))
  wait(6s)
  expect not is_red(color_at(tab, 20, in_red_ring))
}

// The color of the 30's flag beside its number, and of the near edge of its ring.
fn red_flag(tab: BrowserTab) -> (TestColor, TestColor) {
  wait(1s)
  flag = pixel_of(tab, none, vec3(-10.0, 12.0, 3.0)) + vec2(2.5, 0.0)
  edge = pixel_of(tab, none, vec3(-10.0, 9.5, 0.0)) + vec2(0.0, 1.5)
  (tab.color_at(css("canvas"), flag.x, flag.y), tab.color_at(css("canvas"), edge.x, edge.y))
}

test "in a lesson, its flag stands out and has no tick, though the set has scored it" {
  tab = open_still_field()
  (open_flag, open_edge) = red_flag(tab)
  set_good_throw(tab)
  throw_and_skip(tab)
  tab.type("Tilt", "17")
  expect is_red(open_flag) and not is_red(red_flag(tab).0)
  practice(tab, 30)
  (flag, edge) = red_flag(tab)
  expect flag == open_flag and edge.b > 200 and open_edge.b < 150
  practice(tab, 50)
  (other_flag, other_edge) = red_flag(tab)
  expect open_flag.r > other_flag.r + 30 and other_flag.r > other_flag.g and other_edge.b < 150
}

test "the shadow's track is drawn straight below the flight" {
  tab = open_still_field()
  set_good_throw(tab)
  flight = ThrowSet(:first_light).trial(good_throw()).flight
  below = on_ground(flight.pose_at(0.36).position.xy())
  tab.click("Throw")
  wait(3s)
  beside = color_at(tab, 16, below + vec3(0.0, -0.6, 0.0))
  expect color_at(tab, 16, below).g < beside.g - 12
}

test "the shadow is under the boomerang, and moves with it in a replay" {
  tab = open_still_field()
  set_good_throw(tab)
  throw_and_skip(tab)
  flight = ThrowSet(:first_light).trial(good_throw()).flight

  // This is inside the shadow, and to one side of its track and of the thread that hangs to it.
  shaded = on_ground(flight.pose_at(0.7 * flight.seconds()).position.xy()) + vec3(-0.3, -0.1, 0.0)
  tab.type("Replay", "40")
  wait(1s)
  sunlit = color_at(tab, 16, shaded)
  tab.type("Replay", "70")
  wait(1s)
  expect color_at(tab, 16, shaded).g < sunlit.g - 15
}
