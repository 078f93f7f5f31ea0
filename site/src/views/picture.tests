import test_tabs { BrowserTab, TestColor, css, wait }
import vectors { vec3 }
import ../player { open_field, set_dials, set_good_throw }
import ../rules/field { Vector, on_ground }
import ../rules/round { Round }
import ../rules/setup { setup_of }

with test_tabs

// With reduced motion the scenery stands still, and the camera goes straight to where it's wanted.
fn open_still_field() -> BrowserTab {
  tab = open_field()
  tab.set_reduced_motion(true)
  tab
}

// The color that's drawn at a point of the field, while a throw with this tilt is on show.
fn color_at(tab: BrowserTab, tilt: Int, point: Vector) -> TestColor {
  round = Round(:first_light)
  box = tab.bounding_box(css("canvas"))
  wanted = scene.points_of_interest(round, round.trial(setup_of(tilt, 66, 84, 660)))
  pixel =
    Camera { width: box.width.round(), height: box.height.round() }.framing(wanted).project(point)
  tab.color_at(css("canvas"), pixel.x, pixel.y)
}

fn is_red(color: TestColor) -> Bool { color.r > 200 and color.g < 130 }

// This is inside the ring of the 30, and clear of its pole and of the shadow's track.
const in_red_ring = vec3(-8.6, 11.2, 0.0)

test "a ring lights up when the shadow crosses it, and goes out if the throw is dropped" {
  tab = open_still_field()
  set_dials(tab, 20, 66, 84, 660)
  tab.click("Throw")
  wait(2s)
  expect not is_red(color_at(tab, 20, in_red_ring))
  wait(4s)
  expect is_red(color_at(tab, 20, in_red_ring))
  wait(6s)
  expect not is_red(color_at(tab, 20, in_red_ring))
}

test "the shadow's track is drawn straight below the flight" {
  tab = open_still_field()
  set_good_throw(tab)
  flight = Round(:first_light).trial(setup_of(16, 66, 84, 660)).flight
  below = on_ground(flight.pose_at(0.36).position.xy())
  tab.click("Throw")
  wait(3s)
  beside = color_at(tab, 16, below + vec3(0.0, -0.6, 0.0))
  expect color_at(tab, 16, below).g < beside.g - 12
}
