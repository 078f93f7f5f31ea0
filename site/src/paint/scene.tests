import random
import ../rules/days { Day }
import ../rules/setup { any_setup, setup_of }
import ./camera { Camera }

fn is_on_canvas(camera: Camera, point: Vector) -> Bool {
  pixel = camera.project(point)
  0.0 < pixel.x < camera.width and 0.0 < pixel.y < camera.height
}

test "a quick dive to the side lands in view" {
  set = ThrowSet(:rain_coming)
  thrown = set.trial(setup_of(11, 120, 95, 420))
  camera = Camera { width: 950.0, height: 550.0 }.framing(points_of_interest(set, thrown))
  expect is_on_canvas(camera, thrown.flight.last_pose().position)
}

test "the picture holds the player, the flags, and all of any flight and its shadow" (seed: u32) {
  var rng = random.new(seed)
  for day in Day.all {
    set = ThrowSet(day)
    thrown = set.trial(any_setup(edit rng))
    canvas = Camera { width: F64(rng.between(320, 1600)), height: F64(rng.between(290, 900)) }
    camera = canvas.framing(points_of_interest(set, thrown))
    expect is_on_canvas(camera, up)
    for flag in Flag.all { expect is_on_canvas(camera, on_ground(day.place_of(flag))) }
    for pose in thrown.flight.path {
      expect is_on_canvas(camera, pose.position)
      expect is_on_canvas(camera, on_ground(pose.position.xy()))
    }
  }
}
