import ../rules/setup { setup_of }
import ./camera { Camera }

fn is_on_canvas(camera: Camera, point: Vector) -> Bool {
  pixel = camera.project(point)
  0.0 < pixel.x < camera.width and 0.0 < pixel.y < camera.height
}

test "a quick dive to the side lands in view" {
  round = Round(:rain_coming)
  thrown = round.trial(setup_of(11, 120, 95, 420))
  camera = Camera { width: 950.0, height: 550.0 }.framing(points_of_interest(round, thrown))
  expect is_on_canvas(camera, thrown.flight.last_pose().position)
}
