import vectors { vec3 }

const desk = Camera { width: 1000.0, height: 500.0 }

test "the player stands near the bottom, and distant things are smaller and higher" {
  feet = desk.project(vec3(0.0, 0.0, 0.0))
  expect feet.x == 500.0 and feet.y.is_near(435.0, 1e-9)

  // This is twice as far from the camera, so it's halfway to the horizon.
  expect desk.project(vec3(0.0, 14.0, 0.0)).y.is_near(307.5, 1e-9)
}

type Meters = Int where -45 <= it <= 45

test "framing shows the player and any point of a flight" (x: Meters, y: Meters) {
  points = [vec3(0.0, 0.0, 0.0), vec3(F64(x), F64(y), each(0.0, 20.0))]
  framed = each(desk, Camera { width: 390.0, height: 430.0 }).framing(points)
  expect points.all(point => framed.shows(point))
}

test "the place under a pixel is the one that's drawn there" (x: Meters, y: Meters) {
  camera = Camera { ..desk, anchor: vec2(4.0, -8.0), back: 50.0 }
  place = vec2(F64(x), F64(y))
  expect (camera.place_under(camera.project(field.on_ground(place))) - place).length() < 1e-6
}
