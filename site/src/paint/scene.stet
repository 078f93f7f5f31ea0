// One picture of the field.
import browser
import vectors { vec2 }
import ../game { Phase }
import ../rules/days { Marker }
import ../rules/field { Vector, on_ground, up }
import ../rules/round { Round, Throw }
import ./boomerang { Disc }
import ./brush { Brush }

// The camera has to keep these points in view. `flown` is the throw that's being shown, if any.
pub fn points_of_interest(round: Round, flown: Throw?) -> List<Vector> {
  var points: List<Vector> = [on_ground(vec2(0.0, -1.0))]
  for marker in Marker.all {
    for side in [-2.0, 2.0] {
      points.push(on_ground(round.day.place_of(marker) + vec2(side, 0.0)))
    }
  }

  throw = flown else return points
  for step in 0..throw.flight.path.size by 10 {
    position = throw.flight.path[step].position
    points.extend([position, on_ground(position.xy())])
  }

  points
}

// `clock` is in seconds, and moves whatever the wind moves.
pub fn paint(brush: Brush, clock: F64) {
  camera = brush.camera
  brush.pen.fill_style = "#9cc8e0"
  brush.pen.fill_rect(0, 0, camera.width, camera.height)
  brush.pen.fill_style = "#6a9a4a"
  brush.pen.fill_rect(0, camera.horizon(), camera.width, camera.height)
  throw = game.shown else return
  poses = boomerang.flown(throw.flight, game.playhead)
  disc = Disc.in_flight(throw.flight, game.playhead)
  boomerang.paint_track(brush, poses)
  boomerang.paint_shadow(brush, disc)
  boomerang.paint_ribbon(brush, poses)
  boomerang.paint_blur(brush, disc)
  boomerang.paint(brush, disc, throw.setup)
}
