// The boomerang, its shadow and its trail.
import vectors { vec2, vec3 }
import ../rules/field { Place, Vector, on_ground, up }
import ../rules/flight { Flight }
import ../rules/setup { Setup }
import ../rules/wing { Pose }
import ./brush { Brush }
import ./camera { Camera }

pub const shadow_color = "rgb(16 36 24)"

const held_radius = 0.5

// The spin is shown slower than it is, or it would flicker backward between frames.
const shown_spin = 0.3

// The boomerang as it's drawn. `across` and `along` lie in its disc, and are as long as its radius.
pub data Disc { center: Vector, across: Vector, along: Vector }

fn Disc.of(pose: Pose, angle: F64, radius: F64) -> Disc {
  level = up.cross(pose.axis).normalize() else vec3(1.0, 0.0, 0.0)
  across = level * angle.cos() + pose.axis.cross(level) * angle.sin()
  Disc { center: pose.position, across: across * radius, along: pose.axis.cross(across) * radius }
}

// A real boomerang would be a speck at thirty meters, so away from the hand it grows until it's
// easy to follow. On the grass it lies flat.
pub fn Disc.in_flight(flight: Flight, seconds: F64, camera: Camera) -> Disc {
  var pose = flight.pose_at(seconds)
  if pose.position.z <= 0.0 { pose.axis = up }
  visible = 0.034 * camera.focal_length() / camera.scale_at(pose.position)
  radius = visible.clamp(held_radius, held_radius + 0.06 * pose.position.xy().length())
  Disc.of(pose, flight.path[0].spin * seconds * shown_spin, radius)
}

// The boomerang with its trailing tip at `grip`.
pub fn Disc.held(pose: Pose, grip: Vector) -> Disc {
  disc = Disc.of(pose, -1.3, held_radius)
  Disc { ..disc, center: grip - (disc.point(on_arms(1.0)) - disc.center) }
}

fn Disc.point(self, place: Place) -> Vector { @center + @across * place.x + @along * place.y }

// A point on the middle line of the arms, from -1 at the leading tip to 1 at the trailing one.
pub fn on_arms(reach: F64) -> Place {
  vec2(reach * 0.92, 0.6 - 1.02 * (reach * reach + 0.03).sqrt())
}

fn Disc.arms(self, from: F64, to: F64) -> List<Vector> {
  List.filled_by(13, i => @point(on_arms(from + (to - from) * F64(i) / 12.0)))
}

fn Disc.rim(self) -> List<Vector> {
  List.filled_by(24, i => @point(field.toward(F64(i) * 15.0) * 1.08))
}

fn Disc.thickness(self, brush: Brush) -> F64 {
  max(@across.length() * 0.25 * brush.camera.scale_at(@center), 2.5)
}

pub fn paint(brush: Brush, disc: Disc, setup: Setup) {
  thickness = disc.thickness(brush)
  brush.trace(disc.arms(-1.0, 1.0))
  brush.stroke("#3a2012", thickness + 2.0)
  brush.stroke("#ffd98a", thickness)
  for side in [-1.0, 1.0] {
    brush.trace(disc.arms(side * 0.75, side))
    brush.stroke("#e8431c", thickness)
  }

  for spot in setup.taped_spots() {
    center = brush.camera.project(disc.point(on_arms(spot.reach())))
    brush.oval(center, thickness * 0.42, thickness * 0.42, "#5d6873")
  }
}

// The blur of the spinning arms, which shows how the disc is leaning.
pub fn paint_blur(brush: Brush, disc: Disc) {
  brush.trace(disc.rim())
  brush.fill("rgb(255 244 214 / 0.35)")
}

// The shadow is always straight below, wherever the sun is, so that it tells the player where over
// the field the boomerang is. It fades with height, and a thread joins the two.
pub fn paint_shadow(brush: Brush, disc: Disc) {
  below = on_ground(disc.center.xy())
  flattened = Disc {
    center: below,
    across: on_ground(disc.across.xy()),
    along: on_ground(disc.along.xy()),
  }

  brush.faded(max(0.75 - disc.center.z * 0.025, 0.35), () => {
    brush.faded(0.5, () => {
      brush.trace_ring(below.xy(), disc.across.length())
      brush.fill(shadow_color)
    })

    brush.trace(flattened.arms(-1.0, 1.0))
    brush.stroke(shadow_color, disc.thickness(brush) * 0.7)
  })

  brush.trace([below, disc.center])
  brush.dash("rgb(255 255 255 / 0.55)", 1.0, 3.0)
}

// The line that the shadow has drawn on the grass.
pub fn paint_track(brush: Brush, poses: [Pose]) {
  brush.trace(poses.map(pose => on_ground(pose.position.xy())))
  brush.faded(0.35, () => brush.stroke(shadow_color, 2.0))
}

// The trail is a ribbon in the plane of the disc, so it twists from upright to flat as the disc
// does.
pub fn paint_ribbon(brush: Brush, poses: [Pose]) {
  stride = 3
  for end in stride..poses.size by stride {
    (from, to) = (poses[end - stride], poses[end])
    (from_edge, to_edge) = (ribbon_edge(from), ribbon_edge(to))
    brush.trace([
      from.position + from_edge,
      to.position + to_edge,
      to.position - to_edge,
      from.position - from_edge,
    ])
    opacity = max(0.92 - F64(poses.size - end) * 0.004, 0.6)
    brush.fill("rgb(255 {150.0 + 105.0 * to.axis.z} {40.0 + 205.0 * to.axis.z} / {opacity})")
  }

  brush.trace(poses.map(pose => pose.position))
  brush.stroke("rgb(255 252 240 / 0.8)", 1.0)
}

// The ribbon narrows as the boomerang slows, so that a hover doesn't end in a tangle.
fn ribbon_edge(pose: Pose) -> Vector {
  pose.axis.cross(pose.velocity) * (0.42 / max(pose.velocity.length(), 11.0))
}
