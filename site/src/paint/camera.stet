// The view of the field, from behind the player and above. The camera is always level, and its
// picture is shifted to put the horizon high, so that upright things stay upright.
import vectors { Vec2, vec2 }
import ../rules/field { Place, Vector }

// A point on the canvas, in CSS pixels from its top left corner.
pub type Pixel = Vec2<F64>

// How far down the canvas the horizon and the camera's anchor are.
const horizon_share = 0.36
const anchor_share = 0.87

const nearest_back = 14.0
const furthest_back = 400.0

// Anything nearer to the camera than this many meters is treated as being this far from it.
const least_depth = 1.0

// The boomerang is drawn larger than life, and reaches up to this share of the focal length from
// its center.
const boomerang_share = 0.05

// The camera is `back` meters behind its anchor, which is a place on the ground.
pub data Camera {
  width: F64,
  height: F64,
  anchor: Place = vec2(0.0, 0.0),
  back: F64 = nearest_back,
}

pub fn Camera.horizon(self) -> F64 { @height * horizon_share }

pub fn Camera.focal_length(self) -> F64 { min(@width * 0.8, @height * 1.15) }

// The camera rises as it backs away, which keeps its anchor at the same place in the picture.
fn Camera.altitude(self) -> F64 {
  (anchor_share - horizon_share) * @height * @back / @focal_length()
}

// The pixels that a meter takes up at a point.
pub fn Camera.scale_at(self, point: Vector) -> F64 {
  @focal_length() / max(point.y - @anchor.y + @back, least_depth)
}

pub fn Camera.project(self, point: Vector) -> Pixel {
  vec2(@width / 2.0, @horizon())
    + vec2(point.x - @anchor.x, @altitude() - point.z) * @scale_at(point)
}

// The place on the ground that's under a pixel. A pixel in the sky gives somewhere far off.
pub fn Camera.place_under(self, pixel: Pixel) -> Place {
  scale = max(pixel.y - @horizon(), 1.0) / @altitude()
  @anchor + vec2((pixel.x - @width / 2.0) / scale, @focal_length() / scale - @back)
}

// Whether a point is far enough in front of the camera to be worth drawing.
pub fn Camera.is_facing(self, point: Vector) -> Bool { point.y > @anchor.y - @back / 2.0 }

// `covered` is how many pixels at the top of the canvas have panels over them.
pub fn Camera.shows(self, point: Vector, covered: F64 = 0.0) -> Bool {
  pixel = @project(point)
  0.06 < pixel.x / @width < 0.94
    and 0.1 < pixel.y / @height < 0.96
    and pixel.y > covered + boomerang_share * @focal_length()
}

// The nearest camera that shows all of the points.
pub fn Camera.framing(self, points: [Vector], covered: F64 = 0.0) -> Camera {
  var left = 0.0, right = 0.0, nearest = 0.0
  for point in points {
    left = min(left, point.x)
    right = max(right, point.x)
    nearest = min(nearest, point.y + 1.0)
  }

  // Anchored behind the player, it also rises, or the field beyond would be squashed flat.
  anchor = vec2((left + right) / 2.0, nearest)
  var framed = Camera { ..self, anchor, back: nearest_back - 0.7 * nearest }
  while framed.back < furthest_back
      and not points.all(point => framed.shows(point, covered: covered)) {
    framed.back *= 1.03
  }

  framed
}

// Glides toward `goal`, by as much as suits the time that has passed.
pub fn Camera.follow(edit self, goal: Camera, seconds: F64) {
  share = 1.0 - (-1.6 * seconds).exp()
  @anchor = @anchor.mix(goal.anchor, share)
  @back += (goal.back - @back) * share
}
