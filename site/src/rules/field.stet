// Places and the wind. Distances are in meters from the spot where the player stands, with x to
// the right, y straight ahead and z up. A bearing is in degrees to the right of straight ahead.
import vectors { Vec2, Vec3, vec2, vec3 }

pub type Place = Vec2<F64>
pub type Vector = Vec3<F64>

pub const up: Vector = vec3(0.0, 0.0, 1.0)

// A distance that a rule compares is a whole number of tenths of a meter, which is also how it's
// shown. So the page never says that 3.0 m is closer than 3.0 m.
pub type Tenths = Int where it >= 0

pub const catching_distance: Tenths = 30

const furthest: Tenths = 1_000_000

// Rounds up, so that anything beyond catching distance also reads as beyond it.
pub fn in_tenths(meters: F64) -> Tenths {
  claim (result <= 30) == (meters <= 3.0)
  claim if 0.0 <= meters <= 1000.0 { -1e-9 <= F64(result) / 10.0 - meters <= 0.1 + 1e-9 }

  // A flight whose sums went wrong mustn't count as a catch at 0.0 m.
  if meters.is_nan() { return furthest }
  (meters * 10.0).ceil().to_int_clamped(0, furthest)
}

// Rounding never puts two distances in the wrong order.
pub proof fn fewer_tenths_is_nearer(a: F64, b: F64) {
  claim if in_tenths(a) < in_tenths(b) and 0.0 <= b <= 1000.0 { a < b }

  prove if a >= b { a * 10.0 >= b * 10.0 }
  prove if a >= b { (a * 10.0).ceil() >= (b * 10.0).ceil() }
}

pub fn in_meters(distance: Tenths) -> F64 { F64(distance) / 10.0 }

// The place that's one meter away on a bearing.
pub fn toward(bearing: F64) -> Place {
  vec2(bearing.to_radians().sin(), bearing.to_radians().cos())
}

pub fn bearing_of(place: Place) -> F64 { place.x.atan2(place.y).to_degrees() }

pub fn on_ground(place: Place) -> Vector { Vec3.of(place, 0.0) }

// The wind comes from `bearing`, at `speed` kilometers an hour.
pub data Wind { bearing: Int, speed: Int }

pub fn meters_a_second(kilometers_an_hour: Int) -> F64 { F64(kilometers_an_hour) / 3.6 }

pub fn Wind.velocity(self) -> Vector { on_ground(toward(F64(@bearing)) * -meters_a_second(@speed)) }

expect in_tenths(3.0) == 30 and in_tenths(3.001) == 31
expect in_tenths(F64.nan()) > catching_distance
expect bearing_of(toward(-40.0)).is_near(-40.0, 1e-9)
expect Wind { bearing: 0, speed: 18 }.velocity().y == -5.0
