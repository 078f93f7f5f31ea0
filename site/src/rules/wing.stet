// How the air acts on a spinning boomerang.
//
// The arms go round so quickly that they act as one disc, and the forces here are averages over a
// turn. Nothing steers the disc home: it's a gyroscope, and it turns because its lift is uneven.
// The constants were tuned until a good throw looked right, and aren't measurements. They're
// relative to the bare boomerang's mass and inertia.
import ./field { Vector, up }
import ./setup { Setup }

const gravity = 9.81
const arm_length = 0.25

const lift_from_shape = 0.075
const lift_from_angle = 0.45
const broadside_drag = 2.0
const edgewise_drag = 0.0185
const spin_drag = 0.012

const turn_from_shape = 0.21
const turn_from_angle = 1.3
const flattening_from_shape = 0.072
const flattening_from_angle = 0.54

const coin_mass = 0.04
const tip_coin_inertia = 0.16
const tip_coin_imbalance = 0.14

// The spin never falls below this many radians a second, since a disc with none has no axis.
const least_spin = 10.0

// `balance` scales how quickly the disc lies down.
pub data Wing { mass: F64 = 1.0, inertia: F64 = 1.0, balance: F64 = 1.0 }

// A coin makes the wing harder to turn, the more so the further out it is. It also moves the
// center that the arms spin around, which changes how quickly the disc lies down.
pub fn Wing.of(setup: Setup) -> Wing {
  var wing = Wing {}
  for spot in setup.taped_spots() {
    wing.mass += coin_mass
    wing.inertia += tip_coin_inertia * spot.radius * spot.radius
    wing.balance += tip_coin_imbalance * spot.reach()
  }

  wing
}

// The boomerang at one moment. It spins around `axis`, at `spin` radians a second, and its lift is
// along that axis.
pub data Pose { position: Vector, velocity: Vector, axis: Vector, spin: F64 }

// The degrees by which the disc leans from upright, so 90 is flat.
pub fn Pose.tilt(self) -> F64 { @axis.z.clamp(-1.0, 1.0).asin().to_degrees() }

// How the disc moves through the air. `edgewise` is the part of its velocity that's in its own
// plane, `from_below` is the speed at which air meets its underside, and `over_arms` is the average
// speed of the air over its arms.
pub data Airflow { edgewise: Vector, from_below: F64, tip_speed: F64, over_arms: F64 }

pub fn Pose.airflow(self, wind: Vector) -> Airflow {
  through_air = @velocity - wind
  from_below = -through_air.dot(@axis)
  edgewise = through_air + @axis * from_below
  tip_speed = @spin * arm_length
  over_arms = (tip_speed * tip_speed / 3.0 + edgewise.length_squared() / 2.0).sqrt()
  Airflow { edgewise, from_below, tip_speed, over_arms }
}

// The lift at a place across the disc, as a share of the greatest anywhere on it. `station` goes
// from -1 on the side that's swinging back to 1 on the side that's swinging forward.
pub fn Airflow.share_of_lift(self, station: F64) -> F64 {
  speed = @edgewise.length()
  ((speed + @tip_speed * station) / (speed + @tip_speed)).powi(2)
}

fn Airflow.force(self, axis: Vector) -> Vector {
  lift = (lift_from_shape * @over_arms + lift_from_angle * @from_below) * @over_arms
  cushion = broadside_drag * @from_below * @from_below.abs()
  axis * (lift + cushion) - @edgewise * (edgewise_drag * @over_arms)
}

// The arm that's swinging forward meets more air than the one that's swinging back, so it lifts
// more. A gyroscope answers a push a quarter of a turn later, so this swings the disc into a turn.
fn Airflow.turning_torque(self) -> Vector {
  @edgewise * -(turn_from_shape * @tip_speed + turn_from_angle * @from_below)
}

// The front of the disc meets fresh air and the back flies in its wake, so the front lifts more. A
// quarter of a turn later, that lays the disc down.
fn Airflow.flattening_torque(self, axis: Vector) -> Vector {
  @edgewise.cross(axis) * (flattening_from_shape * @over_arms + flattening_from_angle * @from_below)
}

// Where the boomerang will be a short time after `pose`.
pub fn Wing.advance(self, pose: Pose, wind: Vector, seconds: F64) -> Pose {
  air = pose.airflow(wind)
  torque = air.turning_torque() + air.flattening_torque(pose.axis) * @balance
  slowing = spin_drag * air.tip_speed * air.over_arms / @inertia
  velocity = pose.velocity + (air.force(pose.axis) / @mass - up * gravity) * seconds
  Pose {
    position: pose.position + velocity * seconds,
    velocity,
    axis: (pose.axis + torque * (seconds / (@inertia * pose.spin))).normalize_or_zero(),
    spin: max(pose.spin - slowing * seconds, least_spin),
  }
}
