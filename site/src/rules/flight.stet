// A whole flight, from the hand to the catch or the grass. The same setup in the same wind always
// flies the same way, which is what makes the coach's trials worth trusting.
import math { tau }
import ./field { Place, Tenths, Wind, catching_distance, in_tenths, up }
import ./setup { Setup }
import ./wing { Pose, Wing }

pub const seconds_per_step = 0.02

// No throw stays up for nearly this long. The limit only makes sure that the loop ends.
const most_steps = 2000

const release_height = 1.7
const release_angle = 12.0
const highest_catch = 1.9
const lowest_catch = 1.0

// The player can't catch the boomerang on its way out.
const steps_before_catch = 52

// `path` has a pose for every step.
pub type Flight { pub readonly path: List<Pose> }
  claim @path.size > 0

spec fn can_be_taken(pose: Pose) -> Bool { meters_away(pose) <= 3.0 and pose.position.z <= 1.9 }

spec fn ends_properly(flight: Flight) -> Bool {
  opaque

  poses = flight.path
  last = poses[poses.size - 1]

  // It ends on the grass, or within reach on its way back. That the limit on steps is never met is
  // only tested.
  (last.position.z <= 0.0 or (can_be_taken(last) and poses.size > 52) or poses.size > 2000)
    // It never flies on through the grass.
    and every step in 1..poses.size - 1 { not (poses[step].position.z <= 0.0) }
    // The player never lets it go by, once it has come back within reach.
    and every step in 52..poses.size {
      if can_be_taken(poses[step]) { can_be_taken(last) }
    }
}

pub fn fly(setup: Setup, wind: Wind) -> Flight {
  claim ends_properly(result)
  claim never panics

  (wing, air) = (Wing.of(setup), wind.velocity())
  var pose = launch(setup, wind, release_angle.to_radians())
  var path: List<Pose> = [pose]
  for step in 0..most_steps {
    invariant path.size == step + 1 and identical(path[step], pose)
    invariant every earlier in 1..path.size { not (path[earlier].position.z <= 0.0) }
    invariant every earlier in steps_before_catch..path.size {
      if can_be_taken(path[earlier]) { can_be_taken(pose) }
    }

    next = wing.advance(pose, air, seconds_per_step)
    if step >= steps_before_catch and is_moment_to_catch(pose, next) { break }
    pose = next
    path.push(pose)
    if pose.position.z <= 0.0 { break }
  }

  Flight { path }
}

// The bearing on which the boomerang leaves the hand.
pub fn heading(setup: Setup, wind: Wind) -> F64 { F64(wind.bearing) + F64(setup.value(:direction)) }

// The boomerang before the arm swings up, when its tilt is exactly the dial's.
pub fn in_hand(setup: Setup, wind: Wind) -> Pose { launch(setup, wind, 0.0) }

// The throw is right-handed, so an upright boomerang's lift is to the left. `climb` is in radians.
fn launch(setup: Setup, wind: Wind, climb: F64) -> Pose {
  ahead = field.on_ground(field.toward(heading(setup, wind)))
  left = up.cross(ahead)
  tilt = F64(setup.value(:tilt)).to_radians()
  forward = ahead * climb.cos() + up * climb.sin()
  Pose {
    position: up * release_height,
    velocity: forward * field.meters_a_second(setup.value(:strength)),
    axis: left * tilt.cos() + forward.cross(left) * tilt.sin(),
    spin: F64(setup.value(:spin)) * tau / 60.0,
  }
}

fn is_within_reach(pose: Pose) -> Bool {
  claim result == can_be_taken(pose)

  pose.position.z <= highest_catch and in_tenths(pose.position.xy().length()) <= catching_distance
}

// Once it's within reach, the player waits for as long as it's still coming nearer, unless it's
// about to drop too low or to rise out of reach again.
fn is_moment_to_catch(pose: Pose, next: Pose) -> Bool {
  is_leaving = pose.position.xy().dot(pose.velocity.xy()) > 0.0
  is_within_reach(pose)
    and (is_leaving or pose.position.z <= lowest_catch or not is_within_reach(next))
}

pub fn Flight.last_pose(self) -> Pose { @path[@path.size - 1] }

pub fn Flight.end(self) -> Place { @last_pose().position.xy() }

// How far from the player's spot the flight ends.
pub fn Flight.miss(self) -> Tenths {
  spec meters = meters_at_end(self)
  claim if meters <= 1000.0 { -1e-9 <= F64(result) / 10.0 - meters <= 0.1 + 1e-9 }

  in_tenths(@end().length())
}

pub fn Flight.is_caught(self) -> Bool {
  claim result == (meters_at_end(self) <= 3.0)

  @miss() <= catching_distance
}

// A flight that reads as closer really did end nearer to the player.
pub proof fn less_miss_is_nearer(a: Flight, b: Flight) {
  claim if a.miss() < b.miss() and meters_at_end(b) <= 1000.0 {
    meters_at_end(a) < meters_at_end(b)
  }

  field.fewer_tenths_is_nearer(meters_at_end(a), meters_at_end(b))
}

// The claims measure over the ground for themselves, and spell out the rules' numbers, so that they
// don't share a mistake with the code.
pub spec fn meters_between(pose: Pose, x: F64, y: F64) -> F64 {
  (across, along) = (pose.position.x - x, pose.position.y - y)
  (across * across + along * along).sqrt()
}

spec fn meters_away(pose: Pose) -> F64 {
  (pose.position.x * pose.position.x + pose.position.y * pose.position.y).sqrt()
}

pub spec fn meters_at_end(flight: Flight) -> F64 { meters_away(flight.path[flight.path.size - 1]) }

pub fn Flight.seconds(self) -> F64 { F64(@path.size - 1) * seconds_per_step }

// The greatest distance from the player, over the ground.
pub fn Flight.range(self) -> F64 { @greatest(pose => pose.position.xy().length()) }

pub fn Flight.height(self) -> F64 { @greatest(pose => pose.position.z) }

// Whether it went up nearly as much as it went out.
pub fn Flight.is_steep(self) -> Bool { @height() > 0.6 * @range() }

fn Flight.greatest(self, measure: fn(Pose) -> F64) -> F64 {
  var most = 0.0
  for pose in @path { most = max(most, measure(pose)) }

  most
}

// The place in `path` of the last pose that has been reached by a time.
pub fn Flight.step_at(self, seconds: F64) -> Int {
  (seconds / seconds_per_step).floor().to_int_clamped(0, @path.size - 1)
}

// The pose at any time, which may be between two steps. After the end, it's the last pose.
pub fn Flight.pose_at(self, seconds: F64) -> Pose {
  steps = max(seconds, 0.0) / seconds_per_step
  step = @step_at(seconds)
  next = @path.get(step + 1) else return @last_pose()
  (pose, share) = (@path[step], steps - F64(step))
  Pose {
    ..pose,
    position: pose.position.mix(next.position, share),
    axis: pose.axis.mix(next.axis, share).normalize_or_zero(),
  }
}

// The poses of the first `seconds` of the flight.
pub fn Flight.until(self, seconds: F64) -> [Pose] {
  @path[..=(seconds / seconds_per_step).round().to_int_clamped(0, @path.size - 1)]
}
