// What the boomerang is doing at a moment of its flight, for the close-up's caption.
import ./flight { Flight, seconds_per_step }
import ./wing { Pose }

// A good throw begins with the first five, in this order.
pub table Act | title: Str     | explanation: Str {
  ready       | "In your hand" | "The top arm swings into the air, so it will lift more than the bottom one."
  turning     | "Turning"      | "The top arm lifts more. A spinning wing answers that by turning left."
  flattening  | "Flattening"   | "The front lifts more than the back, which lays the wing down."
  gliding     | "Gliding"      | "It's nearly flat now, so its lift points up more than sideways."
  hovering    | "Hovering"     | "Flat and slow, it hangs on its spin and drifts like a sycamore seed."
  climbing    | "Climbing"     | "It's gaining height, and drawing away from its shadow."
  level       | "Flying level" | "For the moment, it's hardly rising or sinking."
  falling     | "Falling"      | "Its lift isn't holding it up."
  caught      | "Caught"       | "Slide back through the flight to see how it got here."
  grounded    | "Landed"       | "Slide back through the flight to see what happened."
}

// The wing is upright between the first two of these tilts, and nearly flat above the third.
const least_upright_tilt = -5.0
const leaning_tilt = 35.0
const flat_tilt = 60.0

// How fast it may rise or sink, in meters a second, and still be flying level or gliding. If it
// sinks faster than the last of these, it's falling whatever else it's doing.
const level_rate = 0.5
const gliding_rate = 2.5
const plunging_rate = 5.0

// A glide that's slower than this, in meters a second, is a hover.
const hovering_speed = 5.0

// These are in degrees a second. A rate that's near 0 may be about to reverse, so it isn't named.
const least_turning_rate = 5.0
const least_flattening_rate = 2.0

// In a tight turn, the tilt can rise and fall within a step, so its rate is taken over less time.
const instant = 0.001

pub fn act_at(flight: Flight, seconds: F64) -> Act {
  if seconds >= flight.seconds() {
    return if flight.is_caught() { :caught } else { :grounded }
  }

  pose = flight.pose_at(seconds)
  tilt = pose.tilt()

  // A pose has the velocity that brought it there, so this step's is that of its end.
  step = flight.step_at(seconds)
  start = flight.path[step]
  end = flight.path.get(step + 1) else start
  next = flight.path.get(step + 2) else end
  climb = end.velocity.z

  flattening = (flight.pose_at(seconds + instant).tilt() - tilt) / instant
  leftward = min(bend(start, end), bend(end, next)) / seconds_per_step

  if climb < -plunging_rate { return :falling }
  if least_upright_tilt <= tilt < leaning_tilt and leftward > least_turning_rate { return :turning }
  if tilt > flat_tilt and climb.abs() < gliding_rate {
    return if pose.velocity.length() < hovering_speed { :hovering } else { :gliding }
  }

  if leaning_tilt <= tilt <= flat_tilt and flattening > least_flattening_rate { return :flattening }
  if climb > level_rate { :climbing } else if climb < -level_rate { :falling } else { :level }
}

// The degrees by which the shadow's track bends to the left, from one step to the next.
fn bend(earlier: Pose, later: Pose) -> F64 {
  (from, to) = (earlier.velocity.xy(), later.velocity.xy())
  from.cross(to).atan2(from.dot(to)).to_degrees()
}
