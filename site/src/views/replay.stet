// A flight taken apart: the wing at one moment, and the height and tilt at every moment.
import ../game
import ../rules/field { Wind }
import ../rules/flight { Flight }
import ../rules/wing { Pose }

// The chart's size in its own units, and the height in meters that it has room for at the least.
const chart_width = 260.0
const chart_height = 76.0
const least_ceiling = 8.0

// What the boomerang is doing, in the order that a good throw does it.
table Act    | title: Str     | explanation: Str {
  ready      | "In your hand" | "The top arm swings into the air, so it will lift more than the bottom one."
  turning    | "Turning"      | "The top arm lifts more. A spinning wing answers that by turning left."
  flattening | "Flattening"   | "The front lifts more than the back, which slowly lays the wing down."
  gliding    | "Gliding"      | "It's nearly flat now, so its lift holds it up and hardly turns it."
  hovering   | "Hovering"     | "Flat and slow, it hangs on its spin and drifts like a sycamore seed."
  falling    | "Falling"      | "Its lift isn't holding it up."
  caught     | "Caught"       | "Slide back through the flight to see how it got here."
  grounded   | "Landed"       | "Slide back through the flight to see what happened."
}

fn act_at(flight: Flight, seconds: F64) -> Act {
  if seconds >= flight.seconds() {
    return if flight.is_caught() { :caught } else { :grounded }
  }

  pose = flight.pose_at(seconds)
  if pose.velocity.z < -5.0 or pose.tilt() < -5.0 { return :falling }
  if pose.tilt() < 35.0 { return :turning }
  if pose.tilt() < 62.0 { return :flattening }
  if pose.velocity.length() < 5.0 { :hovering } else { :gliding }
}

pub view Replay() {
  wind = game.round.day.wind

  <div class="replay">
    if game.on_field is some(throw) {
      pose = throw.flight.pose_at(game.playhead)
      <CloseUp pose={pose} wind={wind} act={act_at(throw.flight, game.playhead)}/>
    } else {
      <CloseUp pose={flight.in_hand(game.setup, wind)} wind={wind} act={:ready}/>
    }
    if game.shown is some(throw) {
      <Heights flight={throw.flight}/>
    } else {
      <p class="blank">"The flight's height and tilt will be plotted here."</p>
    }
  </div>
}

// The disc from behind, with an arrow for the lift at each of several places across it.
view CloseUp(pose: Pose, wind: Wind, act: Act) {
  air = pose.airflow(wind.velocity())

  <div class="close-up">
    <svg viewBox="-50 -50 100 100" aria-hidden="true">
      <line class="level" y1="-44" y2="44"/>
      <g transform="rotate({pose.tilt().to_fixed(1)}) translate(12 0)">
        for station in -3..=3 {
          length = 6.0 + 36.0 * air.share_of_lift(F64(station) / 3.0)
          <path class="lift" d="M0 {-station * 10} h{-length} l4 -3 m0 6 l-4 -3"/>
        }
        <line class="disc" y1="-33" y2="33"/>
      </g>
    </svg>
    <p>
      <strong>"{act.title}, tilted {pose.tilt().round().to_int_clamped(-90, 90)}°"</strong>
      {act.explanation}
    </p>
  </div>
}

view Heights(flight: Flight) {
  live ceiling = max(flight.height() * 1.15, least_ceiling)
  live seen = if game.is_flying { game.playhead } else { flight.seconds() }

  fn spot(seconds: F64) -> (F64, F64) {
    height = max(flight.pose_at(seconds).position.z, 0.0)
    (chart_width * seconds / flight.seconds(), chart_height * (1.0 - height / @ceiling))
  }

  fn hill() -> Text {
    List
      .filled_by(81, i => spot(@seen * F64(i) / 80.0))
      .map(((x, y)) => "{x.to_fixed(1)},{y.to_fixed(1)}")
      .join(" ")
  }

  <svg
    class="heights"
    viewBox="-8 0 {chart_width + 16.0} {chart_height + 6.0}"
    role="img"
    aria-label="Height over time"
  >
    <polygon points="0,{chart_height} {hill()} {spot(@seen).0},{chart_height}"/>
    <line class="ground" x2={chart_width} y1={chart_height} y2={chart_height}/>
    for tick in 0..=14 {
      seconds = flight.seconds() * F64(tick) / 14.0
      if seconds > @seen + 0.001 { continue }
      (x, y) = spot(seconds)
      <line
        class="tick"
        y1="-6"
        y2="6"
        transform="translate({x} {y}) rotate({flight.pose_at(seconds).tilt()})"
      />
    }
    <circle cx={spot(game.playhead).0} cy={spot(game.playhead).1} r="4"/>
  </svg>
  <input
    type="range"
    aria-label="Replay"
    aria-valuetext="{game.playhead.to_fixed(1)} seconds"
    min="0"
    max="100"
    disabled={game.is_flying}
    value={(100.0 * game.playhead / flight.seconds()).round().to_int_clamped(0, 100)}
    on.input={game.rewind_to(F64(value) / 100.0)}
  />
  <p class="figures">
    if game.is_flying {
      "{game.playhead.to_fixed(1)} s"
    } else {
      "{flight.range().to_fixed(0)} m out, {flight.height().to_fixed(0)} m up, {flight.seconds().to_fixed(1)} s"
      <span>"Slide to replay"</span>
    }
  </p>
}
