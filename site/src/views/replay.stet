// A flight taken apart: the wing at one moment, and the height and tilt at every moment.
import ../game
import ../rules/act { Act, act_at }
import ../rules/field { Wind }
import ../rules/flight { Flight }
import ../rules/wing { Pose }

// The chart's size in its own units, and the height in meters that it has room for at the least.
const chart_width = 260.0
const chart_height = 76.0
const least_ceiling = 8.0

pub view Replay() {
  wind = game.set.day.wind

  <div class="replay">
    if game.on_field is some(throw) {
      pose = throw.flight.pose_at(game.playhead)
      <CloseUp pose={pose} wind={wind} act={act_at(throw.flight, game.playhead)}/>
    } else {
      <CloseUp pose={flight.in_hand(game.setup, wind)} wind={wind} act={:ready}/>
    }
    if game.shown is some(throw) {
      <Heights flight={throw.flight}/>
    } else {
      <p class="blank">"The flight's height and tilt will be plotted here."</p>
    }
  </div>
}

// The disc from behind, with an arrow for the lift at each of several places across it.
view CloseUp(pose: Pose, wind: Wind, act: Act) {
  air = pose.airflow(wind.velocity())

  <div class="close-up">
    <svg viewBox="-50 -50 100 100" aria-hidden="true">
      <line class="level" y1="-44" y2="44"/>
      <g transform="rotate({pose.tilt().to_fixed(1)}) translate(12 0)">
        for station in -3..=3 {
          length = 6.0 + 36.0 * air.share_of_lift(F64(station) / 3.0)
          <path class="lift" d="M0 {-station * 10} h{-length} l4 -3 m0 6 l-4 -3"/>
        }
        <line class="disc" y1="-33" y2="33"/>
      </g>
    </svg>
    <p>
      <strong>"{act.title}, tilted {pose.tilt().round().to_int_clamped(-90, 90)}°"</strong>
      {act.explanation}
    </p>
  </div>
}

view Heights(flight: Flight) {
  live ceiling = max(flight.height() * 1.15, least_ceiling)
  live seen = if game.is_flying { game.playhead } else { flight.seconds() }

  fn spot(seconds: F64) -> (F64, F64) {
    height = max(flight.pose_at(seconds).position.z, 0.0)
    (chart_width * seconds / flight.seconds(), chart_height * (1.0 - height / @ceiling))
  }

  fn hill() -> Text {
    List
      .filled_by(81, i => spot(@seen * F64(i) / 80.0))
      .map(((x, y)) => "{x.to_fixed(1)},{y.to_fixed(1)}")
      .join(" ")
  }

  <svg
    class="heights"
    viewBox="-8 0 {chart_width + 16.0} {chart_height + 6.0}"
    role="img"
    aria-label="Height over time"
  >
    <polygon points="0,{chart_height} {hill()} {spot(@seen).0},{chart_height}"/>
    <line class="ground" x2={chart_width} y1={chart_height} y2={chart_height}/>
    for tick in 0..=14 {
      seconds = flight.seconds() * F64(tick) / 14.0
      if seconds > @seen + 0.001 { continue }
      (x, y) = spot(seconds)
      <line
        class="tick"
        y1="-6"
        y2="6"
        transform="translate({x} {y}) rotate({flight.pose_at(seconds).tilt()})"
      />
    }
    <circle cx={spot(game.playhead).0} cy={spot(game.playhead).1} r="4"/>
  </svg>
  <input
    type="range"
    aria-label="Replay"
    aria-valuetext="{game.playhead.to_fixed(1)} seconds"
    min="0"
    max="100"
    disabled={game.is_flying}
    value={(100.0 * game.playhead / flight.seconds()).round().to_int_clamped(0, 100)}
    on.input={game.replay(F64(value) / 100.0)}
  />
  <p class="figures">
    if game.is_flying {
      "{game.playhead.to_fixed(1)} s"
    } else {
      "{flight.range().to_fixed(0)} m out, {flight.height().to_fixed(0)} m up, {flight.seconds().to_fixed(1)} s"
      <span>"Slide to replay"</span>
    }
  </p>
}
