// The field from above, with every throw of the set and the coach's trial plotted on it.
import vectors { vec2 }
import ../game
import ../paint/props
import ../rules/days { Flag, ring_radius }
import ../rules/field { Place, catching_distance, in_meters }
import ../rules/flight { Flight }
import ../rules/wing { Pose }

const margin = 4.5

// The square of the field that's shown, in meters.
data Frame { center: Place, side: F64 }

live trial: Flight? = game.notes?.advice?.trial.flight
live frame = frame_around(plotted_places())

fn plotted_places() -> List<Place> {
  var places = Flag.all.map(flag => game.set.day.place_of(flag))
  for throw in game.shown_set.throws { places.append(places_of(throw.flight.path)) }
  if game.shown is some(throw) { places.append(places_of(throw.flight.path)) }
  if @trial is some(flown) { places.append(places_of(flown.path)) }
  places
}

fn places_of(poses: [Pose]) -> List<Place> { poses.map(pose => pose.position.xy()) }

// The frame always takes in the player's spot.
fn frame_around(places: [Place]) -> Frame {
  var low = vec2(0.0, 0.0), high = vec2(0.0, 0.0)
  for place in places {
    low = low.min(place)
    high = high.max(place)
  }

  Frame { center: low.mix(high, 0.5), side: (high - low).max_abs_component() + 2.0 * margin }
}

// The plan's units are meters, but its y runs down the page.
fn points_of(poses: [Pose]) -> Text {
  poses.map(pose => "{pose.position.x.to_fixed(1)},{(-pose.position.y).to_fixed(1)}").join(" ")
}

pub view Plan() {
  live corner = vec2(@frame.center.x, -@frame.center.y) - vec2(@frame.side, @frame.side) / 2.0

  <figure class="plan">
    <svg
      viewBox="{@corner.x} {@corner.y} {@frame.side} {@frame.side}"
      role="img"
      aria-label="The throws, seen from above"
    >
      for meters in 10..=60 by 10 { <circle class="distance" r={meters}/> }
      <circle class="home" r={in_meters(catching_distance)}/>
      for flag in Flag.all { <Ring flag={flag}/> }
      for index, throw in game.shown_set.throws key index {
        <polyline class="earlier" points={points_of(throw.flight.path)}/>
      }
      if @trial is some(flown) {
        <polyline class="trial" points={points_of(flown.path)}/>
        <circle class="trial-end" cx={flown.end().x} cy={-flown.end().y} r={@frame.side / 80.0}/>
      }
      if game.shown is some(throw) { <Latest flight={throw.flight}/> }
      if game.is_aiming {
        aim = field.toward(flight.heading(game.setup, game.set.day.wind)) * 9.0
        <line class="aim" x2={aim.x} y2={-aim.y}/>
      }
    </svg>
    <figcaption>
      "Lines 10 m apart"
      if @trial is not none { <span class="key">"coach's trial"</span> }
    </figcaption>
  </figure>
}

view Ring(flag: Flag) {
  place = game.set.day.place_of(flag)
  is_scored = game.shown_set.has_scored(flag)

  <g class="ring" class.scored={is_scored} class.chosen={game.lesson_flag == some(flag)}>
    <circle cx={place.x} cy={-place.y} r={ring_radius} fill={props.color(flag)}/>
    <text x={place.x} y={-place.y}>
      if is_scored { "✓" } else { {flag.points} }
    </text>
  </g>
}

view Latest(flight: Flight) {
  here = flight.pose_at(game.playhead).position

  <polyline class="latest" points={points_of(flight.until(game.playhead))}/>
  <circle class="latest-end" cx={here.x} cy={-here.y} r={@frame.side / 60.0}/>
}
