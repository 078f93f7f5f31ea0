// What the coach says. Her comments only describe a flight. A recommendation can only be worded
// from an Advice, which comes with its trial.
import ./coach { Advice }
import ./days { Day, Flag }
import ./field { Place, Wind }
import ./flight { Flight, fly, meters_at_end }
import ./setup { Dial, Setup }
import ./throw_set { Throw, ThrowSet }
import ./wording { listed, meters, reading }

pub table outlook(day: Day) -> Str {
  :first_light => "A gentle breeze from straight ahead. There's no kinder wind to learn in."
  :sea_breeze  => "It's freshened, and swung to the left. Your direction swings round with it."
  :still_noon  => "Hardly a breath. Today the boomerang has to do all of the coming back itself."
  :rain_coming => "A stiff wind, which will carry a long hover straight over your head."
  :golden_hour => "A steady wind, and the best flags are a long way out."
  :last_light  => "The strongest wind of all. Any catch tonight is a good one."
}

pub fn headline(flight: Flight) -> Text {
  if flight.is_caught() { return "Caught, {meters(flight.miss())} from your spot" }
  "Down {meters(flight.miss())} away, {whereabouts(flight.end())}"
}

const compass_points: List<Text> = [
  "in front of you", "ahead on your right", "to your right", "behind on your right",
  "behind you", "behind on your left", "to your left", "ahead on your left",
]

fn whereabouts(place: Place) -> Str {
  eighths = (field.bearing_of(place) / 45.0).round().to_int_clamped(-4, 4)
  compass_points[eighths.floor_mod(8)]
}

// The kinds of flight, and what the coach makes of each.
pub table Shape | comment: Str {
  hovered_home  | "Out, round, flat, and down into your hands. That's how it's done."
  came_in_fast  | "It was still travelling when it reached you. Good hands!"
  popped_up     | "A steep way to do it, but it did come back."
  dived         | "It met the grass before it could finish its turn."
  soared        | "Its lift pointed at the sky, so it climbed steeply and then swooped."
  came_close    | "So nearly. That was a proper loop, and just out of reach."
  blew_past     | "It came round, and then the wind carried it past you."
  flew_past     | "It came round, and flew on past you."
  fell_short    | "It turned, but came down before the wind could bring it home."
  went_wide     | "It came round, but not to where you're standing."
}

// Directions are measured from the wind, so a calm from the same bearing keeps the throw's heading.
spec fn needs_wind_to_go_past(setup: Setup, wind: Wind) -> Bool {
  calm = fly(setup, Wind { bearing: wind.bearing, speed: 0 })
  end = calm.path[calm.path.size - 1].position
  bearing = F64(wind.bearing).to_radians()
  meters_at_end(calm) <= 3.0 or end.x * bearing.sin() + end.y * bearing.cos() > 0.0
}

pub fn shape_of(throw: Throw, day: Day) -> Shape {
  // The wind is blamed only if, without it, the throw would be caught or would end upwind.
  claim if result == :blew_past { needs_wind_to_go_past(throw.setup, day.wind) }
  claim if result == :flew_past { not needs_wind_to_go_past(throw.setup, day.wind) }

  flight = throw.flight
  if flight.is_caught() {
    if flight.is_steep() { return :popped_up }
    return if flight.last_pose().velocity.length() < 5.0 { :hovered_home } else { :came_in_fast }
  }

  if flight.seconds() < 3.0 { return :dived }
  if flight.is_steep() { return :soared }
  if flight.miss() <= 2 * field.catching_distance { return :came_close }
  into_wind = field.toward(F64(day.wind.bearing))
  upwind = flight.end().normalize_or_zero().dot(into_wind)
  if upwind > 0.5 { return :fell_short }
  was_upwind = flight.path.any(pose => pose.position.xy().dot(into_wind) > 0.0)
  if not (upwind < -0.5 and was_upwind) { return :went_wide }

  // A path can't show what the wind did, so she tries the same throw without it.
  calm = fly(throw.setup, Wind { ..day.wind, speed: 0 })
  if calm.is_caught() or calm.end().dot(into_wind) > 0.0 { :blew_past } else { :flew_past }
}

// What a throw did about the flags. `set` is the one that it's in.
pub fn about_flags(throw: Throw, set: ThrowSet) -> Text {
  passed = set.day.flags_passed(throw.flight)
  if passed.is_empty() { return "It passed no flags." }
  if not throw.flight.is_caught() {
    return "It passed {listed(passed)}, but only a catch scores."
  }

  if throw.scored.is_empty() { return "It passed {listed(passed)}, which you already had." }
  "That scores {listed(throw.scored)}."
}

// What a lesson's throw did about its flag.
pub fn about_gap(flight: Flight, day: Day, flag: Flag) -> Text {
  ending = if day.is_won(flight, flag) { " That wins the {flag.points}!" } else { "" }
  "It {at_ring(flight, day, flag)}.{ending}"
}

fn at_ring(flight: Flight, day: Day, flag: Flag) -> Text {
  gap = day.gap(flight, flag)
  if gap == 0 { "passed the ring with no gap" } else { "missed the ring by a gap of {meters(gap)}" }
}

// How near a flight came to the nearest ring that it missed and that's still to be won.
pub fn nearest_miss(flight: Flight, set: ThrowSet) -> Text? {
  gaps = Flag.all
    .filter(flag => not set.has_scored(flag) and not set.day.is_passed(flight, flag))
    .map(flag => (flag, set.day.gap(flight, flag)))
  (flag, gap) = try gaps.min_by(((_, distance)) => distance)
  "You missed the ring of the {flag.points} by {meters(gap)}."
}

table nudge(dial: Dial, is_raised: Bool) -> Str {
  :tilt      | true  => "Lean it over more"
  :tilt      | false => "Hold it more upright"
  :direction | true  => "Aim further right"
  :direction | false => "Aim further left"
  :strength  | true  => "Throw harder"
  :strength  | false => "Throw more gently"
  :spin      | true  => "Give it more spin"
  :spin      | false => "Give it less spin"
}

// `setup` is that of the throw which the advice follows.
pub fn recommendation(advice: Advice, setup: Setup) -> Text {
  match advice.change {
    :turn(dial, value) => {
      before = setup.value(dial)
      "{nudge(dial, value > before)}: {reading(dial, value)} instead of {reading(dial, before)}."
    }
    :tape(spot) => "Tape a coin to the {spot.label}."
    :peel(spot) => "Take the coin off the {spot.label}."
  }
}

pub fn evidence(advice: Advice) -> Text {
  flight = advice.trial.flight
  outcome = if flight.is_caught() { "near enough to catch" } else { "closer but not a catch yet" }
  "My trial with just that change ended {meters(flight.miss())} away, {outcome}."
}

pub fn lesson_evidence(advice: Advice, day: Day, flag: Flag) -> Text {
  flight = advice.trial.flight
  ending = if flight.is_caught() { "was caught" } else { "ended" }
  "My trial {at_ring(flight, day, flag)}, and {ending} {meters(flight.miss())} away."
}
