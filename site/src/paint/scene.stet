// One picture of the field.
import vectors { vec2 }
import ../game
import ../rules/days { Flag }
import ../rules/field { Vector, on_ground, up }
import ../rules/flight
import ../rules/setup { Setup }
import ../rules/throw_set { Throw, ThrowSet }
import ./boomerang { Disc }
import ./brush { Brush }
import ./landscape
import ./light
import ./people
import ./props { Standing }

const windsock_place = vec2(12.0, -1.0)

// The camera has to keep these points in view. `flown` is the throw that's being shown, if any.
pub fn points_of_interest(set: ThrowSet, flown: Throw?) -> List<Vector> {
  var points: List<Vector> = [
    on_ground(vec2(-4.5, -1.0)),
    on_ground(windsock_place + vec2(1.0, 0.0)),
  ]
  for flag in Flag.all {
    for side in [-2.0, 2.0] {
      points.push(on_ground(set.day.place_of(flag) + vec2(side, 0.0)))
    }
  }

  throw = flown else return points
  for pose in throw.flight.path {
    points.extend([pose.position, on_ground(pose.position.xy())])
  }

  points
}

// `clock` is in seconds, and moves whatever the wind moves.
pub fn paint(brush: Brush, clock: F64) {
  day = game.set.day
  landscape.paint(brush, light.of(day), day.wind, clock)
  props.paint_chalk(brush)
  if game.lesson_flag is some(flag) { props.paint_halo(brush, day.place_of(flag)) }
  for flag in Flag.all {
    brush.faded(opacity(flag), () => {
      props.paint_ring(brush, flag, day.place_of(flag), standing(flag))
    })
  }

  if game.is_aiming {
    props.paint_aim(brush, day.wind, flight.heading(game.setup, day.wind))
  }

  if game.on_field is some(throw) { paint_under_flight(brush, throw) }
  for flag in Flag.all.sorted_by(flag => -day.place_of(flag).y) {
    brush.faded(opacity(flag), () => {
      props.paint_flag(brush, flag, day.place_of(flag), standing(flag), clock)
    })
  }

  props.paint_windsock(brush, windsock_place, day.wind, clock)
  if game.on_field is some(throw) { paint_flight(brush, throw) } else { paint_wind_up(brush) }
  landscape.paint_thistledown(brush, day.wind, clock)
}

// In a lesson, the other flags fade.
fn opacity(flag: Flag) -> F64 {
  if game.lesson_flag is some(chosen) and chosen != flag { 0.45 } else { 1.0 }
}

fn standing(flag: Flag) -> Standing {
  if game.shown_set.has_scored(flag) { return :scored }
  if game.is_flying and game.passed.has(flag) { :passed } else { :open }
}

fn paint_under_flight(brush: Brush, throw: Throw) {
  day = game.set.day
  for flag in game.passed {
    age = game.playhead - (day.seconds_to_pass(throw.flight, flag) else continue)
    if game.is_flying {
      props.paint_ripple(brush, day.place_of(flag), age, props.color(flag))
    }
  }

  boomerang.paint_track(brush, throw.flight.until(game.playhead))
  if not is_in_hand(throw) {
    boomerang.paint_shadow(brush, Disc.in_flight(throw.flight, game.playhead, brush.camera))
  }
}

fn paint_wind_up(brush: Brush) {
  people.paint(brush, people.coach_stance(false), people.coach)
  paint_held(brush, people.ready, game.setup)
}

// The player holds the boomerang by its trailing tip, at the tilt that it's set to.
fn paint_held(brush: Brush, stance: people.Stance, setup: Setup) {
  boomerang.paint(brush, Disc.held(flight.in_hand(setup, game.set.day.wind), stance.grip()), setup)
  people.paint(brush, stance, people.player)
}

fn paint_flight(brush: Brush, throw: Throw) {
  stance = people.player_stance(throw.flight, game.playhead)
  disc = Disc.in_flight(throw.flight, game.playhead, brush.camera)
  is_in_front = disc.center.y > stance.place.y - 0.5
  boomerang.paint_ribbon(brush, throw.flight.until(game.playhead))
  people.paint(brush, people.coach_stance(is_in_hand(throw)), people.coach)
  if is_in_hand(throw) { return paint_held(brush, stance, throw.setup) }
  if not is_in_front { people.paint(brush, stance, people.player) }
  if game.playhead < throw.flight.seconds() { boomerang.paint_blur(brush, disc) }
  boomerang.paint(brush, disc, throw.setup)
  if is_in_front { people.paint(brush, stance, people.player) }
}

fn is_in_hand(throw: Throw) -> Bool {
  throw.flight.is_caught() and game.playhead >= throw.flight.seconds()
}
