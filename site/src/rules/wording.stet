// How the page words a distance, a dial, the wind, a set's summary and a notebook's entry.
import ./days { Day, Flag }
import ./field { Tenths, Wind }
import ./flight { fly }
import ./setup { Dial, Setup }
import ./throw_set { ThrowSet }

pub fn meters(distance: Tenths) -> Text { "{distance / 10}.{distance % 10} m" }

pub fn reading(dial: Dial, value: Int) -> Text {
  match dial {
    :tilt => "{value}°"
    :direction if value < 0 => "{-value}° left"
    :direction if value > 0 => "{value}° right"
    :direction => "0°"
    :strength => "{value} km/h"
    :spin => "{value} rpm"
  }
}

pub fn forecast(wind: Wind) -> Text {
  side = if wind.bearing == 0 { "ahead" } else { reading(:direction, wind.bearing) }
  "{wind.speed} km/h from {side}"
}

// Sums up a set that's over.
pub fn verdict(set: ThrowSet) -> Str {
  if set.score() == days.most_points { return "Every flag. A perfect set!" }
  match set.throws.count(throw => throw.flight.is_caught()) {
    0 => "No catch yet."
    1 => "One came back!"
    2 => "Two came back!"
    else => "All three came back!"
  }
}

// Names flags by their points, as in "the 10, 20 and 40".
pub fn listed(flags: [Flag]) -> Text {
  names = flags.map(flag => "{flag.points}")
  last = names.last() else return "nothing"
  if names.size == 1 { "the {last}" } else { "the {names[..names.size - 1].join(", ")} and {last}" }
}

// A throw as the notebook has it.
pub fn dials(setup: Setup) -> Text {
  "Tilt {Dial.all.map(dial => reading(dial, setup.value(dial))).join(", ")}."
}

pub fn coins(setup: Setup) -> Text {
  places = setup.taped_spots().map(spot => "the {spot.label}")
  if places.is_empty() { return "No coins." }
  "{if places.size == 1 { "A coin" } else { "Coins" }} on {places.join(" and ")}."
}

pub fn flags_passed(setup: Setup, day: Day) -> Text {
  "Passes {listed(day.flags_passed(fly(setup, day.wind)))}."
}
