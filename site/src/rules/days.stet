// The days that can be played. Each has its own wind and its own flags.
import json { Json }
import vectors { vec2 }
import ./field { Place, Tenths, Wind }
import ./flight { Flight, meters_at_end, meters_between, seconds_per_step }

// A flight passes a flag when its shadow crosses the ring around it, at any height.
pub const ring_radius = 2.5

// SPEC.md calls these markers. The code says flag, as the page does.
pub table Flag | points: Int {
  yellow       | 10
  orange       | 20
  red          | 30
  purple       | 40
  blue         | 50
}

pub Flag is Json

pub const most_points = 150

claim Flag.all.sum(flag => flag.points) == most_points

// One star is for any score, two for more than half of the points, and three for all of them.
pub fn stars_for(score: Int) -> Int {
  if score == most_points { 3 } else if 2 * score > most_points { 2 } else { min(score, 1) }
}

expect [0, 10, 70, 80, 140, 150].map(stars_for) == [0, 1, 1, 2, 2, 3]

pub table Day | title: Str    | wind: Wind {
  first_light | "First light" | Wind { bearing: 0, speed: 7 }
  sea_breeze  | "Sea breeze"  | Wind { bearing: -22, speed: 9 }
  still_noon  | "Still noon"  | Wind { bearing: 18, speed: 5 }
  rain_coming | "Rain coming" | Wind { bearing: -8, speed: 12 }
  golden_hour | "Golden hour" | Wind { bearing: 14, speed: 10 }
  last_light  | "Last light"  | Wind { bearing: -14, speed: 14 }
}

pub Day is Json

// Where the flags stand, from the one that's worth least to the one that's worth most.
table layout(day: Day) -> [(Int, Int); 5] {
  :first_light => [(12, 13), (0, 21), (-10, 12), (21, 8), (12, 29)]
  :sea_breeze  => [(12, 9), (-8, 18), (13, 21), (8, 29), (-2, 33)]
  :still_noon  => [(9, 12), (22, 10), (-3, 20), (17, 20), (9, 25)]
  :rain_coming => [(5, 13), (19, 8), (2, 28), (-15, 28), (-3, 37)]
  :golden_hour => [(19, 9), (10, 10), (22, 24), (12, 33), (3, 34)]
  :last_light  => [(16, 10), (12, 19), (-7, 25), (8, 33), (-17, 34)]
}

pub fn Day.place_of(self, flag: Flag) -> Place {
  (x, y) = layout(self)[Int(flag)]
  vec2(F64(x), F64(y))
}

// The day after this one. After the last comes the first again.
pub fn Day.next(self) -> Day { Day.all[(Int(self) + 1) % Day.all.size] }

// When the flight first enters the flag's ring.
pub fn Day.seconds_to_pass(self, flight: Flight, flag: Flag) -> F64? {
  place = @place_of(flag)
  step = try flight.path.find_where(pose => (pose.position.xy() - place).length() <= ring_radius)
  F64(step) * seconds_per_step
}

pub fn Day.is_passed(self, flight: Flight, flag: Flag) -> Bool {
  spec pole = @place_of(flag)
  claim result == any pose in flight.path { meters_between(pose, pole.x, pole.y) <= 2.5 }

  @seconds_to_pass(flight, flag) is not none
}

pub fn Day.flags_passed(self, flight: Flight) -> List<Flag> {
  Flag.all.filter(flag => @is_passed(flight, flag))
}

pub fn Day.is_won(self, flight: Flight, flag: Flag) -> Bool {
  claim result == (meters_at_end(flight) <= 3.0 and @is_passed(flight, flag))

  flight.is_caught() and @is_passed(flight, flag)
}

// How far the flight's shadow stayed outside the flag's ring.
pub fn Day.gap(self, flight: Flight, flag: Flag) -> Tenths {
  claim (result == 0) == @is_passed(flight, flag)

  place = @place_of(flag)
  var nearest = F64.infinity()
  for step, pose in flight.path {
    invariant not nearest.is_nan()
    invariant (nearest <= 2.5)
      == any earlier in flight.path[..step] { meters_between(earlier, place.x, place.y) <= 2.5 }

    distance = (pose.position.xy() - place).length()
    if distance < nearest { nearest = distance }
  }

  field.in_tenths(nearest - ring_radius)
}
