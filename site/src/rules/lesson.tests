import random
import ./coach { advise, climbs_steeply, listed_trials }
import ./setup { any_setup, setup_of }
import ./throw_set { ThrowSet }

// The gap, and how far away the throw ends.
fn figures(day: Day, flag: Flag, chosen: Setup) -> (Int, Int) {
  flight = fly(chosen, day.wind)
  (day.gap(flight, flag), flight.miss())
}

test "a lesson leads the opening throw to the 50, by the ring first and the catch second" {
  var chosen = Setup()
  expect figures(:first_light, :blue, chosen) == (136, 201)
  steps: List<(setup.Change, Int, Int)> = [
    (:turn(:tilt, 2), 18, 83), (:turn(:strength, 108), 0, 40), (:tape(:trailing_root), 0, 30),
  ]
  for (change, gap, miss) in steps {
    advice = advise_on(:first_light, :blue, chosen) else panic("no advice")
    chosen = advice.trial.setup
    expect advice.change == change and figures(:first_light, :blue, chosen) == (gap, miss)
  }

  expect advise_on(:first_light, :blue, chosen) is none
}

test "in a lesson, the coach gives up a catch to reach the ring" {
  caught = setup_of(12, 63, 88, 620)
  expect figures(:first_light, :blue, caught) == (59, 7)
  advice = advise_on(:first_light, :blue, caught) else panic("no advice")
  expect advice.change == :tape(:trailing_tip)
  expect figures(:first_light, :blue, advice.trial.setup) == (0, 53)
}

test "in a lesson, the coach keeps a ring that her advice in a set would give up" {
  expect figures(:rain_coming, :yellow, Setup()) == (0, 247)
  advice = advise_on(:rain_coming, :yellow, Setup()) else panic("no advice")
  expect advice.change == :turn(:strength, 60)
  expect figures(:rain_coming, :yellow, advice.trial.setup) == (0, 150)
  expect advise(ThrowSet(:rain_coming), Setup())?.change == some(:turn(:tilt, 8))
}

test "in a lesson, the coach has no advice if every closer trial loses the ring" {
  stuck = setup_of(38, 63, 106, 380)
  expect figures(:sea_breeze, :yellow, stuck) == (0, 144)
  expect advise_on(:sea_breeze, :yellow, stuck) is none
  expect advise(ThrowSet(:sea_breeze), stuck) is not none
}

// Widens the ring by a tenth at a time, until the shadow is inside it.
fn plain_gap(trial: Throw, day: Day, flag: Flag) -> Int {
  pole = day.place_of(flag)
  distances =
    trial.flight.path.map(pose => (pose.position.x - pole.x).hypot(pose.position.y - pole.y))
  nearest = distances.min() else panic("no path")
  var tenths = 0
  while nearest > 2.5 + F64(tenths) / 10.0 { tenths += 1 }

  tenths
}

// A plain coach, who measures gaps and judges steepness for herself.
fn plain_advice(day: Day, flag: Flag, chosen: Setup) -> Setup? {
  mine = ThrowSet(day).trial(chosen)
  (gap, miss) = (plain_gap(mine, day, flag), mine.flight.miss())
  if gap == 0 and miss <= 30 { return none }
  trials = listed_trials(chosen).map(tried => ThrowSet(day).trial(tried))
  counted = if gap > 0 {
    trials.filter(trial => plain_gap(trial, day, flag) < gap)
  } else {
    trials.filter(trial => plain_gap(trial, day, flag) == 0 and trial.flight.miss() < miss)
  }

  gentle = counted.filter(trial => not climbs_steeply(trial))
  pool = if gentle.is_empty() { counted } else { gentle }
  least = try pool.map(trial => plain_gap(trial, day, flag)).min()
  pool
    .filter(trial => plain_gap(trial, day, flag) == least)
    .min_by(trial => trial.flight.miss())?.setup
}

test "in a lesson, the coach agrees with a plain one until her advice ends" (seed: u32) {
  set_time_limit(120s)
  var rng = random.new(seed)
  (day, flag) = (Day.all[rng.below(6)], Flag.all[rng.below(5)])
  var chosen = any_setup(edit rng)
  loop {
    thrown = practice_throw(day, chosen)
    expect day.gap(thrown.flight, flag) == plain_gap(thrown, day, flag)
    advised = advise_on(day, flag, chosen)?.trial.setup
    expect advised == plain_advice(day, flag, chosen)
    chosen = advised else break
  }
}
