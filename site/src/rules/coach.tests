import random
import ./days { Day }
import ./setup { any_setup, good_throw, setup_of }

test "the first throw is too flat, and the coach's one change brings it home" {
  advice = advise(ThrowSet(:first_light), Setup()) else panic("no advice")
  expect advice.change == :turn(:tilt, 12)
  expect advice.trial.flight.is_caught() and advice.trial.points() == 60
}

test "the coach would rather mend a loop than send it straight up" {
  advice = advise(ThrowSet(:last_light), setup_of(30, 70, 110, 700)) else panic("no advice")
  expect not advice.trial.flight.is_steep()
}

test "a caught throw gets no advice" { expect advise(ThrowSet(:first_light), good_throw()) is none }

test "the coach tries both ends of every dial, and every coin" {
  changes = changes_to_try(Setup().after(:tape(:leading_tip)))
  expect Dial.all.all(
    dial => changes.has(:turn(dial, dial.low)) and changes.has(:turn(dial, dial.high))
  )
  expect changes.has(:peel(:leading_tip)) and changes.has(:tape(:trailing_tip))
}

// README.md's list of trials, written out afresh.
pub fn listed_trials(chosen: Setup) -> List<Setup> {
  var setups = Spot.all.map(
    spot => chosen.after(if chosen.has_coin(spot) { :peel(spot) } else { :tape(spot) })
  )
  for tilt in 0..=60 by 2 { setups.push(chosen.after(:turn(:tilt, tilt))) }
  for direction in -30..=120 by 3 { setups.push(chosen.after(:turn(:direction, direction))) }
  for strength in 60..=116 by 2 { setups.push(chosen.after(:turn(:strength, strength))) }
  for spin in 380..=900 by 20 { setups.push(chosen.after(:turn(:spin, spin))) }

  setups
}

test "the coach's 144 trials are the ones that README.md lists" (seed: u32) {
  var rng = random.new(seed)
  chosen = any_setup(edit rng)
  expect changes_to_try(chosen).size == 144
  expect changes_to_try(chosen).map(change => chosen.after(change)) == listed_trials(chosen)
}

// A plain coach, who judges steepness and adds up points for herself.
fn plain_advice(set: ThrowSet, chosen: Setup) -> Setup? {
  miss = set.trial(chosen).flight.miss()
  if miss <= 30 { return none }
  closer =
    listed_trials(chosen).map(tried => set.trial(tried)).filter(trial => trial.flight.miss() < miss)
  gentle = closer.filter(trial => not climbs_steeply(trial))
  pool = if gentle.is_empty() { closer } else { gentle }
  most = try pool.map(worth).max()
  pool.filter(trial => worth(trial) == most).min_by(trial => trial.flight.miss())?.setup
}

pub fn climbs_steeply(trial: Throw) -> Bool {
  places = trial.flight.path.map(pose => pose.position)
  highest = places.map(place => place.z).max() else panic("no path")
  places.all(place => highest > 0.6 * place.x.hypot(place.y))
}

fn worth(trial: Throw) -> Int { trial.scored.sum(flag => flag.points) }

test "the coach agrees with a plain one, whatever has been scored" (day: Day, seed: u32) {
  set_time_limit(120s)
  var rng = random.new(seed), set = ThrowSet(day)
  if rng.below(2) == 0 { set.throw(good_throw()) }
  chosen = any_setup(edit rng)
  expect advise(set, chosen)?.trial.setup == plain_advice(set, chosen)
}

test "the coach prefers points to a closer catch, but only points that are still to be won" {
  var set = ThrowSet(:first_light)
  missed = setup_of(30, 70, 100, 780)
  first = advise(set, missed) else panic("no advice")
  expect first.trial.points() == 60 and first.trial.flight.miss() == 30
  set.throw(good_throw())
  second = advise(set, missed) else panic("no advice")
  expect second.trial.points() == 0 and second.trial.flight.miss() == 3
}

test "there are misses that no single change improves" {
  stuck = setup_of(0, 42, 60, 890)
  expect not fly(stuck, Day.last_light.wind).is_caught()
  expect advise(ThrowSet(:last_light), stuck) is none
}

// How many times the player has to take the coach's advice to get a catch, if it ever comes.
fn changes_needed(day: Day, start: Setup) -> Int? {
  var chosen = start
  for changes in 0..10 {
    if fly(chosen, day.wind).is_caught() { return changes }
    chosen = (try advise(ThrowSet(day), chosen)).trial.setup
  }

  none
}

test "on every day, a beginner who does as the coach says has a catch within the set" {
  changes = changes_needed(each(Day.all), Setup()) else panic("the advice ran out")
  expect changes <= 2
}

test "from most wild throws, the coach's advice leads to a catch" {
  set_time_limit(120s)
  var rng = random.new(1), catches = 0
  for i in 0..60 {
    var wild = Setup().after(:tape(Spot.all[rng.below(Spot.all.size)]))
    for dial in Dial.all {
      wild = wild.after(:turn(dial, rng.between(dial.low, dial.high)))
    }

    if changes_needed(Day.all[i % Day.all.size], wild) is not none { catches += 1 }
  }

  expect catches >= 59
}

// The 60 above happen to be kind. Over many more, about 96 in 100 end in a catch.
test "of 600 other wild throws, the coach's advice brings at least nine in ten home" {
  set_time_limit(120s)
  var rng = random.new(2), catches = 0
  for i in 0..600 {
    if changes_needed(Day.all[i % Day.all.size], any_setup(edit rng)) is not none { catches += 1 }
  }

  expect catches >= 540
}
