// The coach has no rules of thumb. She flies every single change that she can think of, in the
// same wind, and recommends one only if its trial ended closer than the player's throw did.
import ./flight { Flight, fly, less_miss_is_nearer, meters_at_end }
import ./setup { Change, Dial, Setup, Spot }
import ./throw_set { Throw, ThrowSet }

pub data Advice { change: Change, trial: Throw }

// Every change that gets a trial flight.
pub fn changes_to_try(setup: Setup) -> List<Change> {
  claim result.size == 144
  claim every spot: Spot { result.has(setup.toggle(spot)) }

  var changes = Spot.all.map(spot => setup.toggle(spot))
  for dial in Dial.all {
    for notch in 0..=(dial.high - dial.low) / dial.trial_step {
      changes.push(:turn(dial, dial.low + notch * dial.trial_step))
    }
  }

  changes
}

pub spec fn differences(a: Setup, b: Setup) -> Int {
  Dial.all.count(dial => a.value(dial) != b.value(dial))
    + Spot.all.count(spot => a.has_coin(spot) != b.has_coin(spot))
}

// In a set, a change helps if its flight ends closer than the last, by a displayed tenth or more.
// A lesson has is_progress.
pub fn is_closer(next: Flight, last: Flight) -> Bool { next.miss() < last.miss() }

// README.md's order: a flight that isn't steep, then the most points, then the closest.
spec fn is_preferred(a: Throw, b: Throw) -> Bool {
  if a.flight.is_steep() != b.flight.is_steep() { return b.flight.is_steep() }
  if a.points() != b.points() { return a.points() > b.points() }
  a.flight.miss() < b.flight.miss()
}

// What to change after a throw with `setup`. A throw that was caught needs no advice.
pub fn advise(set: ThrowSet, setup: Setup) -> Advice? {
  spec wind = set.day.wind
  spec thrown = fly(setup, wind)

  // The advice is one change, and the trial that's shown with it is the flight of that change.
  claim if result is some(advice) {
    advice.trial.setup == setup.after(advice.change)
      and identical(advice.trial.flight, fly(advice.trial.setup, wind))
  }

  claim if result is some(advice) { differences(advice.trial.setup, setup) == 1 }

  // A player who takes the advice always ends up closer.
  claim if result is some(advice) { fly(setup.after(advice.change), wind).miss() < thrown.miss() }

  // That's so in real meters too, and not just as they're rounded.
  claim if result is some(advice) and meters_at_end(thrown) <= 1000.0 {
    meters_at_end(advice.trial.flight) < meters_at_end(thrown)
  }

  // After a miss, the coach has no advice only if none of her trials came closer.
  claim if result is none and not thrown.is_caught() {
    every change in changes_to_try(setup) { fly(setup.after(change), wind).miss() >= thrown.miss() }
  }

  // A catch gets no advice.
  claim if thrown.is_caught() { result is none }

  // She picks from her list, and prefers no other trial that came closer.
  claim if result is some(advice) {
    changes_to_try(setup).has(advice.change)
      and identical(advice.trial, set.trial(setup.after(advice.change)))
  }

  claim if result is some(advice) {
    every change in changes_to_try(setup) {
      other = set.trial(setup.after(change))
      if other.flight.miss() < thrown.miss() { not is_preferred(other, advice.trial) }
    }
  }

  flight = fly(setup, set.day.wind)
  if flight.is_caught() { return none }
  changes = changes_to_try(setup)
  var best: Advice? = none
  for tried, change in changes {
    invariant if best is some(advice) {
      changes.has(advice.change)
        and identical(advice.trial, set.trial(setup.after(advice.change)))
        and advice.trial.flight.miss() < flight.miss()
    }

    invariant every earlier in changes[..tried] {
      other = set.trial(setup.after(earlier))
      if other.flight.miss() < flight.miss() {
        best is some(advice) and not is_preferred(other, advice.trial)
      }
    }

    trial = set.trial(setup.after(change))
    if not is_closer(trial.flight, flight) { continue }
    if best is some(leader) and rank(leader.trial) <= rank(trial) { continue }
    best = Advice { change, trial }
  }

  if best is some(advice) {
    proof less_miss_is_nearer(advice.trial.flight, flight)
  }

  best
}

// The best trial wins the most points, and after that ends closest. But a throw can also go
// straight up and fall back, which is no way to learn, so a steep one is a last resort.
fn rank(trial: Throw) -> (Bool, Int, Int) {
  (trial.flight.is_steep(), -trial.points(), trial.flight.miss())
}

// She never sends the player to a drop when she has seen a proper loop come home.
pub proof fn never_overlooks_a_catch(set: ThrowSet, setup: Setup, change: Change) {
  spec trial = set.trial(setup.after(change))

  require changes_to_try(setup).has(change), not fly(setup, set.day.wind).is_caught()
  require trial.flight.is_caught(), not trial.flight.is_steep()

  claim advise(set, setup) is some(advice) and advice.trial.flight.is_caught()
}
