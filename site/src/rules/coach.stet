// The coach has no rules of thumb. She flies every single change that she can think of, in the
// same wind, and recommends one only if its trial ended closer than the player's throw did.
import ./flight { fly }
import ./round { Round, Throw }
import ./setup { Change, Dial, Setup, Spot }

pub data Advice { change: Change, trial: Throw }

// Every change that gets a trial flight.
pub fn changes_to_try(setup: Setup) -> List<Change> {
  var changes = Spot.all.map(spot => setup.toggle(spot))
  for dial in Dial.all {
    for notch in 0..=(dial.high - dial.low) / dial.trial_step {
      changes.push(:turn(dial, dial.low + notch * dial.trial_step))
    }
  }

  changes
}

spec fn differences(a: Setup, b: Setup) -> Int {
  Dial.all.count(dial => a.value(dial) != b.value(dial))
    + Spot.all.count(spot => a.has_coin(spot) != b.has_coin(spot))
}

// What to change after a throw with `setup`. A throw that was caught needs no advice.
pub fn advise(round: Round, setup: Setup) -> Advice? {
  spec wind = round.day.wind
  spec thrown = fly(setup, wind)

  // The advice is one change, and the trial that's shown with it is the flight of that change.
  claim if result is some(advice) {
    advice.trial.setup == setup.after(advice.change)
      and identical(advice.trial.flight, fly(advice.trial.setup, wind))
  }

  claim if result is some(advice) { differences(advice.trial.setup, setup) == 1 }

  // A player who takes the advice always ends up closer.
  claim if result is some(advice) { fly(setup.after(advice.change), wind).miss() < thrown.miss() }

  // After a miss, the coach has no advice only if none of her trials came closer.
  claim if result is none and not thrown.is_caught() {
    every change in changes_to_try(setup) { fly(setup.after(change), wind).miss() >= thrown.miss() }
  }

  flight = fly(setup, round.day.wind)
  if flight.is_caught() { return none }
  change = try changes_to_try(setup)
    .filter(tried => fly(setup.after(tried), round.day.wind).miss() < flight.miss())
    .min_by(tried => rank(round.trial(setup.after(tried))))
  Advice { change, trial: round.trial(setup.after(change)) }
}

// The best trial wins the most points, and after that ends closest. But a throw can also go
// straight up and fall back, which is no way to learn, so a steep one is a last resort.
fn rank(trial: Throw) -> (Bool, Int, Int) {
  (trial.flight.is_steep(), -trial.points(), trial.flight.miss())
}
