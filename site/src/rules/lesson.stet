// The coach in a lesson on one flag. She flies the same trials as in a set, but works on the ring
// first and the catch second.
import ./coach { Advice, changes_to_try, differences }
import ./days { Day, Flag }
import ./flight { Flight, fly }
import ./setup { Setup }
import ./throw_set { Throw }

// A lesson's throws score nothing.
pub fn practice_throw(day: Day, setup: Setup) -> Throw {
  claim result.setup == setup and identical(result.flight, fly(setup, day.wind))
  claim result.points() == 0

  Throw { setup, flight: fly(setup, day.wind), scored: [] }
}

// README.md's rule for which trials count.
pub spec fn counts(trial: Flight, thrown: Flight, day: Day, flag: Flag) -> Bool {
  if not day.is_passed(thrown, flag) { return day.gap(trial, flag) < day.gap(thrown, flag) }
  not thrown.is_caught() and day.is_passed(trial, flag) and trial.miss() < thrown.miss()
}

// Whether `next` narrows the gap that `last` left, or keeps the ring and ends closer.
pub fn is_progress(next: Flight, last: Flight, day: Day, flag: Flag) -> Bool {
  gap = day.gap(next, flag)
  gap < day.gap(last, flag) or (gap == 0 and next.miss() < last.miss())
}

// README.md's order: a flight that isn't steep, then the smallest gap, then the closest.
spec fn is_preferred(a: Flight, b: Flight, day: Day, flag: Flag) -> Bool {
  if a.is_steep() != b.is_steep() { return b.is_steep() }
  if day.gap(a, flag) != day.gap(b, flag) { return day.gap(a, flag) < day.gap(b, flag) }
  a.miss() < b.miss()
}

// What to change after a throw with `setup`. A throw that won the flag needs no advice.
pub fn advise_on(day: Day, flag: Flag, setup: Setup) -> Advice? {
  spec thrown = fly(setup, day.wind)

  // The advice is one change from her list, and its trial is the flight of that change.
  claim if result is some(advice) {
    changes_to_try(setup).has(advice.change)
      and identical(advice.trial, practice_throw(day, setup.after(advice.change)))
      and differences(advice.trial.setup, setup) == 1
  }

  claim if result is some(advice) { counts(advice.trial.flight, thrown, day, flag) }

  // She's without advice only if no trial counts, and otherwise prefers none of those to hers.
  claim every change in changes_to_try(setup) {
    other = fly(setup.after(change), day.wind)
    if counts(other, thrown, day, flag) {
      result is some(advice) and not is_preferred(other, advice.trial.flight, day, flag)
    }
  }

  // She never talks the player out of a win, or out of a ring that they've reached.
  claim if day.is_won(thrown, flag) { result is none }
  claim if result is some(advice) and day.is_passed(thrown, flag) {
    day.is_passed(advice.trial.flight, flag)
  }

  flight = fly(setup, day.wind)
  if day.is_won(flight, flag) { return none }
  changes = changes_to_try(setup)
  var best: Advice? = none
  for change in changes {
    trial = practice_throw(day, setup.after(change))
    if not is_progress(trial.flight, flight, day, flag) { continue }
    if best is some(leader) and rank(leader.trial, day, flag) <= rank(trial, day, flag) { continue }

    best = Advice { change, trial }
  }

  best
}

fn rank(trial: Throw, day: Day, flag: Flag) -> (Bool, Int, Int) {
  (trial.flight.is_steep(), day.gap(trial.flight, flag), trial.flight.miss())
}
