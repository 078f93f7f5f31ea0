// The best score on each day.
import json { Json }
import ./days { Day, most_points }
import ./throw_set { ThrowSet }

// The keys are the days' names.
pub type Bests { best: Map<Text, Int> = Map() }
pub Bests is Json

pub fn Bests.new() -> Bests { Bests {} }

// What's saved may have been edited by hand, so it's kept within what a set can score.
pub fn Bests.best_on(self, day: Day) -> Int {
  claim 0 <= result <= 150

  (@best.get(day.name) else 0).clamp(0, most_points)
}

pub fn Bests.record(edit self, set: ThrowSet) {
  // A best score never falls.
  claim every day: Day { @best_on(day) >= old @best_on(day) }

  // It rises only to what was scored, and only on the day that was played.
  claim @best_on(set.day) == max(old @best_on(set.day), set.score())
  claim every day: Day { day == set.day or @best_on(day) == old @best_on(day) }

  if set.score() > @best_on(set.day) { @best[set.day.name] = set.score() }
}

// Takes each of the other's best scores that's higher.
pub fn Bests.absorb(edit self, other: Bests) {
  claim every day: Day { @best_on(day) == max(old @best_on(day), other.best_on(day)) }

  for done, day in Day.all {
    invariant every any_day: Day {
      @best_on(any_day)
        == max(old @best_on(any_day), if Int(any_day) < done { other.best_on(any_day) } else { 0 })
    }

    if other.best_on(day) > @best_on(day) { @best[day.name] = other.best_on(day) }
  }
}
