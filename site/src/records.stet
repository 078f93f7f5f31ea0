// The best score on each day, which the browser keeps between visits.
import json { Json }
import storage
import ./rules/days { Day, most_points }

// The keys are the days' names.
data Records { best: Map<Text, Int> = Map() }
Records is Json

live saved = storage.slot("records", Records {})

// What's saved may have been edited by hand, so it's kept within what a set can score.
pub fn best_on(day: Day) -> Int {
  (@saved.value.best.get(day.name) else 0).clamp(0, most_points)
}

pub fn record(day: Day, score: Int) {
  if score <= best_on(day) { return }
  @saved.change(it => it.best[day.name] = max(score, it.best.get(day.name) else 0))
}
