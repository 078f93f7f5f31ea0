// The best score on each day, which the browser keeps between visits.
import storage
import ./rules/bests { Records }
import ./rules/days { Day }
import ./rules/round { Round }

live saved = storage.slot("records", Records())

pub fn best_on(day: Day) -> Int { @saved.value.best_on(day) }

// This changes the newest saved value, which another tab may have raised.
pub fn record(round: Round) {
  if round.score() <= best_on(round.day) { return }
  @saved.change(it => it.note(round))
}
