import json
import random
import test_tabs { BrowserTab }
import ./player { bests, choose, open_field, set_dials, throw_and_skip }
import ./rules/setup { setup_of }

with test_tabs

data Stored { best: Map<Text, Int> = Map() }
Stored is json.Json

fn stored_by(tab: BrowserTab) -> Stored {
  text = tab.stored(:local, "records") else return Stored {}
  json.try_decode<Stored>(text) else panic("the saved scores can't be read")
}

// Throws once in a new set, and returns the score.
fn play_on(tab: BrowserTab, day: Day, edit rng: random.Rng) -> Int {
  dials = [(38, 63, 88, 620), (14, 66, 84, 660), (21, 85, 83, 810), (15, 97, 114, 880)]
  (tilt, direction, strength, spin) = dials[rng.below(dials.size)]
  choose(tab, day.title)
  set_dials(tab, tilt, direction, strength, spin)
  throw_and_skip(tab)
  Round(day).trial(setup_of(tilt, direction, strength, spin)).points()
}

test "after any landing with room to save, every best from this tab or another is saved" {
  set_time_limit(2m)
  var rng = random.new(each(1, 2, 3)), highest = List.filled(6, 0)
  tab = open_field()
  for _ in 0..10 {
    if rng.below(2) == 0 {
      // Another tab raises a day's best, and this one may not hear of it.
      var theirs = stored_by(tab)
      other_day = Day.all[rng.below(4)]
      theirs.best.get_or_insert(other_day.name, 0) += 10
      tab.store(:local, "records", json.encode(theirs), is_heard: rng.below(2) == 0)
      highest[Int(other_day)] = max(highest[Int(other_day)], theirs.best.get(other_day.name) else 0)
    }

    (day, is_full) = (Day.all[rng.below(2)], rng.below(2) == 0)
    tab.set_storage_full(is_full)
    highest[Int(day)] = max(highest[Int(day)], play_on(tab, day, edit rng))
    tab.set_storage_full(false)
    kept = stored_by(tab).best
    if not is_full {
      expect Day.all.map(each_day => kept.get(each_day.name) else 0) == highest
    }
  }

  expect bests(tab) == highest.map(best => "Best {best}")
}
