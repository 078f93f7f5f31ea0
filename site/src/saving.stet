// What the browser keeps between visits: the best score on each day, and the notebook.
import json { Json }
import storage
import ./rules/bests { Bests }
import ./rules/days { Day, Flag }
import ./rules/notebook { Notebook }
import ./rules/setup { Setup }
import ./rules/throw_set { ThrowSet }

// Browsers already have data under these keys, so they can't change.
const bests_key = "records"
const notebook_key = "notebook"

live saved_bests = storage.slot(bests_key, Bests())
live saved_notebook = storage.slot(notebook_key, Notebook(), from_text: Notebook.read)

pub fn best_on(day: Day) -> Int { @saved_bests.value.best_on(day) }

pub fn notebook_entry(day: Day, flag: Flag) -> Setup? { @saved_notebook.value.entry(day, flag) }

pub fn record_score(set: ThrowSet) {
  stored = read_stored(bests_key, json.try_decode<Bests>) else Bests()
  merge_and_save(@saved_bests, stored, Bests.absorb, bests => bests.record(set))
}

pub fn enter_in_notebook(day: Day, setup: Setup) {
  stored = read_stored(notebook_key, Notebook.read) else Notebook()
  merge_and_save(@saved_notebook, stored, Notebook.absorb, notebook => notebook.enter(day, setup))
}

fn read_stored<T: Owned>(key: Str, from_text: fn(Str) -> T?) -> T? {
  from_text(try Storage.get(:local, key))
}

// Another tab may have added to what's `stored`, and this one may have results that it couldn't
// save, so the two are merged. The slot's own `change` won't do: after a failed save, it stops
// saving once another tab has written.
fn merge_and_save<T: Json + Copy + Owned + Equal>(
  slot: storage.slot<T>,
  stored: T,
  absorb: fn(edit T, T),
  change: fn(edit T),
) {
  var merged = copy stored
  absorb(edit merged, slot.value)
  change(edit merged)
  if merged != stored or merged != slot.value { slot.set(merged) }
}
