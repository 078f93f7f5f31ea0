// The best score on each day, which the browser keeps between visits.
import json
import storage
import ./rules/bests { Records }
import ./rules/days { Day }
import ./rules/throw_set { ThrowSet }

const storage_key = "records"

live saved = storage.slot(storage_key, Records())

pub fn best_on(day: Day) -> Int { @saved.value.best_on(day) }

// Another tab may have raised what's stored, and this one may have bests that it couldn't save, so
// the two are merged. The slot's own `change` won't do: after a failed save, it stops saving once
// another tab has written.
pub fn record(set: ThrowSet) {
  stored = read_stored() else Records()
  var merged = copy stored
  merged.absorb(@saved.value)
  merged.note(set)
  if merged != stored or merged != @saved.value { @saved.set(merged) }
}

fn read_stored() -> Records? {
  json.try_decode<Records>(try Storage.get(:local, storage_key))
}
