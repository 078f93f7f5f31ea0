// The notebook of winning throws, which the browser keeps between visits.
import storage
import ./rules/days { Day, Flag }
import ./rules/notebook { Notebook }
import ./rules/setup { Setup }

const storage_key = "notebook"

live saved = storage.slot(storage_key, Notebook(), from_text: Notebook.read)

pub fn entry(day: Day, flag: Flag) -> Setup? { @saved.value.entry(day, flag) }

// This merges with what's stored for the same reasons as records.record does.
pub fn record(day: Day, setup: Setup) {
  stored = read_stored() else Notebook()
  var merged = copy stored
  merged.absorb(@saved.value)
  merged.note(day, setup)
  if merged != stored or merged != @saved.value { @saved.set(merged) }
}

fn read_stored() -> Notebook? { Notebook.read(try Storage.get(:local, storage_key)) }
