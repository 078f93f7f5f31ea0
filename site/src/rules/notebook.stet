// For each marker of each day, one of the player's throws that won it.
import json { Json, RawJson }
import ./days { Day, Marker }
import ./field { Tenths }
import ./flight { fly, meters_at_end }
import ./setup { Dial, Setup }

// What's saved may have been edited by hand, so only the setups are, and they're flown again
// whenever they're read.
pub type Notebook { throws: Map<(Day, Marker), Setup> = Map() }
pub Notebook is Json

pub fn Notebook.new() -> Notebook { Notebook {} }

data Unread { throws: List<RawJson> }
Unread is Json

// Reads the entries one at a time, so that one that's damaged doesn't take the others with it.
pub fn Notebook.read(text: Str) -> Notebook? {
  var notebook = Notebook()
  for raw in (try json.try_decode<Unread>(text)).throws {
    (flag, setup) = json.try_decode<((Day, Marker), Setup)>(raw.text()) else continue
    if Dial.all.all(dial => (setup.value(dial) - dial.low) % dial.step == 0) {
      notebook.throws[flag] = setup
    }
  }

  notebook
}

// The throw that's kept for a marker. One that wouldn't win it counts as none.
pub fn Notebook.entry(self, day: Day, marker: Marker) -> Setup? {
  claim if result is some(setup) {
    meters_at_end(fly(setup, day.wind)) <= 3.0 and day.is_passed(fly(setup, day.wind), marker)
  }

  setup = try @throws.get((day, marker))
  if day.is_won(fly(setup, day.wind), marker) { setup } else { none }
}

// README.md's rule: what a marker has after a throw is offered for it.
spec fn kept(entry: Setup?, offered: Setup?, day: Day, marker: Marker) -> Setup? {
  new = offered else return entry
  if not day.is_won(fly(new, day.wind), marker) { return entry }
  standing = entry else return offered
  if worth(new, day) != worth(standing, day) {
    return if worth(new, day) > worth(standing, day) { offered } else { entry }
  }

  if fly(new, day.wind).miss() < fly(standing, day.wind).miss() { offered } else { entry }
}

spec fn worth(setup: Setup, day: Day) -> Int {
  Marker.all.sum(marker => if day.is_passed(fly(setup, day.wind), marker) {
    marker.points
  } else {
    0
  })
}

// Enters a throw that has landed under each marker that it won, unless that has one as good.
pub fn Notebook.note(edit self, day: Day, setup: Setup) {
  claim every marker: Marker {
    @entry(day, marker) == kept(old @entry(day, marker), setup, day, marker)
  }

  claim every other: Day, marker: Marker {
    other == day or @entry(other, marker) == old @entry(other, marker)
  }

  // A marker that has been won, now or before, is never left empty.
  claim every marker: Marker {
    (@entry(day, marker) is not none)
      == (old @entry(day, marker) is not none or day.is_won(fly(setup, day.wind), marker))
  }

  for done, marker in Marker.all {
    invariant every any_day: Day, any_marker: Marker {
      was = old @entry(any_day, any_marker)
      is_done = any_day == day and Int(any_marker) < done
      @entry(any_day, any_marker) == if is_done { kept(was, setup, day, any_marker) } else { was }
    }

    @offer(day, marker, setup)
  }
}

// Takes each of the other's entries that's better.
pub fn Notebook.absorb(edit self, other: Notebook) {
  claim every day: Day, marker: Marker {
    @entry(day, marker) == kept(old @entry(day, marker), other.entry(day, marker), day, marker)
  }

  for days_done, day in Day.all {
    for done, marker in Marker.all {
      invariant has_absorbed(self, old self, other, days_done, done)

      // Every landing merges two notebooks that are mostly the same, and those entries need no
      // flight.
      if other.throws.get((day, marker)) == @throws.get((day, marker)) { continue }
      if other.entry(day, marker) is some(setup) { @offer(day, marker, setup) }
    }
  }
}

// `now` has taken the other's better entries for some whole days, and some markers of the next.
spec fn has_absorbed(
  now: Notebook,
  was: Notebook,
  other: Notebook,
  days: Int,
  markers: Int,
) -> Bool {
  every day: Day, marker: Marker {
    is_done = Int(day) < days or (Int(day) == days and Int(marker) < markers)
    offered = if is_done { other.entry(day, marker) } else { none }
    now.entry(day, marker) == kept(was.entry(day, marker), offered, day, marker)
  }
}

fn Notebook.offer(edit self, day: Day, marker: Marker, setup: Setup) {
  claim @entry(day, marker) == kept(old @entry(day, marker), setup, day, marker)
  claim every any_day: Day, any_marker: Marker {
    (any_day == day and any_marker == marker)
      or @entry(any_day, any_marker) == old @entry(any_day, any_marker)
  }

  if not day.is_won(fly(setup, day.wind), marker) { return }
  if @entry(day, marker) is some(standing) and rank(standing, day) <= rank(setup, day) { return }
  @throws[(day, marker)] = setup
}

fn rank(setup: Setup, day: Day) -> (Int, Tenths) {
  claim result.0 == -worth(setup, day) and result.1 == fly(setup, day.wind).miss()

  flight = fly(setup, day.wind)
  (-day.markers_passed(flight).sum(marker => marker.points), flight.miss())
}
