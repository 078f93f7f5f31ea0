// For each flag of each day, one of the player's throws that won it.
import json { Json, RawJson }
import ./days { Day, Flag }
import ./field { Tenths }
import ./flight { fly, meters_at_end }
import ./setup { Dial, Setup }

// What's saved may have been edited by hand, so only the setups are, and they're flown again
// whenever they're read.
pub type Notebook { throws: Map<(Day, Flag), Setup> = Map() }
pub Notebook is Json

pub fn Notebook.new() -> Notebook { Notebook {} }

data Unread { throws: List<RawJson> }
Unread is Json

// Reads the entries one at a time, so that one that's damaged doesn't take the others with it.
pub fn Notebook.read(text: Str) -> Notebook? {
  var notebook = Notebook()
  for raw in (try json.try_decode<Unread>(text)).throws {
    (day_and_flag, setup) = json.try_decode<((Day, Flag), Setup)>(raw.text()) else continue
    if Dial.all.all(dial => (setup.value(dial) - dial.low) % dial.step == 0) {
      notebook.throws[day_and_flag] = setup
    }
  }

  notebook
}

// The throw that's kept for a flag. One that wouldn't win it counts as none.
pub fn Notebook.entry(self, day: Day, flag: Flag) -> Setup? {
  claim if result is some(setup) {
    meters_at_end(fly(setup, day.wind)) <= 3.0 and day.is_passed(fly(setup, day.wind), flag)
  }

  setup = try @throws.get((day, flag))
  if day.is_won(fly(setup, day.wind), flag) { setup } else { none }
}

// README.md's rule: what a flag has after a throw is offered for it.
spec fn kept(entry: Setup?, offered: Setup?, day: Day, flag: Flag) -> Setup? {
  new = offered else return entry
  if not day.is_won(fly(new, day.wind), flag) { return entry }
  standing = entry else return offered
  if worth(new, day) != worth(standing, day) {
    return if worth(new, day) > worth(standing, day) { offered } else { entry }
  }

  if fly(new, day.wind).miss() < fly(standing, day.wind).miss() { offered } else { entry }
}

spec fn worth(setup: Setup, day: Day) -> Int {
  Flag.all.sum(flag => if day.is_passed(fly(setup, day.wind), flag) { flag.points } else { 0 })
}

// Enters a throw that has landed under each flag that it won, unless that has one as good.
pub fn Notebook.enter(edit self, day: Day, setup: Setup) {
  claim every flag: Flag {
    @entry(day, flag) == kept(old @entry(day, flag), setup, day, flag)
  }

  claim every other: Day, flag: Flag {
    other == day or @entry(other, flag) == old @entry(other, flag)
  }

  // A flag that has been won, now or before, is never left empty.
  claim every flag: Flag {
    (@entry(day, flag) is not none)
      == (old @entry(day, flag) is not none or day.is_won(fly(setup, day.wind), flag))
  }

  for done, flag in Flag.all {
    invariant every any_day: Day, any_flag: Flag {
      was = old @entry(any_day, any_flag)
      is_done = any_day == day and Int(any_flag) < done
      @entry(any_day, any_flag) == if is_done { kept(was, setup, day, any_flag) } else { was }
    }

    @offer(day, flag, setup)
  }
}

// Takes each of the other's entries that's better.
pub fn Notebook.absorb(edit self, other: Notebook) {
  claim every day: Day, flag: Flag {
    @entry(day, flag) == kept(old @entry(day, flag), other.entry(day, flag), day, flag)
  }

  for days_done, day in Day.all {
    for done, flag in Flag.all {
      invariant has_absorbed(self, old self, other, days_done, done)

      // Every landing merges two notebooks that are mostly the same, and those entries need no
      // flight.
      if other.throws.get((day, flag)) == @throws.get((day, flag)) { continue }
      if other.entry(day, flag) is some(setup) { @offer(day, flag, setup) }
    }
  }
}

// `now` has taken the other's better entries for some whole days, and some flags of the next.
spec fn has_absorbed(now: Notebook, was: Notebook, other: Notebook, days: Int, flags: Int) -> Bool {
  every day: Day, flag: Flag {
    is_done = Int(day) < days or (Int(day) == days and Int(flag) < flags)
    offered = if is_done { other.entry(day, flag) } else { none }
    now.entry(day, flag) == kept(was.entry(day, flag), offered, day, flag)
  }
}

fn Notebook.offer(edit self, day: Day, flag: Flag, setup: Setup) {
  claim @entry(day, flag) == kept(old @entry(day, flag), setup, day, flag)
  claim every any_day: Day, any_flag: Flag {
    (any_day == day and any_flag == flag)
      or @entry(any_day, any_flag) == old @entry(any_day, any_flag)
  }

  if not day.is_won(fly(setup, day.wind), flag) { return }
  if @entry(day, flag) is some(standing) and rank(standing, day) <= rank(setup, day) { return }
  @throws[(day, flag)] = setup
}

fn rank(setup: Setup, day: Day) -> (Int, Tenths) {
  claim result.0 == -worth(setup, day) and result.1 == fly(setup, day.wind).miss()

  flight = fly(setup, day.wind)
  (-day.flags_passed(flight).sum(flag => flag.points), flight.miss())
}
