// A set of three throws in one wind, and what they score.
import ./days { Day, Flag, most_points }
import ./flight { Flight, fly }
import ./setup { Setup }

pub const throws_in_a_set = 3

// `scored` has the flags that this throw won, which may be fewer than it passed.
pub data Throw { setup: Setup, flight: Flight, scored: List<Flag> }

pub fn Throw.points(self) -> Int {
  claim result >= 0
  claim result == Flag.all.filter(flag => @scored.has(flag)).sum(flag => flag.points)

  Flag.all.sum(flag => if @scored.has(flag) { flag.points } else { 0 })
}

// A flag is scored only by a throw that passed it and was caught.
spec fn is_fair(throw: Throw, day: Day) -> Bool {
  opaque

  every flag: Flag {
    if throw.scored.has(flag) {
      throw.flight.is_caught() and day.is_passed(throw.flight, flag)
    }
  }
}

fn times_scored(throws: [Throw], flag: Flag) -> Int {
  throws.count(throw => throw.scored.has(flag))
}

// The name Set is taken by the prelude.
pub type ThrowSet { pub readonly day: Day, pub readonly throws: List<Throw> }
  claim @throws.size <= 3

  // Every throw of the set flew in the same wind.
  claim every throw in @throws { identical(throw.flight, fly(throw.setup, @day.wind)) }

  claim every throw in @throws { is_fair(throw, @day) }

  // No flag is scored twice.
  claim every flag: Flag { times_scored(@throws, flag) <= 1 }

pub fn ThrowSet.new(day: Day) -> ThrowSet {
  claim result.day == day and result.throws.is_empty() and result.score() == 0

  ThrowSet { day, throws: [] }
}

pub fn ThrowSet.is_over(self) -> Bool {
  claim result == (@throws.size == 3)

  @throws.size == throws_in_a_set
}

pub fn ThrowSet.has_scored(self, flag: Flag) -> Bool {
  claim result == any throw in @throws { throw.scored.has(flag) }

  times_scored(@throws, flag) > 0
}

pub fn ThrowSet.score(self) -> Int {
  claim 0 <= result <= most_points
  claim result == Flag.all.filter(flag => @has_scored(flag)).sum(flag => flag.points)

  Flag.all.sum(flag => if @has_scored(flag) { flag.points } else { 0 })
}

// What a throw would do, without using it up.
pub fn ThrowSet.trial(self, setup: Setup) -> Throw {
  claim result.setup == setup and identical(result.flight, fly(setup, @day.wind))
  claim every flag: Flag {
    result.scored.has(flag)
      == (result.flight.is_caught()
        and @day.is_passed(result.flight, flag)
        and not @has_scored(flag))
  }

  claim if not result.flight.is_caught() { result.points() == 0 }

  flight = fly(setup, @day.wind)
  if not flight.is_caught() { return Throw { setup, flight, scored: [] } }
  scored = Flag.all.filter(flag => @day.is_passed(flight, flag) and not @has_scored(flag))
  Throw { setup, flight, scored }
}

// Once the set is over, this does nothing.
pub fn ThrowSet.throw(edit self, setup: Setup) {
  claim @day == old @day
  claim if old @is_over() { identical(self, old self) }
  claim if not old @is_over() { identical(@throws, old @throws + [old @trial(setup)]) }

  // The score goes up by just what the throw won. A dropped throw wins nothing, and loses nothing.
  claim if not old @is_over() { @score() == old @score() + old @trial(setup).points() }
  claim if not fly(setup, @day.wind).is_caught() { @score() == old @score() }

  if @is_over() { return }
  throw = @trial(setup)
  prove is_fair(throw, @day)
  spec won = throw.scored
  @throws.push(throw)
  prove every flag: Flag {
    times_scored(@throws, flag)
      == times_scored(old @throws, flag) + if won.has(flag) { 1 } else { 0 }
  }

  proof scores_add_up(old self, self, old @trial(setup))
}

proof fn scores_add_up(earlier: ThrowSet, later: ThrowSet, throw: Throw) {
  require every flag: Flag {
    later.has_scored(flag) == (earlier.has_scored(flag) or throw.scored.has(flag))
      and not (earlier.has_scored(flag) and throw.scored.has(flag))
  }

  claim later.score() == earlier.score() + throw.points()
}
