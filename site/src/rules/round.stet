// A set of three throws in one wind, and what they score.
import ./days { Day, Marker, most_points }
import ./flight { Flight, fly }
import ./setup { Setup }

pub const throws_in_a_set = 3

// `scored` has the markers that this throw won, which may be fewer than it passed.
pub data Throw { setup: Setup, flight: Flight, scored: List<Marker> }

pub fn Throw.points(self) -> Int {
  claim result >= 0
  claim result == Marker.all.filter(marker => @scored.has(marker)).sum(marker => marker.points)

  Marker.all.sum(marker => if @scored.has(marker) { marker.points } else { 0 })
}

// A marker is scored only by a throw that passed it and was caught.
spec fn is_fair(throw: Throw, day: Day) -> Bool {
  opaque

  every marker: Marker {
    if throw.scored.has(marker) {
      throw.flight.is_caught() and day.is_passed(throw.flight, marker)
    }
  }
}

fn times_scored(throws: [Throw], marker: Marker) -> Int {
  throws.count(throw => throw.scored.has(marker))
}

pub type Round { pub readonly day: Day, pub readonly throws: List<Throw> }
  claim @throws.size <= 3

  // Every throw of the set flew in the same wind.
  claim every throw in @throws { identical(throw.flight, fly(throw.setup, @day.wind)) }

  claim every throw in @throws { is_fair(throw, @day) }

  // No marker is scored twice.
  claim every marker: Marker { times_scored(@throws, marker) <= 1 }

pub fn Round.new(day: Day) -> Round {
  claim result.day == day and result.throws.is_empty() and result.score() == 0

  Round { day, throws: [] }
}

pub fn Round.is_over(self) -> Bool {
  claim result == (@throws.size == 3)

  @throws.size == throws_in_a_set
}

pub fn Round.has_scored(self, marker: Marker) -> Bool {
  claim result == any throw in @throws { throw.scored.has(marker) }

  times_scored(@throws, marker) > 0
}

pub fn Round.score(self) -> Int {
  claim 0 <= result <= most_points
  claim result == Marker.all.filter(marker => @has_scored(marker)).sum(marker => marker.points)

  Marker.all.sum(marker => if @has_scored(marker) { marker.points } else { 0 })
}

// What a throw would do, without using it up.
pub fn Round.trial(self, setup: Setup) -> Throw {
  claim result.setup == setup and identical(result.flight, fly(setup, @day.wind))
  claim every marker: Marker {
    result.scored.has(marker)
      == (result.flight.is_caught()
        and @day.is_passed(result.flight, marker)
        and not @has_scored(marker))
  }

  claim if not result.flight.is_caught() { result.points() == 0 }

  flight = fly(setup, @day.wind)
  if not flight.is_caught() { return Throw { setup, flight, scored: [] } }
  scored = Marker.all.filter(marker => @day.is_passed(flight, marker) and not @has_scored(marker))
  Throw { setup, flight, scored }
}

// Once the set is over, this does nothing.
pub fn Round.throw(edit self, setup: Setup) {
  claim @day == old @day
  claim if old @is_over() { identical(self, old self) }
  claim if not old @is_over() { identical(@throws, old @throws + [old @trial(setup)]) }

  // The score goes up by just what the throw won. A dropped throw wins nothing, and loses nothing.
  claim if not old @is_over() { @score() == old @score() + old @trial(setup).points() }
  claim if not fly(setup, @day.wind).is_caught() { @score() == old @score() }

  if @is_over() { return }
  throw = @trial(setup)
  prove is_fair(throw, @day)
  spec won = throw.scored
  @throws.push(throw)
  prove every marker: Marker {
    times_scored(@throws, marker)
      == times_scored(old @throws, marker) + if won.has(marker) { 1 } else { 0 }
  }

  proof scores_add_up(old self, self, old @trial(setup))
}

proof fn scores_add_up(earlier: Round, later: Round, throw: Throw) {
  require every marker: Marker {
    later.has_scored(marker) == (earlier.has_scored(marker) or throw.scored.has(marker))
      and not (earlier.has_scored(marker) and throw.scored.has(marker))
  }

  claim later.score() == earlier.score() + throw.points()
}
