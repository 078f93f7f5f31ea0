// The state of play, and everything that the player can do to it. Other files can't write its
// fields, so its claims hold whatever is pressed, in any order.
import ./coach { Advice, advise, changes_to_try }
import ./days { Day }
import ./field { Wind }
import ./flight { fly }
import ./round { Round, Throw }
import ./setup { Setup, Spot }

// After a landing, the field stays as it is until the player starts on the next throw.
pub type Phase = aiming | flying | landed

// The coach's notes on one throw. `index` is its place in the set, or none if it's left over from
// the set before.
pub data Review { throw: Throw, index: Int?, advice: Advice? }

// The throw flew in this wind, and what the coach says of it is so in this wind.
spec fn is_true_in(review: Review, wind: Wind) -> Bool {
  opaque

  (setup, flight) = (review.throw.setup, review.throw.flight)
  identical(flight, fly(setup, wind))
    and if review.advice is some(advice) {
      advice.trial.setup == setup.after(advice.change)
        and identical(advice.trial.flight, fly(advice.trial.setup, wind))
        and advice.trial.flight.miss() < flight.miss()
        and not flight.is_caught()
    } else {
      flight.is_caught() or every change in changes_to_try(setup) {
        fly(setup.after(change), wind).miss() >= flight.miss()
      }
    }
}

// The throw that's `in_air` joins the round only when it lands, so that the score doesn't give the
// ending away.
pub type Play {
  pub readonly round: Round,
  pub readonly setup: Setup,
  pub readonly phase: Phase,
  pub readonly in_air: Throw?,
  pub readonly review: Review?,
}
  claim (@phase == :flying) == (@in_air is not none)
  claim if @phase == :landed { @review is not none }
  claim if @phase == :aiming { not @round.is_over() }

  // The throw in the air has room in the set, and is just what the set will score.
  claim if @in_air is some(thrown) {
    not @round.is_over() and identical(thrown, @round.trial(thrown.setup))
  }

  // No notes on another throw are up during a flight.
  claim @in_air is none or @review is none

  // The advice belongs to the throw that it's shown with, and to today's wind.
  claim if @review is some(review) { is_true_in(review, @round.day.wind) }

  // Whenever the advice can be thrown, it's her best for the set that it would be thrown in.
  claim if @review is some(review) and not @round.is_over() {
    identical(review.advice, advise(@round, review.throw.setup))
  }

  // Once the set is over, that's a new one, with every marker still to be won.
  claim if @review is some(review) and @round.is_over() {
    identical(review.advice, advise(Round(@round.day), review.throw.setup))
  }

  // Notes that name a throw of this set are on that throw.
  claim if @review is some(review) and review.index is some(index) {
    0 <= index < @round.throws.size and identical(review.throw, @round.throws[index])
  }

pub fn Play.new() -> Play {
  Play { round: Round(:first_light), setup: Setup(), phase: :aiming, in_air: none, review: none }
}

pub fn Play.can_throw(self) -> Bool {
  claim result == (@in_air is none and @round.throws.size < 3)

  @phase != :flying and not @round.is_over()
}

// The throw that's in the air or under review.
pub fn Play.shown(self) -> Throw? {
  claim if @in_air is not none { identical(result, @in_air) }
  claim if @review is some(review) { identical(result, some(review.throw)) }
  claim if @in_air is none and @review is none { result is none }

  if @in_air is some(thrown) { thrown } else { @review?.throw }
}

pub fn Play.throw(edit self) {
  claim identical(@round, old @round) and @setup == old @setup
  claim if old @can_throw() {
    @in_air is some(thrown) and thrown.setup == @setup
  } else {
    identical(self, old self)
  }

  if not @can_throw() { return }
  @in_air = @round.trial(@setup)
  @review = none
  @phase = :flying
}

// Ends the flight that's in the air, if there is one.
pub fn Play.land(edit self) {
  claim @round.day == old @round.day and @setup == old @setup

  // A throw lands once.
  claim @in_air is none
  claim if old @in_air is none { identical(self, old self) }

  // The flight that was shown is the one that's scored, and the one that the coach talks about.
  claim if old @in_air is some(thrown) {
    identical(@round.throws, old @round.throws + [thrown])
      and @round.score() == old @round.score() + thrown.points()
      and @review is some(review)
      and review.index == some(old @round.throws.size)
      and @phase == :landed
  }

  thrown = @in_air.take() else return
  @round.throw(thrown.setup)
  @review = review_of(@round, thrown, @round.throws.size - 1)
  @phase = :landed
}

// The advice is for the next throw, which is in a new set if this one is over.
fn review_of(round: Round, thrown: Throw, index: Int?) -> Review {
  proved require identical(thrown.flight, fly(thrown.setup, round.day.wind))

  claim is_true_in(result, round.day.wind)

  next = if round.is_over() { Round(round.day) } else { round }
  Review { throw: thrown, index, advice: advise(next, thrown.setup) }
}

// Brings up one of the set's throws, with the coach's notes on it.
pub fn Play.look_back(edit self, index: Int) {
  require 0 <= index < @round.throws.size

  claim identical(@round, old @round) and @setup == old @setup
  claim if old @in_air is none {
    @review is some(review) and review.index == some(index) and @phase == :landed
  } else {
    identical(self, old self)
  }

  if @in_air is not none { return }
  @review = review_of(@round, @round.throws[index], index)
  @phase = :landed
}

// Puts the throw that's under review back on the field.
pub fn Play.replay(edit self) {
  claim identical(@round, old @round) and @setup == old @setup
  claim identical(@in_air, old @in_air) and identical(@review, old @review)
  claim (@phase == :landed) == (@review is not none)

  if @review is not none { @phase = :landed }
}

// Sets every dial and coin. A throw that's in the air keeps the setup that it left with.
pub fn Play.take_setup(edit self, take chosen: Setup) {
  claim @setup == chosen and identical(@round, old @round)
  claim identical(@in_air, old @in_air) and identical(@review, old @review)

  @setup = chosen
  if @can_throw() { @phase = :aiming }
}

// This takes the whole setup that the coach tried, since a trial says nothing about its change on
// top of any others that the player has made since.
pub fn Play.take_advice(edit self) {
  claim identical(@round, old @round) and identical(@review, old @review)

  // The next throw will fly just as her trial did.
  claim if old @review is some(review) and review.advice is some(advice) {
    @setup == advice.trial.setup and identical(fly(@setup, @round.day.wind), advice.trial.flight)
  } else {
    identical(self, old self)
  }

  chosen = copy @review?.advice?.trial.setup else return
  @take_setup(chosen)
}

pub fn Play.can_start_afresh(self) -> Bool {
  claim result
    == (@review is some(review) and not review.throw.flight.is_caught() and review.advice is none)

  // A miss never leaves the player with nothing to try.
  claim if @review is some(review) and not review.throw.flight.is_caught() and not result {
    review.advice is some(advice)
      and fly(review.throw.setup.after(advice.change), @round.day.wind).miss()
        < review.throw.flight.miss()
  }

  notes = @review else return false
  notes.advice is none and not notes.throw.flight.is_caught()
}

// Goes back to the opening throw. That may end no closer, so it's never the coach's advice.
pub fn Play.start_afresh(edit self) {
  claim identical(@round, old @round)
  claim identical(@in_air, old @in_air) and identical(@review, old @review)
  claim if old @can_start_afresh() {
    @setup.value(:tilt) == 38
      and @setup.value(:direction) == 63
      and @setup.value(:strength) == 88
      and @setup.value(:spin) == 620
      and every spot: Spot { not @setup.has_coin(spot) }
  } else {
    identical(self, old self)
  }

  if @can_start_afresh() { @take_setup(Setup()) }
}

// Begins a new set. The dials and the coins stay as they are. So do the coach's notes if the wind
// is the same, but in any other wind her trial would mean nothing. If the old set is abandoned, she
// thinks again, since its markers are back to be won.
pub fn Play.start(edit self, day: Day) {
  claim @round.day == day and @round.throws.is_empty() and @can_throw() and @setup == old @setup
  claim if day == old @round.day and old @review is some(notes) {
    @review is some(kept)
      and identical(kept.throw, notes.throw)
      and if old @round.is_over() { identical(kept.advice, notes.advice) }
  } else {
    @review is none
  }

  if day != @round.day { @review = none }
  @round = Round(day)
  if @review is some(notes) { @review = review_of(@round, notes.throw, none) }
  @in_air = none
  @phase = :aiming
}
