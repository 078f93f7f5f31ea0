// The state of play, and everything that the player can do to it. Other files can't write its
// fields, so its claims hold whatever is pressed, in any order.
import ./coach { advise, changes_to_try, differences, is_closer }
import ./days { Day, Flag }
import ./field { Wind }
import ./flight { fly }
import ./lesson { advise_on, counts, is_progress, practice_throw }
import ./phase { Notes, Origin, Phases }
import ./setup { Setup, Spot }
import ./show_me { winner }
import ./throw_set { Throw, ThrowSet }

// The throw flew in this wind, and what the coach says of it is so in this wind.
spec fn is_true_in(notes: Notes, wind: Wind) -> Bool {
  opaque

  (setup, flight) = (notes.throw.setup, notes.throw.flight)
  identical(flight, fly(setup, wind))
    and if notes.advice is some(advice) {
      advice.trial.setup == setup.after(advice.change)
        and identical(advice.trial.flight, fly(advice.trial.setup, wind))
        and advice.trial.flight.miss() < flight.miss()
        and not flight.is_caught()
    } else {
      flight.is_caught() or every change in changes_to_try(setup) {
        fly(setup.after(change), wind).miss() >= flight.miss()
      }
    }
}

// These notes belong with this set, whether they're up or are waiting for a lesson to end.
spec fn suits_set(notes: Notes, set: ThrowSet) -> Bool {
  // The advice belongs to the throw that it's shown with, and to today's wind.
  is_true_in(notes, set.day.wind)
    // Whenever the advice can be thrown, it's her best for the set that it would be thrown in.
    and if not set.is_over() { identical(notes.advice, advise(set, notes.throw.setup)) }
    // Once the set is over, that's a new one, with every flag still to be won.
    and if set.is_over() {
      identical(notes.advice, advise(ThrowSet(set.day), notes.throw.setup))
    }
    // Notes that name a throw of this set are on that throw.
    and match notes.origin {
      :this_set(index) => 0 <= index < set.throws.size and identical(notes.throw, set.throws[index])
      :last_set => true
      :lesson(_) => false
    }
}

// A throw joins the set only when it lands, so that the score doesn't give the ending away.
pub type Play { pub readonly set: ThrowSet, pub readonly setup: Setup, pub readonly phases: Phases }
  // A throw that's being aimed or flown has room in the set.
  claim @phases.of_set is :landed(_) or not @set.is_over()

  // The set's throw in the air is just what the set will score, and no lesson is going on.
  claim if @phases.of_set is :flying(thrown) {
    identical(thrown, @set.trial(thrown.setup)) and @phases.lesson is none
  }

  claim if @phases.of_set.notes() is some(notes) { suits_set(notes, @set) }

  // A lesson's throws fly in today's wind and score nothing, and her advice is for its flag.
  claim if @phases.lesson is some(lesson) and lesson.phase is :flying(thrown) {
    identical(thrown, practice_throw(@set.day, thrown.setup))
  }

  claim if @phases.lesson is some(lesson) and lesson.phase.notes() is some(notes) {
    identical(notes.throw, practice_throw(@set.day, notes.throw.setup))
      and identical(notes.advice, advise_on(@set.day, lesson.flag, notes.throw.setup))
      and notes.origin == :lesson(lesson.flag)
  }

pub fn Play.new() -> Play {
  Play { set: ThrowSet(:first_light), setup: Setup(), phases: Phases() }
}

pub fn Play.in_air(self) -> read Throw? { @phases.current().in_air() }

pub fn Play.notes(self) -> read Notes? { @phases.current().notes() }

// The flag that's being practiced.
pub fn Play.lesson_flag(self) -> Flag? { @phases.lesson?.flag }

// No lesson began or ended, and if there is one, the set is still waiting as it was.
spec fn keeps_lesson(now: Play, was: Play) -> Bool {
  now.lesson_flag() == was.lesson_flag()
    and (now.lesson_flag() is none or identical(now.phases.of_set, was.phases.of_set))
}

pub fn Play.can_throw(self) -> Bool {
  claim result == (@in_air() is none and (@lesson_flag() is not none or @set.throws.size < 3))

  @in_air() is none and (@lesson_flag() is not none or not @set.is_over())
}

// The throw that's in the air, or that her notes are on.
pub fn Play.shown(self) -> Throw? {
  claim if @in_air() is not none { identical(result, @in_air()) }
  claim if @notes() is some(notes) { identical(result, some(notes.throw)) }
  claim if @in_air() is none and @notes() is none { result is none }

  if @in_air() is some(thrown) { thrown } else { @notes()?.throw }
}

pub fn Play.throw(edit self) {
  claim keeps_lesson(self, old self)
  claim identical(@set, old @set) and @setup == old @setup
  claim if old @can_throw() {
    @in_air() is some(thrown) and thrown.setup == @setup
  } else {
    identical(self, old self)
  }

  if not @can_throw() { return }
  thrown = if @lesson_flag() is none {
    @set.trial(@setup)
  } else {
    practice_throw(@set.day, @setup)
  }

  @phases.enter(:flying(thrown))
}

// Ends the flight that's in the air, if there is one.
pub fn Play.land(edit self) {
  claim keeps_lesson(self, old self)
  claim @set.day == old @set.day and @setup == old @setup

  // A throw lands once.
  claim @in_air() is none
  claim if old @in_air() is none { identical(self, old self) }

  // The flight that was shown is the one that's scored, and the one that the coach talks about.
  claim if old @in_air() is some(thrown) and @lesson_flag() is none {
    identical(@set.throws, old @set.throws + [thrown])
      and @set.score() == old @set.score() + thrown.points()
      and @phases.current() is :landed(notes)
      and notes.origin == :this_set(old @set.throws.size)
  }

  // In a lesson she talks about it too, but the set never hears of it.
  claim if @lesson_flag() is not none { identical(@set, old @set) }
  claim if old @in_air() is some(thrown) {
    @phases.current() is :landed(notes) and identical(notes.throw, thrown)
  }

  thrown = copy @in_air() else return
  notes = if @lesson_flag() is some(flag) {
    Notes { throw: thrown, origin: :lesson(flag), advice: advise_on(@set.day, flag, thrown.setup) }
  } else {
    @set.throw(thrown.setup)
    notes_on(@set, thrown, :this_set(@set.throws.size - 1))
  }

  @phases.enter(:landed(notes))
}

// The advice is for the next throw, which is in a new set if this one is over.
fn notes_on(set: ThrowSet, thrown: Throw, origin: Origin) -> Notes {
  proved require identical(thrown.flight, fly(thrown.setup, set.day.wind))

  claim is_true_in(result, set.day.wind)

  next = if set.is_over() { ThrowSet(set.day) } else { set }
  Notes { throw: thrown, origin, advice: advise(next, thrown.setup) }
}

// Brings up one of the set's throws, with the coach's notes on it.
pub fn Play.look_back(edit self, index: Int) {
  require 0 <= index < @set.throws.size

  claim keeps_lesson(self, old self)
  claim identical(@set, old @set) and @setup == old @setup
  claim if old @in_air() is none and @lesson_flag() is none {
    @phases.current() is :landed(notes) and notes.origin == :this_set(index)
  } else {
    identical(self, old self)
  }

  if @in_air() is not none or @lesson_flag() is not none { return }
  @phases.enter(:landed(notes_on(@set, @set.throws[index], :this_set(index))))
}

// Puts the throw that her notes are on back on the field, at a share of the way through it.
pub fn Play.replay(edit self, share: F64) {
  claim keeps_lesson(self, old self)
  claim identical(@set, old @set) and @setup == old @setup
  claim identical(@in_air(), old @in_air()) and identical(@notes(), old @notes())
  claim (@phases.current() is :landed(_)) == (@notes() is not none)

  if @notes() is some(notes) { @phases.enter(:landed(notes), replayed: share) }
}

// Sets every dial and coin. A throw that's in the air keeps the setup that it left with.
pub fn Play.take_setup(edit self, take chosen: Setup) {
  claim keeps_lesson(self, old self)
  claim @setup == chosen and identical(@set, old @set)
  claim identical(@in_air(), old @in_air()) and identical(@notes(), old @notes())

  @setup = chosen
  if @can_throw() and @phases.current() is :landed(notes) {
    @phases.enter(:aiming(notes), replayed: @phases.replayed)
  }
}

// What taking her advice would set up: her change, on top of the player's own. But her advice
// always helps, so it's just her trial if the player's changes would spoil that.
fn Play.advised_setup(self) -> Setup? {
  notes = try @notes()
  advice = try notes.advice
  combined = @setup.after(advice.change)
  (last, next) = (notes.throw.flight, fly(combined, @set.day.wind))
  helps = if notes.origin is :lesson(flag) {
    is_progress(next, last, @set.day, flag)
  } else {
    is_closer(next, last)
  }

  if helps { combined } else { advice.trial.setup }
}

// How the dials and coins stand with her advice. The changes in question are the player's own,
// made since the throw.
pub type AdviceStatus = would_keep_changes | would_undo_changes | taken | taken_with_changes

pub fn Play.advice_status(self) -> AdviceStatus? {
  claim (result is none) == (@notes()?.advice is none)
  claim (result == some(:taken)) == (@notes()?.advice?.trial.setup == some(@setup))

  advice = try @notes()?.advice
  advised = try @advised_setup()
  if advised != @setup.after(advice.change) { return :would_undo_changes }
  if advised != @setup { return :would_keep_changes }
  if @setup == advice.trial.setup { :taken } else { :taken_with_changes }
}

pub fn Play.take_advice(edit self) {
  claim keeps_lesson(self, old self)
  claim identical(@set, old @set) and identical(@notes(), old @notes())
  claim identical(@in_air(), old @in_air())

  // Her change is made on top of the player's own exactly when that throw would count as a trial.
  claim if old @notes() is some(notes) and notes.advice is some(advice) {
    (day, combined) = (@set.day, (old @setup).after(advice.change))
    (last, next) = (notes.throw.flight, fly(combined, day.wind))
    are_kept = if @lesson_flag() is some(flag) {
      counts(next, last, day, flag)
    } else {
      next.miss() < last.miss()
    }

    @setup == if are_kept { combined } else { advice.trial.setup }
  } else {
    identical(self, old self)
  }

  // The player is told beforehand whether it will move anything, and whether it will undo anything.
  claim if @notes()?.advice is some(advice) {
    status = old @advice_status()
    (status is some(:taken | :taken_with_changes)) == (@setup == old @setup)
      and (status == some(:would_undo_changes)) == (@setup != (old @setup).after(advice.change))
  }

  // No more than one thing moves, unless she sets up her trial.
  claim differences(@setup, old @setup) <= 1 or @notes()?.advice?.trial.setup == some(@setup)

  // Once it's taken, there's nothing left to set up.
  claim if @notes()?.advice is not none { @advised_setup() == some(@setup) }

  // If nothing has changed since the throw, the next one will fly just as her trial did.
  claim if @notes() is some(notes) and notes.advice is some(advice) {
    if old @setup == notes.throw.setup {
      @setup == advice.trial.setup and identical(fly(@setup, @set.day.wind), advice.trial.flight)
    }
  }

  // In a set, the next throw always ends closer than the one that her notes are on.
  claim if @lesson_flag() is none and @notes() is some(notes) and notes.advice is not none {
    fly(@setup, @set.day.wind).miss() < notes.throw.flight.miss()
  }

  // In a lesson, the next throw always narrows the gap, or keeps the ring and ends closer.
  claim if @lesson_flag() is some(flag) and @notes() is some(notes) and notes.advice is not none {
    (day, last, next) = (@set.day, notes.throw.flight, fly(@setup, @set.day.wind))
    day.gap(next, flag) < day.gap(last, flag)
      or (day.is_passed(last, flag) and day.is_passed(next, flag) and next.miss() < last.miss())
  }

  chosen = @advised_setup() else return
  @take_setup(chosen)
}

pub fn Play.can_start_afresh(self) -> Bool {
  claim result
    == (@notes() is some(notes) and not notes.throw.flight.is_caught() and notes.advice is none)

  // A miss never leaves the player with nothing to try.
  claim if @notes() is some(notes) and not notes.throw.flight.is_caught() and not result {
    notes.advice is some(advice)
      and if @lesson_flag() is none {
        fly(notes.throw.setup.after(advice.change), @set.day.wind).miss()
          < notes.throw.flight.miss()
      }
  }

  notes = @notes() else return false
  notes.advice is none and not notes.throw.flight.is_caught()
}

// Goes back to the opening throw. That may end no closer, so it's never the coach's advice.
pub fn Play.start_afresh(edit self) {
  claim keeps_lesson(self, old self)
  claim identical(@set, old @set)
  claim identical(@in_air(), old @in_air()) and identical(@notes(), old @notes())
  claim if old @can_start_afresh() {
    @setup.value(:tilt) == 38
      and @setup.value(:direction) == 63
      and @setup.value(:strength) == 88
      and @setup.value(:spin) == 620
      and every spot: Spot { not @setup.has_coin(spot) }
  } else {
    identical(self, old self)
  }

  if @can_start_afresh() { @take_setup(Setup()) }
}

pub fn Play.can_show_me(self) -> Bool {
  claim result
    == (@lesson_flag() is some(flag)
      and @notes() is some(notes)
      and not @set.day.is_won(notes.throw.flight, flag)
      and notes.advice is none)

  notes = @notes() else return false
  notes.origin is :lesson(flag)
    and notes.advice is none
    and not @set.day.is_won(notes.throw.flight, flag)
}

// Sets up a throw that wins the lesson's flag. That's many changes, so it's never her advice.
pub fn Play.show_me(edit self) {
  claim keeps_lesson(self, old self) and identical(@set, old @set)
  claim identical(@in_air(), old @in_air()) and identical(@notes(), old @notes())
  claim if old @can_show_me() {
    @lesson_flag() is some(flag) and @setup == winner(@set.day, flag)
  } else {
    identical(self, old self)
  }

  flag = @lesson_flag() else return
  if @can_show_me() { @take_setup(winner(@set.day, flag)) }
}

// Begins a lesson, unless a throw is in the air or the lesson on that flag has already begun.
pub fn Play.practice(edit self, flag: Flag) {
  claim identical(@set, old @set) and @setup == old @setup
  claim identical(@phases.of_set, old @phases.of_set)
  claim if old @in_air() is none and old @lesson_flag() != some(flag) {
    @lesson_flag() == some(flag) and @notes() is none and @can_throw()
  } else {
    identical(self, old self)
  }

  if @in_air() is none and @lesson_flag() != some(flag) { @phases.begin_lesson(flag) }
}

// Ends the lesson, if there is one, and abandons its throw if that's in the air.
pub fn Play.back_to_set(edit self) {
  claim @lesson_flag() is none and identical(@set, old @set) and @setup == old @setup
  claim identical(@phases.current(), old @phases.of_set)
  claim if old @lesson_flag() is none { identical(self, old self) } else { @in_air() is none }

  @phases.end_lesson()
}

// Begins a new set. The dials and the coins stay as they are. So do the old set's notes if the wind
// is the same, but in any other wind her trial would mean nothing. If the old set is abandoned, she
// thinks again, since its flags are back to be won.
pub fn Play.start(edit self, day: Day) {
  claim @set.day == day and @set.throws.is_empty() and @can_throw() and @setup == old @setup
  claim @lesson_flag() is none
  claim if day == old @set.day and (old @phases.of_set).notes() is some(notes) {
    @notes() is some(kept)
      and identical(kept.throw, notes.throw)
      and if old @set.is_over() { identical(kept.advice, notes.advice) }
  } else {
    @notes() is none
  }

  @back_to_set()
  carried = if day == @set.day { @notes()?.throw } else { none }
  @set = ThrowSet(day)
  @phases.enter(:aiming(carried.map(thrown => notes_on(@set, thrown, :last_set))))
}
