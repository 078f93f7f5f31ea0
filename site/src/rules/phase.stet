// How far play has got, in the set and in any lesson. The moves are in play.stet.
import ./coach { Advice }
import ./days { Flag }
import ./throw_set { Throw }

// Where a throw was made. `index` is its place in the set.
pub type Origin = this_set(index: Int) | last_set | lesson(Flag)

// The coach's notes on one throw.
pub data Notes { throw: Throw, origin: Origin, advice: Advice? }

// After a landing, the field stays as it is until the player starts on the next throw. Her notes
// stay up while that's aimed, and come down when it's thrown.
pub type Phase = aiming(Notes?) | flying(Throw) | landed(Notes)

pub fn Phase.in_air(self) -> read Throw? {
  if self is :flying(thrown) { thrown } else { none }
}

pub fn Phase.notes(self) -> read Notes? {
  match self {
    :aiming(notes) => notes
    :flying(_) => none
    :landed(notes) => notes
  }
}

pub data Lesson { flag: Flag, phase: Phase }

// A lesson has a phase of its own, so the set's just waits where it is. `replayed` is the share of
// the notes' throw that's shown.
pub type Phases {
  pub readonly of_set: Phase = :aiming(none),
  pub readonly lesson: Lesson? = none,
  pub readonly replayed: F64 = 1.0,
}

pub fn Phases.new() -> Phases { Phases {} }

pub fn Phases.current(self) -> read Phase {
  if @lesson is some(lesson) { lesson.phase } else { @of_set }
}

// Replaces the current phase. All notes come up through here, and so with their whole throw shown,
// unless the caller asks for less.
pub fn Phases.enter(edit self, take phase: Phase, replayed: F64 = 1.0) {
  if edit @lesson is some(lesson) { lesson.phase = phase } else { @of_set = phase }
  @replayed = replayed
}

pub fn Phases.begin_lesson(edit self, flag: Flag) {
  @lesson = Lesson { flag, phase: :aiming(none) }
}

pub fn Phases.end_lesson(edit self) {
  if @lesson.take() is not none { @enter(@of_set) }
}
