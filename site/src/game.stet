// The game on this page: its state of play, and the clock of the flight that's in the air. The
// rules of each move are in rules/play.stet.
import ./rules/days { Day, Flag }
import ./rules/field { Place }
import ./rules/play { Play }
import ./rules/setup { Change, Setup }
import ./rules/throw_set { Throw, ThrowSet }
import ./saving

var play = Play()

// This changes at every frame, so it's kept apart from all that's worked out from `play`.
var seconds_flown = 0.0

pub live set = @play.set
pub live setup = @play.setup
pub live notes = @play.notes()
pub live advice_status = @play.advice_status()

// The flag that's being practiced. Meanwhile, nothing is shown of the set.
pub live lesson_flag = @play.lesson_flag()
pub live shown_set = if @lesson_flag is none { @set } else { ThrowSet(@set.day) }

// How many throws have landed during this visit, in sets and lessons alike.
pub var landings = 0

// The throw that's in the air or that her notes are on, and how many seconds of it are shown.
pub live shown = @play.shown()
pub live duration = @shown?.flight.seconds() else 0.0
pub live playhead = if @is_flying { @seconds_flown } else { @duration * @play.phases.replayed }

pub live is_aiming = @play.phases.current() is :aiming(_)
pub live is_flying = @play.in_air() is not none
pub live can_throw = @play.can_throw()
pub live can_start_afresh = @play.can_start_afresh()
pub live can_show_me = @play.can_show_me()

// The throw whose flight is drawn on the field, and the flags that it has passed so far.
pub live on_field: Throw? = if @is_aiming { none } else { @shown }
pub live passed = Flag.all.filter(has_passed)

fn has_passed(flag: Flag) -> Bool {
  thrown = @on_field else return false
  @set.day.seconds_to_pass(thrown.flight, flag) is some(seconds) and seconds <= @playhead
}

pub fn adjust(change: Change) { take_setup(@setup.after(change)) }

// Turns the direction dial so that the throw sets off toward a place.
pub fn aim_at(place: Place) {
  from_wind = field.bearing_of(place) - F64(@set.day.wind.bearing)
  adjust(:turn(:direction, from_wind.round().to_int_clamped(-360, 360)))
}

pub fn throw() {
  if not @can_throw { return }
  @play.throw()
  @seconds_flown = 0.0
}

task fly {
  run while @is_flying

  var last_frame = await Window.next_frame()
  while @seconds_flown < @duration {
    now = await Window.next_frame()

    // A hidden tab gets no frames, so the flight waits for the player to come back.
    @seconds_flown += min(now - last_frame, 250.0) / 1000.0
    last_frame = now
  }

  land()
}

// Ends the flight that's in the air, whether or not it has all been shown.
pub fn land() {
  thrown = copy @play.in_air()?.setup else return
  @play.land()
  @landings += 1
  record(@play, thrown)
}

fn record(landed: Play, thrown: Setup) {
  // A lesson never changes a best score.
  claim if landed.lesson_flag() is not none { saving.record_score never called }

  if landed.lesson_flag() is none { saving.record_score(landed.set) }
  saving.enter_in_notebook(landed.set.day, thrown)
}

pub fn look_back(index: Int) { @play.look_back(index) }

pub fn replay(share: F64) { @play.replay(share) }

pub fn take_setup(take chosen: Setup) { @play.take_setup(chosen) }

pub fn take_advice() {
  // Her advice changes no best score or notebook entry.
  claim saving.record_score never called and saving.enter_in_notebook never called

  @play.take_advice()
}

pub fn start_afresh() { @play.start_afresh() }

pub fn show_me() { @play.show_me() }

pub fn practice(flag: Flag) { @play.practice(flag) }

pub fn back_to_set() { @play.back_to_set() }

pub fn start(day: Day) { @play.start(day) }
