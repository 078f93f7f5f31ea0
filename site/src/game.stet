// The state of play, and everything that the player can do to it.
import ./records
import ./rules/coach { Advice, advise }
import ./rules/days { Day, Marker }
import ./rules/field { Place }
import ./rules/round { Round, Throw }
import ./rules/setup { Change, Setup }

// After a landing, the field stays as it is until the player starts on the next throw.
pub type Phase = aiming | flying | landed

// The coach's notes on one throw. `index` is its place in the set, or none if it's left over from
// the set before.
pub data Review { throw: Throw, index: Int?, advice: Advice? }

pub var round = Round(:first_light)
pub var setup = Setup()
pub var phase = Phase.aiming
pub var review: Review? = none

// The throw that's in the air. It joins the round only when it lands, so that the score doesn't
// give the ending away.
var in_air: Throw? = none

// The throw that's in the air or under review, and how many seconds of it are shown.
pub live shown: Throw? = if @in_air is some(thrown) { thrown } else { @review?.throw }
pub live duration = @shown?.flight.seconds() else 0.0
pub var playhead = 0.0

pub live is_flying = @phase == :flying
pub live can_throw = not @is_flying and not @round.is_over()

// The throw whose flight is drawn on the field, and the markers that it has passed so far.
pub live on_field: Throw? = if @phase == :aiming { none } else { @shown }
pub live passed = Marker.all.filter(has_passed)

fn has_passed(marker: Marker) -> Bool {
  thrown = @on_field else return false
  @round.day.seconds_to_pass(thrown.flight, marker) is some(seconds) and seconds <= @playhead
}

// A throw that's in the air keeps the setup that it left with.
pub fn adjust(change: Change) { take_setup(@setup.after(change)) }

// Turns the direction dial so that the throw sets off toward a place.
pub fn aim_at(place: Place) {
  from_wind = field.bearing_of(place) - F64(@round.day.wind.bearing)
  adjust(:turn(:direction, from_wind.round().to_int_clamped(-360, 360)))
}

pub fn throw() {
  if not @can_throw { return }
  @in_air = @round.trial(@setup)
  @review = none
  @playhead = 0.0
  @phase = :flying
}

task fly {
  run while @is_flying

  var last_frame = await Window.next_frame()
  while @playhead < @duration {
    now = await Window.next_frame()

    // A hidden tab gets no frames, so the flight waits for the player to come back.
    @playhead += min(now - last_frame, 250.0) / 1000.0
    last_frame = now
  }

  land()
}

// Ends the flight that's in the air, whether or not it has all been shown.
pub fn land() {
  thrown = @in_air.take() else return
  @round.throw(thrown.setup)
  look_back(@round.throws.size - 1)
  records.record(@round.day, @round.score())
}

// Brings up one of the set's throws, with the coach's notes on it.
pub fn look_back(index: Int) {
  if @in_air is not none { return }
  thrown = @round.throws[index]
  @review = Review { throw: thrown, index, advice: advise(@round, thrown.setup) }
  @playhead = thrown.flight.seconds()
  @phase = :landed
}

// Shows the throw that's under review at a share of the way through its flight.
pub fn rewind_to(share: F64) {
  if @review is none { return }
  @playhead = @duration * share
  @phase = :landed
}

// Sets every dial and coin. Advice is taken this way, since a trial says nothing about its change
// on top of any others that the player has made since.
pub fn take_setup(take chosen: Setup) {
  @setup = chosen
  if @can_throw { @phase = :aiming }
}

// Begins a new set. The dials and the coins stay as they are. So do the coach's notes if the wind
// is the same, but in any other wind her trial would mean nothing.
pub fn start(day: Day) {
  if day != @round.day { @review = none }
  if edit @review is some(notes) { notes.index = none }
  @round = Round(day)
  @in_air = none
  @phase = :aiming
}
