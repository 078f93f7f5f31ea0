// The state of play, and everything that the player can do to it.
import ./rules/days { Day, Marker }
import ./rules/field { Place }
import ./rules/round { Round, Throw }
import ./rules/setup { Change, Setup }

// After a landing, the field stays as it is until the player starts on the next throw.
pub type Phase = aiming | flying | landed

pub var round = Round(:first_light)
pub var setup = Setup()
pub var phase = Phase.aiming

// The throw that's in the air or being looked at, and how many seconds of it have been shown. It
// joins the round only when it lands, so that the score doesn't give the ending away.
pub var shown: Throw? = none
pub var playhead = 0.0

pub live is_flying = @phase == :flying
pub live can_throw = not @is_flying and not @round.is_over()

// The throw whose flight is drawn on the field, and the markers that it has passed so far.
pub live on_field: Throw? = if @phase == :aiming { none } else { @shown }
pub live passed = Marker.all.filter(has_passed)

fn has_passed(marker: Marker) -> Bool {
  thrown = @on_field else return false
  @round.day.seconds_to_pass(thrown.flight, marker) is some(seconds) and seconds <= @playhead
}

// A throw that's in the air keeps the setup that it left with.
pub fn adjust(change: Change) {
  @setup = @setup.after(change)
  if @can_throw { @phase = :aiming }
}

// Turns the direction dial so that the throw sets off toward a place.
pub fn aim_at(place: Place) {
  from_wind = field.bearing_of(place) - F64(@round.day.wind.bearing)
  adjust(:turn(:direction, from_wind.round().to_int_clamped(-360, 360)))
}

pub fn throw() {
  if not @can_throw { return }
  @shown = @round.trial(@setup)
  @playhead = 0.0
  @phase = :flying
}

task fly {
  run while @is_flying

  duration = @shown?.flight.seconds() else 0.0
  var last_frame = await Window.next_frame()
  while @playhead < duration {
    now = await Window.next_frame()

    // A hidden tab gets no frames, so the flight waits for the player to come back.
    @playhead += min(now - last_frame, 250.0) / 1000.0
    last_frame = now
  }

  land()
}

// Ends the flight that's in the air, whether or not it has all been shown.
pub fn land() {
  if not @is_flying { return }
  thrown = @shown else return
  @round.throw(thrown.setup)
  @playhead = thrown.flight.seconds()
  @phase = :landed
}

// Begins a new set. The dials and the coins stay as they are.
pub fn start(day: Day) {
  @round = Round(day)
  @shown = none
  @phase = :aiming
}
