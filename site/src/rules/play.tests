import ./setup { good_throw, setup_of }

// On First light, the coach brings this home at a tilt of 12°.
fn opening_throw() -> Setup { Setup() }

fn Play.throw_and_land(edit self, chosen: Setup) {
  @take_setup(chosen)
  @throw()
  @land()
}

fn after_throws(setups: [Setup]) -> Play {
  var play = Play()
  for chosen in setups { play.throw_and_land(chosen) }

  play
}

test "a throw lands once, as it left the hand" {
  var play = Play()
  play.take_setup(good_throw())
  play.throw()
  play.take_setup(opening_throw())
  play.throw()
  expect play.set.score() == 0 and play.shown()?.setup == good_throw()
  play.land()
  play.land()
  expect play.set.throws.size == 1 and play.set.score() == 60
  expect play.shown()?.setup == good_throw() and play.setup == opening_throw()
}

test "the advice that's taken is for the throw that's being looked at" {
  var play = after_throws([opening_throw(), good_throw()])
  play.take_advice()
  expect play.setup == good_throw()
  play.look_back(0)
  play.take_advice()
  expect play.setup == setup_of(12, 66, 84, 660)
}

test "advice goes on to a new set in the same wind, and to no other" {
  day = each(Day.all)
  var play = after_throws([opening_throw()])
  play.start(day)
  play.take_advice()
  expect play.setup.value(:tilt) == if day == :first_light { 12 } else { 38 }
  expect play.notes()?.origin == if day == :first_light { some(Origin.last_set) } else { none }
}

test "a flight can't be interrupted by an earlier throw, and a new set abandons it" {
  var play = after_throws([opening_throw()])
  play.take_setup(good_throw())
  play.throw()
  play.look_back(0)
  play.replay(0.5)
  expect play.phases.current() is :flying(_) and play.shown()?.setup == good_throw()
  play.start(:first_light)
  play.land()
  expect play.set.throws.is_empty() and play.shown() is none
}

test "advice on a third throw goes for the flags of the new set, where it will be used" {
  var play = after_throws([good_throw(), good_throw(), setup_of(30, 70, 100, 780)])
  play.take_advice()
  play.start(:first_light)
  play.throw()
  play.land()
  expect play.set.score() == 60
}

test "advice from a set that's abandoned goes for the flags of the new set" {
  var play = after_throws([good_throw(), setup_of(30, 70, 100, 780)])
  play.start(:first_light)
  play.take_advice()
  play.throw()
  play.land()
  expect play.set.score() == 60
}

test "after lessons, a set is as it was left, however far it had got" {
  left = after_throws([good_throw(), opening_throw(), opening_throw()][..each(0..=3)])
  var play = copy left
  for flag in [Flag.yellow, :blue] {
    play.practice(flag)
    expect play.phases.current() == :aiming(none)
    for _ in 0..4 { play.throw_and_land(setup_of(15, 97, 114, 880)) }
    expect play.notes() is some(notes) and notes.throw.flight.is_caught()
    expect play.shown()?.points() == 0
  }

  play.throw()
  play.back_to_set()
  play.land()
  expect play == Play { ..left, setup: setup_of(15, 97, 114, 880) }
}

test "a lesson can't begin during a flight, and choosing its own flag again changes nothing" {
  var play = Play()
  play.throw()
  play.practice(:blue)
  expect play.lesson_flag() is none and play.phases.current() is :flying(_)
  play.land()
  play.practice(:blue)
  play.throw()
  play.practice(:red)
  play.land()
  before = copy play
  play.practice(:blue)
  play.look_back(0)
  expect play == before and play.notes()?.advice?.change == some(:turn(:tilt, 2))
}

test "a new set ends a lesson, and only the old set's advice carries over" {
  day = each(Day.first_light, Day.sea_breeze)
  var play = after_throws([opening_throw()])
  play.practice(:blue)
  play.throw_and_land(opening_throw())
  play.start(day)
  play.take_advice()
  expect play.lesson_flag() is none and play.set.throws.is_empty()
  expect play.setup.value(:tilt) == if day == :first_light { 12 } else { 38 }
}

test "a lesson keeps the player's tilt only if the throw would still pass the ring" {
  // At 20° it would end far closer, but miss the ring by 0.8 m. At 50° it does worse than her
  // trial, and still better than the throw.
  (mine, expected) = each((20, 38), (30, 30), (50, 50), (60, 38))
  var play = Play()
  play.start(:rain_coming)
  play.practice(:yellow)
  play.throw_and_land(opening_throw())
  play.take_setup(setup_of(mine, 63, 88, 620))
  play.take_advice()
  expect play.setup == setup_of(expected, 63, 60, 620)
}

test "a set keeps the player's changes only if the throw would end a tenth closer" {
  // The throw is down 20.1 m away, so the second of these is a tie.
  (direction, strength, miss) = each((63, 65, 200), (62, 65, 201), (63, 66, 207))
  combined = setup_of(12, direction, strength, 620)
  var play = after_throws([opening_throw(), opening_throw(), opening_throw()][..each(1, 3)])
  expect play.set.trial(combined).flight.miss() == miss
  play.take_setup(setup_of(38, direction, strength, 620))
  play.take_advice()
  expect play.setup == if miss == 200 { combined } else { setup_of(12, 63, 88, 620) }
}

test "her advice's status says whether it's taken, and what becomes of the player's changes" {
  // She wants a tilt of 12°. A strength of 65 still lets that help, and one of 66 doesn't.
  (tilt, strength, status) = each(
    (38, 88, AdviceStatus.would_keep_changes),
    (38, 65, AdviceStatus.would_keep_changes),
    (38, 66, AdviceStatus.would_undo_changes),
    (12, 66, AdviceStatus.would_undo_changes),
    (12, 88, AdviceStatus.taken),
    (12, 65, AdviceStatus.taken_with_changes),
  )
  var play = after_throws([opening_throw()])
  play.take_setup(setup_of(tilt, 63, strength, 620))
  expect play.advice_status() == status
  play.throw()
  expect play.advice_status() is none
}
