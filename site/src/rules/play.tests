import ./setup { setup_of }

// On the first day, `good` is caught for 60 points, and the coach brings `flat` home at a tilt of
// 12°.
fn good() -> Setup { setup_of(16, 66, 84, 660) }

fn flat() -> Setup { Setup() }

fn after_throws(setups: [Setup]) -> Play {
  var play = Play()
  for chosen in setups {
    play.take_setup(chosen)
    play.throw()
    play.land()
  }

  play
}

test "a throw lands once, as it left the hand" {
  var play = Play()
  play.take_setup(good())
  play.throw()
  play.take_setup(flat())
  play.throw()
  expect play.round.score() == 0 and play.shown()?.setup == good()
  play.land()
  play.land()
  expect play.round.throws.size == 1 and play.round.score() == 60
  expect play.shown()?.setup == good() and play.setup == flat()
}

test "the advice that's taken is for the throw that's being looked at" {
  var play = after_throws([flat(), good()])
  play.take_advice()
  expect play.setup == good()
  play.look_back(0)
  play.take_advice()
  expect play.setup.value(:direction) == 63 and play.setup.value(:tilt) < 38
}

test "advice goes on to a new set in the same wind, and to no other" {
  day = each(Day.all)
  var play = after_throws([flat()])
  play.start(day)
  play.take_advice()
  expect play.setup.value(:tilt) == if day == :first_light { 12 } else { 38 }
  expect play.review?.index is none
}

test "a flight can't be interrupted by an earlier throw, and a new set abandons it" {
  var play = after_throws([flat()])
  play.take_setup(good())
  play.throw()
  play.look_back(0)
  play.replay()
  expect play.phase == :flying and play.shown()?.setup == good()
  play.start(:first_light)
  play.land()
  expect play.round.throws.is_empty() and play.shown() is none
}

test "advice on a third throw goes for the flags of the new set, where it will be used" {
  var play = after_throws([good(), good(), setup_of(30, 70, 100, 780)])
  play.take_advice()
  play.start(:first_light)
  play.throw()
  play.land()
  expect play.round.score() == 60
}

test "so does advice from a set that's abandoned" {
  var play = after_throws([good(), setup_of(30, 70, 100, 780)])
  play.start(:first_light)
  play.take_advice()
  play.throw()
  play.land()
  expect play.round.score() == 60
}
