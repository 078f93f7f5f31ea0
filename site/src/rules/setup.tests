import random

// Makes a setup from the four dials' values, in the order that the page shows them.
pub fn setup_of(tilt: Int, direction: Int, strength: Int, spin: Int, coins: [Spot] = []) -> Setup {
  var setup = Setup()
    .after(:turn(:tilt, tilt))
    .after(:turn(:direction, direction))
    .after(:turn(:strength, strength))
    .after(:turn(:spin, spin))
  for spot in coins { setup = setup.after(:tape(spot)) }

  setup
}

// On First light, this passes the 10, 20 and 30, and is caught 1.1 m away after 7.7 seconds.
pub fn good_throw() -> Setup { setup_of(16, 66, 84, 660) }

// Draws evenly from the dials' positions, with a coin on about a third of the spots.
pub fn any_setup(edit rng: random.Rng) -> Setup {
  var setup = Setup()
  for dial in Dial.all {
    notch = rng.below((dial.high - dial.low) / dial.step + 1)
    setup = setup.after(:turn(dial, dial.low + notch * dial.step))
  }

  for spot in Spot.all {
    if rng.below(3) == 0 { setup = setup.after(:tape(spot)) }
  }

  setup
}

test "a dial stops at its ends" {
  expect Setup().after(:turn(:tilt, 500)).value(:tilt) == 60
  expect Setup().after(:turn(:direction, -500)).value(:direction) == -30
}

test "toggling a spot tapes a coin there, and toggling again takes it off" (spot: Spot) {
  taped = Setup().after(Setup().toggle(spot))
  expect taped.taped_spots() == [spot]
  expect taped.after(taped.toggle(spot)) == Setup()
}
