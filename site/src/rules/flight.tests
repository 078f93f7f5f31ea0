import random
import ./days { Day }
import ./setup { Spot, any_setup, setup_of }

const breeze = Wind { bearing: 0, speed: 7 }

// In the breeze, this goes out, round and home.
fn full_loop() -> Setup { setup_of(16, 69, 84, 660) }

test "a full loop goes far out, round to the left, and back to the hand" {
  flight = fly(full_loop(), breeze)
  expect flight.is_caught() and 20.0 < flight.range() < 30.0
  expect flight.pose_at(1.0).position.x > 5.0 and flight.pose_at(4.0).position.x < -5.0
  expect flight.last_pose().position.z > 0.5
}

test "a full loop flattens little by little, and ends in a hover" {
  flight = fly(full_loop(), breeze)
  tilts = [0.0, 1.0, 2.0, 3.0, 5.0].map(seconds => flight.pose_at(seconds).tilt())
  for i in 1..tilts.size { expect 0.0 < tilts[i] - tilts[i - 1] < 30.0 }
  expect flight.last_pose().tilt() > 70.0 and flight.last_pose().velocity.length() < 3.0
}

test "too flat a throw soars, and too little spin drops it" {
  expect fly(full_loop().after(:turn(:tilt, 55)), breeze).height() > 15.0
  dropped = fly(full_loop().after(:turn(:spin, 380)), breeze)
  expect dropped.seconds() < 2.0 and not dropped.is_caught()
}

test "each dial does what its hint says" {
  usual = fly(full_loop(), breeze)
  tilted = fly(full_loop().after(:turn(:tilt, 26)), breeze)
  expect tilted.height() > usual.height() and tilted.range() < usual.range()
  harder = fly(full_loop().after(:turn(:strength, 96)), breeze)
  expect harder.height() > usual.height() and harder.seconds() > usual.seconds()
  expect fly(full_loop().after(:turn(:spin, 760)), breeze).range() > usual.range()
}

test "a coin carries a throw further, the more so the nearer it is to the tip" {
  bare = fly(full_loop(), breeze).range()
  ranges = [Spot.leading_root, Spot.leading_middle, Spot.leading_tip].map(
    spot => fly(full_loop().after(:tape(spot)), breeze).range()
  )
  expect bare < ranges[0] < ranges[1] < ranges[2]
}

test "a coin on the trailing arm flattens the wing sooner than one on the leading arm" {
  leading = fly(full_loop().after(:tape(:leading_tip)), breeze)
  trailing = fly(full_loop().after(:tape(:trailing_tip)), breeze)
  expect trailing.pose_at(2.0).tilt() > leading.pose_at(2.0).tilt()
}

test "direction is measured from the wind, so the whole flight swings round with it" {
  ahead = fly(full_loop(), breeze).pose_at(3.0).position
  swung = fly(full_loop(), Wind { ..breeze, bearing: 90 }).pose_at(3.0).position
  expect swung.x.is_near(ahead.y, 1e-6) and swung.y.is_near(-ahead.x, 1e-6)
}

test "a stronger wind carries a throw behind the player" {
  expect fly(full_loop(), Wind { ..breeze, speed: 15 }).end().y < -10.0
}

test "in still air, no throw gains energy" (changes: List<setup.Change>) {
  var chosen = Setup()
  for change in changes { chosen = chosen.after(change) }
  path = fly(chosen, Wind { bearing: 0, speed: 0 }).path

  // The spin is a store of energy too, so it's counted at a real boomerang's size.
  energies = path.map(
    pose => pose.velocity.length_squared() / 2.0
      + 9.81 * pose.position.z
      + 0.03 * pose.spin * pose.spin
  )
  expect energies[energies.size - 1] < energies[0]
}

test "even at the ends of the dials, every flight comes down within the field" {
  coins = if each(true, false) { Spot.all.filter(_ => true) } else { List<Spot>() }
  extreme = setup_of(each(0, 30, 60), each(-30, 120), each(60, 116), each(380, 900), coins: coins)
  flight = fly(extreme, Wind { bearing: 0, speed: each(0, 15) })
  expect flight.path.all(pose => pose.position.is_finite())
  expect flight.seconds() < 25.0 and flight.range() < 100.0
  expect flight.is_caught() or flight.last_pose().position.z <= 0.0
}

test "a throw that dips within reach is taken before it can rise out of it again" {
  (day, chosen) = each(
    (Day.golden_hour, setup_of(43, 111, 69, 560, coins: [:leading_middle])),
    (Day.sea_breeze, setup_of(28, 95, 115, 750, coins: [:leading_middle])),
  )
  flight = fly(chosen, day.wind)
  expect flight.is_caught() and flight.last_pose().velocity.z > 0.0
}

// This is README.md's rule for where a flight ends, worked out afresh.
fn expect_proper_end(flight: Flight) {
  away = flight.path.map(pose => pose.position.x.hypot(pose.position.y))
  heights = flight.path.map(pose => pose.position.z)
  last = away.size - 1
  expect flight.path.all(pose => pose.position.is_finite())
  expect heights[..last].all(height => height > 0.0)
  expect heights[last] <= 0.0 or (away[last] <= 3.0 and heights[last] <= 1.9)
  expect flight.is_caught() == (away[last] <= 3.0)
  expect flight.seconds() < 25.0 and flight.range() < 100.0

  // It always gets away from the player, and if it comes back within reach, it's taken.
  gone = away.find_where(meters => meters > 3.0) else panic("it never left")
  for step in gone..=last {
    if away[step] <= 3.0 and heights[step] <= 1.9 { expect flight.is_caught() }
  }
}

test "any throw on any day ends on the grass or in the hand" (seed: u32) {
  var rng = random.new(seed)
  for day in Day.all { expect_proper_end(fly(any_setup(edit rng), day.wind)) }
}

test "a throw with every dial at one end or the other ends on the grass or in the hand" {
  coins = Spot.all.filter(spot => spot.arm == :leading)
  extreme = setup_of(each(0, 60), each(-30, 120), each(60, 116), each(380, 900), coins: coins)
  for day in Day.all { expect_proper_end(fly(extreme, day.wind)) }
}
