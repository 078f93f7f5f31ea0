import ./setup { good_throw, setup_of }

fn played(day: Day, setups: [Setup]) -> ThrowSet {
  var set = ThrowSet(day)
  for chosen in setups { set.throw(chosen) }

  set
}

test "a caught throw scores the flags that it passed" {
  set = played(:first_light, [good_throw()])
  expect set.throws[0].scored == [:yellow, :orange, :red] and set.score() == 60
}

test "a flag scores only once" {
  set = played(:first_light, [good_throw(), good_throw()])
  expect set.throws.map(throw => throw.points()) == [60, 0] and set.score() == 60
}

test "a dropped throw scores nothing, and leaves its flags for a later throw" {
  set = played(:first_light, [setup_of(20, 66, 84, 660), good_throw()])
  expect set.day.is_passed(set.throws[0].flight, :yellow)
  expect set.throws.map(throw => throw.points()) == [0, 60]
}

test "a later catch doesn't score the flags that a dropped throw passed" {
  set = played(:first_light, [setup_of(20, 66, 84, 660), setup_of(15, 97, 114, 880)])
  expect set.day.is_passed(set.throws[0].flight, :red)
  expect set.throws[1].flight.is_caught() and not set.has_scored(:red)
}

test "a throw that ends just inside 3 m scores, and one that ends just outside doesn't" {
  inside = played(:first_light, [setup_of(21, 78, 97, 770)])
  outside = played(:first_light, [setup_of(8, 64, 86, 600)])
  expect 2.9 < inside.throws[0].flight.end().length() <= 3.0
  expect 3.0 < outside.throws[0].flight.end().length() <= 3.1
  expect inside.throws[0].flight.is_caught() and inside.score() == 30
  expect outside.day.is_passed(outside.throws[0].flight, :yellow)
  expect not outside.throws[0].flight.is_caught() and outside.score() == 0
}

test "there's no fourth throw" {
  set = played(:first_light, [Setup(), Setup(), Setup(), good_throw()])
  expect set.is_over() and set.throws.size == 3 and set.score() == 0
}

fn perfect_set(day: Day) -> List<Setup> {
  match day {
    :first_light => [good_throw(), setup_of(15, 97, 114, 880)]
    :sea_breeze => [setup_of(21, 85, 83, 810), setup_of(10, 79, 109, 820)]
    :still_noon => [setup_of(11, 90, 101, 560), setup_of(4, 73, 114, 620), setup_of(4, 57, 96, 600)]
    :rain_coming => [
      setup_of(32, 98, 67, 820),
      setup_of(1, 52, 108, 830),
      setup_of(15, 65, 115, 790, coins: [:leading_tip]),
    ]
    :golden_hour => [
      setup_of(7, 73, 111, 850),
      setup_of(15, 79, 116, 900, coins: [:leading_middle]),
      setup_of(0, 52, 108, 800),
    ]
    :last_light => [
      setup_of(3, 51, 98, 640),
      setup_of(2, 77, 111, 820, coins: [:leading_root]),
      setup_of(7, 42, 116, 720, coins: [:leading_tip]),
    ]
  }
}

test "every day's flags can all be scored in one set" {
  day = each(Day.all)
  expect played(day, perfect_set(day)).score() == most_points
}
