import random
import vectors { vec2 }
import ./setup { any_setup, good_throw, setup_of }

test "a landing is described as the player would see it" {
  expect whereabouts(vec2(1.0, 9.0)) == "in front of you"
  expect whereabouts(vec2(-9.0, 1.0)) == "to your left"
  expect whereabouts(vec2(6.0, -7.0)) == "behind on your right"
  expect whereabouts(vec2(each(-1.0, 1.0), -9.0)) == "behind you"
}

fn shape(day: Day, chosen: Setup) -> Shape { shape_of(ThrowSet(day).trial(chosen), day) }

test "each kind of flight is recognized" {
  expect shape(:first_light, good_throw()) == :hovered_home
  expect shape(:first_light, setup_of(16, 66, 84, 380)) == :dived
  expect shape(:first_light, Setup()) == :soared
  expect shape(:first_light, setup_of(20, 66, 84, 660)) == :came_close
  expect shape(:last_light, good_throw()) == :blew_past
  expect shape(:rain_coming, setup_of(11, 49, 110, 580)) == :flew_past
  expect shape(:still_noon, setup_of(20, 66, 100, 700, coins: [:leading_tip, :trailing_tip]))
    == :fell_short
  expect shape(:first_light, setup_of(16, 110, 84, 660)) == :went_wide
}

test "the coach says which flags scored, and why the others didn't" {
  var set = ThrowSet(:first_light)
  for tilt in [20, 14, 14] { set.throw(setup_of(tilt, 66, 84, 660)) }
  expect set.throws.map(throw => about_flags(throw, set)) == [
    "It passed the 10, 20 and 30, but only a catch scores.",
    "That scores the 10 and 30.",
    "It passed the 10 and 30, which you already had.",
  ]
  expect nearest_miss(set.throws[1].flight, set) == "You missed the ring of the 20 by 0.5 m."
}

fn worded(change: setup.Change) -> Text {
  recommendation(
    Advice { change, trial: ThrowSet(:first_light).trial(Setup().after(change)) },
    Setup(),
  )
}

test "a recommendation says which way to go, and how far" {
  expect worded(:turn(:tilt, 12)) == "Hold it more upright: 12° instead of 38°."
  expect worded(:turn(:direction, 90)) == "Aim further right: 90° right instead of 63° right."
  expect worded(:turn(:strength, 70)) == "Throw more gently: 70 km/h instead of 88 km/h."
  expect worded(:turn(:spin, 800)) == "Give it more spin: 800 rpm instead of 620 rpm."
  expect worded(:tape(:trailing_tip)) == "Tape a coin to the tip of the trailing arm."
  expect worded(:turn(:tilt, 40)) == "Lean it over more: 40° instead of 38°."
  expect worded(:turn(:direction, -3)) == "Aim further left: 3° left instead of 63° right."
  expect worded(:turn(:strength, 90)) == "Throw harder: 90 km/h instead of 88 km/h."
  expect worded(:turn(:spin, 600)) == "Give it less spin: 600 rpm instead of 620 rpm."
  expect worded(:peel(:leading_root)) == "Take the coin off the root of the leading arm."
}

fn evidence_for(chosen: Setup) -> Text {
  evidence(Advice { change: :turn(:tilt, 0), trial: ThrowSet(:first_light).trial(chosen) })
}

test "the coach promises a catch only if her trial was one" {
  expect evidence_for(setup_of(21, 78, 97, 770))
    == "My trial with just that change ended 3.0 m away, near enough to catch."
  expect evidence_for(setup_of(39, 93, 63, 540))
    == "My trial with just that change ended 3.1 m away, closer but not a catch yet."
}

test "the wind isn't said to carry a throw past you if it was downwind all along" {
  expect shape(:last_light, setup_of(28, 120, 109, 580)) == :went_wide
}

// Whether what the comment tells the player did happen, judged from the path alone.
fn is_true_of(kind: Shape, flight: Flight, day: Day) -> Bool {
  away = flight.path.map(pose => pose.position.x.hypot(pose.position.y))
  upwind = flight.path.map(pose => pose.position.xy().dot(field.toward(F64(day.wind.bearing))))
  last = away.size - 1
  is_home = away[last] <= 3.0
  came_back = away.any(meters_out => meters_out > away[last] + 5.0)
  climbed = flight.path.any(pose => pose.position.z > 4.0)
  speed = flight.last_pose().velocity.length()
  match kind {
    :hovered_home => is_home and came_back and flight.last_pose().tilt() > 45.0 and speed < 6.0
    :came_in_fast => is_home and speed > 4.0
    :popped_up => is_home and climbed
    :dived => not is_home and not came_back
    :soared => not is_home and climbed
    :came_close => not is_home and came_back and away[last] <= 6.0
    :blew_past | :flew_past =>
      not is_home and upwind.any(ahead => ahead > 0.0) and upwind[last] < 0.0
    :fell_short => not is_home and upwind[last] > 0.0
    :went_wide => not is_home
  }
}

test "whatever the throw, the coach's comment says what happened" {
  var rng = random.new(1)
  day = each(Day.all)
  for _ in 0..2000 {
    thrown = ThrowSet(day).trial(any_setup(edit rng))
    kind = shape_of(thrown, day)
    expect is_true_of(kind, thrown.flight, day)
  }
}

// Still air is the same on every bearing, so this turns the field until upwind is straight ahead.
fn goes_past_in_still_air(chosen: Setup) -> Bool {
  end = fly(chosen, Wind { bearing: 0, speed: 0 }).end()
  end.length() > 3.0 and end.y <= 0.0
}

test "of the throws that go past you, the wind is blamed for just those that needed it" {
  var rng = random.new(2), blamed = 0, excused = 0
  day = each(Day.all)
  for _ in 0..2000 {
    chosen = any_setup(edit rng)
    words = shape(day, chosen).comment
    if not words.contains("past you") { continue }
    expect words.contains("wind") == not goes_past_in_still_air(chosen)
    if words.contains("wind") { blamed += 1 } else { excused += 1 }
  }

  expect blamed > 0 and excused > 0
}
