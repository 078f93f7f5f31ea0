import random
import ./days { Day }
import ./setup { any_setup }

// Whether a caption and its explanation are true of a moment. It goes by what's drawn, which is
// where the boomerang is and how it leans, just before and just after.
fn is_true(act: Act, flight: Flight, seconds: F64) -> Bool {
  (now, soon) = (flight.pose_at(seconds), flight.pose_at(seconds + 1e-6))
  velocity = (soon.position - now.position) / 1e-6
  came = (now.position - flight.pose_at(seconds - 0.02).position).xy()
  going = (flight.pose_at(seconds + 0.02).position - now.position).xy()
  is_held_up = now.tilt() > 60.0 and velocity.z.abs() < 3.0
  is_over = seconds >= flight.seconds()
  match act {
    :ready => false
    :turning => not is_over and came.cross(going) >= 0.0
    :flattening => soon.tilt() > now.tilt()
    :gliding => not is_over and is_held_up
    :hovering => not is_over and is_held_up and velocity.length() < 5.5
    :climbing => velocity.z > 0.0
    :level => not is_over and velocity.z.abs() < 1.0
    :falling => velocity.z < 0.0
    :caught => is_over and flight.is_caught()
    :grounded => is_over and now.position.z <= 0.0
  }
}

test "at any moment of any throw, the caption is true" {
  set_time_limit(120s)
  day = each(Day.all)
  var rng = random.new(u64(Int(day))), shown = Set<Act>(), untrue = Set<Text>()
  for _ in 0..100 {
    flown = flight.fly(any_setup(edit rng), day.wind)

    // Replay stops at each hundredth, and a frame can come at any time.
    shares = List.filled_by(101, i => F64(i) / 100.0) + List.filled_by(100, _ => rng.float())
    for share in shares {
      seconds = flown.seconds() * share
      act = act_at(flown, seconds)
      shown.add(act)
      if not is_true(act, flown, seconds) { untrue.add(act.title) }
    }
  }

  expect untrue == Set<Text>()
  expect Act.all.all(act => act == :ready or act == :caught or shown.has(act))
}
