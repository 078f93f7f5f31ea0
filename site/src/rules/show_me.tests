import ./coach { climbs_steeply }
import ./throw_set { ThrowSet }

test "each of Show me's 30 throws wins its flag with room to spare, and isn't steep" {
  (day, flag) = (each(Day.all), each(Flag.all))
  thrown = ThrowSet(day).trial(winner(day, flag))
  expect thrown.scored.has(flag) and not climbs_steeply(thrown)
  expect thrown.flight.end().length() <= 2.6
  expect thrown.flight.path.any(pose => (pose.position.xy() - day.place_of(flag)).length() <= 2.2)
  expect Dial.all.all(dial => (thrown.setup.value(dial) - dial.low) % dial.step == 0)
}
