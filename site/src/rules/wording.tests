import ./setup { setup_of }

expect meters(5) == "0.5 m" and meters(147) == "14.7 m"
expect [-12, 0, 12].map(value => reading(:direction, value)) == ["12° left", "0°", "12° right"]

test "a set is summed up by its catches" {
  var set = ThrowSet(:first_light), verdicts = List<Text>()
  for tilt in [38, 16, 14] {
    set.throw(setup_of(tilt, 66, 84, 660))
    verdicts.push(verdict(set))
  }

  expect verdicts == ["No catch yet.", "One came back!", "Two came back!"]
}
