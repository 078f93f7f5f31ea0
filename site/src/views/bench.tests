import test_tabs { css }
import ../player { open_field, set_dials, throw_and_skip, throws }
import ../rules/days { Day }
import ../rules/flight { Flight, fly }
import ../rules/setup { setup_of }

with test_tabs

test "a coin is taped on by one press and taken off by the next" {
  tab = open_field()
  tab.click("Coin on the tip of the leading arm")
  tab.click("Coin on the root of the trailing arm")
  expect tab.texts(css(".grams")) == ["6 g"] and tab.count(css(".coin[aria-pressed=true]")) == 2
  tab.click("Coin on the tip of the leading arm")
  expect tab.attribute("Coin on the root of the trailing arm", "aria-pressed") == "true"
  tab.click("Coin on the root of the trailing arm")
  expect tab.texts(css(".grams")) == ["none"]
}

test "coins carry a throw out to the furthest flag" {
  tab = open_field()
  set_dials(tab, 35, 82, 108, 780)
  throw_and_skip(tab)
  tab.click("Coin on the tip of the leading arm")
  tab.click("Coin on the middle of the trailing arm")
  throw_and_skip(tab)
  expect throws(tab)[0].ends_with(" m off") and throws(tab)[1] == "Caught +50"
}

// 62° is where the replay calls it nearly flat.
fn steps_to_flatten(flight: Flight) -> Int {
  flight.path.find_where(pose => pose.tilt() >= 62.0) else flight.path.size
}

test "a coin on either tip flies further and lower, and the panel doesn't say otherwise" {
  [bare, leading, trailing] = [List<Spot>(), [:leading_tip], [:trailing_tip]].map(
    coins => fly(setup_of(12, 63, 88, 620, coins: coins), Day.first_light.wind)
  ) else panic("three throws")
  expect [bare, leading, trailing].map(
    flight => "{flight.range().to_fixed(1)} out, {flight.height().to_fixed(1)} up"
  ) == ["23.6 out, 6.7 up", "31.5 out, 3.3 up", "30.3 out, 5.5 up"]
  expect steps_to_flatten(trailing) > steps_to_flatten(bare)

  tab = open_field()
  expect tab.texts(css(".bench text", text: "flattens sooner")).is_empty()
}
