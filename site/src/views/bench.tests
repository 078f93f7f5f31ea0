import random
import test_tabs { css }
import ../player { open_field, set_dials, throw_and_skip, throws }
import ../rules/days { Day }
import ../rules/flight { fly }
import ../rules/setup { Setup, any_setup, setup_of }

with test_tabs

test "a coin is taped on by one press and taken off by the next" {
  tab = open_field()
  tab.click("Coin on the tip of the leading arm")
  tab.click("Coin on the root of the trailing arm")
  expect tab.texts(css(".grams")) == ["6 g"] and tab.count(css(".coin[aria-pressed=true]")) == 2
  tab.click("Coin on the tip of the leading arm")
  expect tab.attribute("Coin on the root of the trailing arm", "aria-pressed") == "true"
  tab.click("Coin on the root of the trailing arm")
  expect tab.texts(css(".grams")) == ["none"]
}

test "coins carry a throw out to the furthest flag" {
  tab = open_field()
  set_dials(tab, 35, 82, 108, 780)
  throw_and_skip(tab)
  tab.click("Coin on the tip of the leading arm")
  tab.click("Coin on the middle of the trailing arm")
  throw_and_skip(tab)
  expect throws(tab)[0].ends_with(" m off") and throws(tab)[1] == "Caught +50"
}

// Everything that the panel says about coins.
table Label | words: Str {
  lower     | "A coin on the leading arm keeps a throw lower."
  higher    | "One on the trailing arm sends it higher than one on the leading arm."
  further   | "Tape a coin to the middle of either arm to fly further out."
}

table speaks_of(label: Label, spot: Spot) -> Bool {
  :lower   | _ => spot.arm == :leading
  :higher  | _ => spot.arm == :trailing
  :further | _ => spot is :leading_middle | :trailing_middle
}

// Whether one coin, added to a throw that has none, does what the label says.
fn is_true_of(label: Label, spot: Spot, bare: Setup, day: Day) -> Bool {
  (without, with_coin) = (fly(bare, day.wind), fly(bare.after(:tape(spot)), day.wind))
  match label {
    :lower => with_coin.height() < without.height()
    :higher => {
      twin = Spot.all.first_where(other => other.reach() == -spot.reach()) else panic("no twin")
      with_coin.height() > fly(bare.after(:tape(twin)), day.wind).height()
    }
    :further => with_coin.range() > without.range()
  }
}

test "the weights' panel says nothing but the labels that are tested here" {
  tab = open_field()
  var rest = tab.texts(css(".bench")).join("")
  for words in Label.all.map(label => label.words)
      + ["Weights", "none", "leading arm", "trailing arm"] {
    (before, some(after)) = rest.cut_text(words) else panic("the panel doesn't say {words}")
    rest = "{before}{after}"
  }

  expect rest.trim() == ""
}

// Draws setups with no coins until `count` of them have been caught and weren't steep.
fn proper_catches(day: Day, count: Int) -> List<Setup> {
  var rng = random.new(1), found = List<Setup>()
  while found.size < count {
    var bare = any_setup(edit rng)
    for spot in Spot.all { bare = bare.after(:peel(spot)) }
    flight = fly(bare, day.wind)
    if flight.is_caught() and not flight.is_steep() { found.push(bare) }
  }

  found
}

test "on every day, each label is true of each of its spots in nine of ten proper catches" {
  set_time_limit(120s)
  day = each(Day.all)
  drawn = proper_catches(day, 500)
  for label in Label.all {
    for spot in Spot.all.filter(spot => speaks_of(label, spot)) {
      expect drawn.count(bare => is_true_of(label, spot, bare, day)) >= 450
    }
  }
}

fn out_and_up(bare: Setup, coins: [Spot]) -> Text {
  var chosen = bare
  for spot in coins { chosen = chosen.after(:tape(spot)) }
  flight = fly(chosen, Day.first_light.wind)
  "{flight.range().to_fixed(1)} out, {flight.height().to_fixed(1)} up"
}

test "a coin on either tip flies further and lower, and the panel doesn't say otherwise" {
  bare = setup_of(12, 63, 88, 620)
  expect out_and_up(bare, []) == "23.6 out, 6.7 up"
  expect out_and_up(bare, [:leading_tip]) == "31.5 out, 3.3 up"
  expect out_and_up(bare, [:trailing_tip]) == "30.3 out, 5.5 up"
  (label, tip) = (each(Label.all), each(Spot.leading_tip, Spot.trailing_tip))
  if speaks_of(label, tip) { expect is_true_of(label, tip, bare, :first_light) }
}
