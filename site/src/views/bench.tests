import test_tabs { css }
import ../player { open_field, set_dials, throw_and_skip, throws }

with test_tabs

test "a coin is taped on by one press and taken off by the next" {
  tab = open_field()
  tab.click("Coin on the tip of the leading arm")
  tab.click("Coin on the root of the trailing arm")
  expect tab.texts(css(".grams")) == ["6 g"] and tab.count(css(".coin[aria-pressed=true]")) == 2
  tab.click("Coin on the tip of the leading arm")
  expect tab.attribute("Coin on the root of the trailing arm", "aria-pressed") == "true"
  tab.click("Coin on the root of the trailing arm")
  expect tab.texts(css(".grams")) == ["none"]
}

test "coins carry a throw out to the furthest flag" {
  tab = open_field()
  set_dials(tab, 35, 82, 108, 780)
  throw_and_skip(tab)
  tab.click("Coin on the tip of the leading arm")
  tab.click("Coin on the middle of the trailing arm")
  throw_and_skip(tab)
  expect throws(tab)[0].ends_with(" m off") and throws(tab)[1] == "Caught +50"
}
