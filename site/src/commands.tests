import test_tabs { css, wait }
import ./player { open_field, throws }

with test_tabs

test "a whole lesson can be played from the keyboard" {
  tab = open_field()
  for key in ["s", "c", "t", "s", "s", "c", "t", "t", "s"] { tab.press(key) }
  expect throws(tab) == ["20.1 m off", "Caught +60", "Throw 3"]
}

test "a held key throws once, and there's no fourth throw" {
  tab = open_field()
  tab.key_down("t")
  tab.press("s")
  tab.key_repeat("t")
  tab.key_up("t")
  expect tab.texts(css(".throw")) == ["Throw"]
  for key in ["t", "s", "t", "s", "t"] { tab.press(key) }
  expect tab.texts(css(".throw")) == ["Three more throws"]
}

test "nothing is thrown from behind the guide" {
  tab = open_field()
  tab.click("Why it comes back")
  tab.press("t")
  tab.click("Back to the field")
  expect tab.texts(css(".throw")) == ["Throw"]
}

test "the sound stays off after a reload" {
  tab = open_field()
  tab.click("Sound is on")
  tab.reload()
  expect tab.is_visible("Sound is off")
  tab.press("m")
  expect tab.is_visible("Sound is on")
}
