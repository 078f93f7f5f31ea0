import test_tabs { css }
import ./player { open_field, opening_readings, readings, throw_and_skip, throws }

with test_tabs

test "a set can be played from the keyboard, from the opening throw to a catch" {
  tab = open_field()
  for key in ["s", "c", "t", "s", "s", "c", "t", "t", "s"] { tab.press(key) }
  expect throws(tab) == ["20.1 m off", "Caught +60", "Throw 3"]
}

test "a held key throws once, and there's no fourth throw" {
  tab = open_field()
  tab.key_down("t")
  tab.press("s")
  tab.key_repeat("t")
  tab.key_up("t")
  expect tab.texts(css(".throw")) == ["Throw"]
  for key in ["t", "s", "t", "s", "t"] { tab.press(key) }
  expect tab.texts(css(".throw")) == ["Three more throws"]
}

test "nothing is thrown from behind the guide" {
  tab = open_field()
  tab.click("Why it comes back")
  tab.press("t")
  tab.click("Back to the field")
  expect tab.texts(css(".throw")) == ["Throw"]
}

test "C and T do nothing behind the notebook, the choice of a flag or the choice of a day" {
  tab = open_field()
  throw_and_skip(tab)
  dialogs: List<(Text, Text, Text)> = [
    ("Notebook", "Notebook for First light", "Close"),
    ("Practice", "Practice a flag", "Not now"),
    (css(".today"), "Choose a day", "Stay here"),
  ]
  for (opener, title, way_out) in dialogs {
    tab.click(opener)
    for key in ["c", "t"] { tab.press(key) }
    expect tab.texts(css("dialog h2")) == [title]
    tab.click(way_out)
    expect readings(tab) == opening_readings
    expect tab.texts(css(".throw")) == ["Throw"]
    expect throws(tab) == ["20.1 m off", "Throw 2", "Throw 3"]
  }
}

test "the sound stays off after a reload" {
  tab = open_field()
  tab.click("Sound is on")
  tab.reload()
  expect tab.is_visible("Sound is off")
  tab.press("m")
  expect tab.is_visible("Sound is on")
}
