// What the browser keeps of the best scores and the notebook, through reloads, other tabs, and
// storage that's damaged or full.
import json
import random
import test_tabs { BrowserTab, wait }
import ./player {
  bests, choose, entries, open_field, practice, score, set_dials, set_good_throw, throw_and_skip,
  throw_three,
}
import ./rules/days { Day }
import ./rules/setup { setup_of }
import ./rules/throw_set { ThrowSet }
import ./views/notebook as notebook_view { eighty, empty, sixty, throw_sixty }

with test_tabs

test "a day's best score outlasts a worse set and a reload" {
  tab = open_field()
  set_good_throw(tab)
  throw_and_skip(tab)
  tab.reload()
  throw_three(tab)
  expect score(tab) == "0 of 150"
    and tab.is_visible("0 of 150 this set. Your best in this wind is 60.")
  expect bests(tab) == ["Best 60", "Best 0", "Best 0", "Best 0", "Best 0", "Best 0"]
}

test "two tabs keep each other's best scores" {
  set_time_limit(120s)
  (first, second) = (open_field(), open_field())
  choose(second, "Sea breeze")
  set_good_throw(first)
  set_dials(second, 21, 85, 83, 810)
  first.click("Throw")
  throw_and_skip(second)
  first.click("Skip to the landing")
  expect bests(first)[..2] == ["Best 60", "Best 60"] and bests(second) == bests(first)
}

test "damaged or full storage doesn't stop play" {
  tab = open_field()
  tab.store(:local, "records", "\{oops")
  tab.reload()
  tab.set_storage_full(true)
  set_good_throw(tab)
  throw_and_skip(tab)
  expect score(tab) == "60 of 150" and tab.is_visible("Caught, 1.1 m from your spot")
}

test "scores that were saved before are read, and a better one replaces only its own day's" {
  tab = open_field()
  tab.store(
    :local,
    "records",
    `{"best":{"first_light":40,"sea_breeze":90,"still_noon":-5,"last_light":999}}`,
  )
  tab.reload()
  expect bests(tab) == ["Best 40", "Best 90", "Best 0", "Best 0", "Best 0", "Best 150"]
  set_good_throw(tab)
  throw_and_skip(tab)
  tab.reload()
  expect bests(tab) == ["Best 60", "Best 90", "Best 0", "Best 0", "Best 0", "Best 150"]
}

test "a tab that hasn't heard of a better score doesn't write over it" {
  tab = open_field()
  tab.store(:local, "records", `{"best":{"first_light":110,"sea_breeze":90}}`, is_heard: false)
  set_good_throw(tab)
  throw_and_skip(tab)
  tab.reload()
  expect bests(tab)[..2] == ["Best 110", "Best 90"]
}

test "a best score doesn't fall during a visit, even if it can't be saved" {
  tab = open_field()
  tab.set_storage_full(true)
  set_good_throw(tab)
  throw_and_skip(tab)
  expect bests(tab)[..2] == ["Best 60", "Best 0"]
  choose(tab, "Sea breeze")
  set_dials(tab, 21, 85, 83, 810)
  throw_and_skip(tab)
  expect bests(tab)[..2] == ["Best 60", "Best 60"]
}

test "a throw that lands by itself, or by the keyboard, counts toward the best score" {
  tab = open_field()
  set_good_throw(tab)
  tab.click("Throw")
  wait(7s)
  expect bests(tab)[0] == "Best 0"
  wait(2s)
  expect bests(tab)[0] == "Best 60"
  set_dials(tab, 15, 97, 114, 880)
  tab.click("Throw")
  tab.press("s")
  expect bests(tab)[0] == "Best 150"
}

test "a score that couldn't be saved is saved when it's made again" {
  tab = open_field()
  tab.set_storage_full(true)
  set_good_throw(tab)
  throw_and_skip(tab)
  tab.set_storage_full(false)
  choose(tab, "First light")
  throw_and_skip(tab)
  tab.reload()
  expect bests(tab)[0] == "Best 60"
}

test "scores are still saved after one save has failed and another tab has made one" {
  tab = open_field()
  tab.set_storage_full(true)
  set_good_throw(tab)
  throw_and_skip(tab)
  tab.set_storage_full(false)
  tab.store(:local, "records", `{"best":{"sea_breeze":90}}`)
  set_dials(tab, 15, 97, 114, 880)
  throw_and_skip(tab)
  tab.reload()
  expect bests(tab)[..2] == ["Best 150", "Best 90"]
}

data Stored { best: Map<Text, Int> = Map() }
Stored is json.Json

fn stored_by(tab: BrowserTab) -> Stored {
  text = tab.stored(:local, "records") else return Stored {}
  json.try_decode<Stored>(text) else panic("the saved scores can't be read")
}

// Throws once in a new set, and returns the score.
fn play_on(tab: BrowserTab, day: Day, edit rng: random.Rng) -> Int {
  dials = [(38, 63, 88, 620), (14, 66, 84, 660), (21, 85, 83, 810), (15, 97, 114, 880)]
  (tilt, direction, strength, spin) = dials[rng.below(dials.size)]
  choose(tab, day.title)
  set_dials(tab, tilt, direction, strength, spin)
  throw_and_skip(tab)
  ThrowSet(day).trial(setup_of(tilt, direction, strength, spin)).points()
}

test "after any landing with room to save, every best from this tab or another is saved" {
  set_time_limit(2m)
  var rng = random.new(each(1, 2, 3)), highest = List.filled(6, 0)
  tab = open_field()
  for _ in 0..10 {
    if rng.below(2) == 0 {
      // Another tab raises a day's best, and this one may not hear of it.
      var theirs = stored_by(tab)
      other_day = Day.all[rng.below(4)]
      theirs.best.get_or_insert(other_day.name, 0) += 10
      tab.store(:local, "records", json.encode(theirs), is_heard: rng.below(2) == 0)
      highest[Int(other_day)] = max(highest[Int(other_day)], theirs.best.get(other_day.name) else 0)
    }

    (day, is_full) = (Day.all[rng.below(2)], rng.below(2) == 0)
    tab.set_storage_full(is_full)
    highest[Int(day)] = max(highest[Int(day)], play_on(tab, day, edit rng))
    tab.set_storage_full(false)
    kept = stored_by(tab).best
    if not is_full {
      expect Day.all.map(each_day => kept.get(each_day.name) else 0) == highest
    }
  }

  expect bests(tab) == highest.map(best => "Best {best}")
}

test "two tabs with throws in the air together keep each other's entries" {
  set_time_limit(120s)
  (first, second) = (open_field(), open_field())
  set_dials(first, 12, 63, 88, 620)
  set_dials(second, 2, 63, 108, 620)
  second.click("Coin on the root of the trailing arm")
  first.click("Throw")
  throw_and_skip(second)
  first.click("Skip to the landing")
  expect entries(first) == [eighty, eighty, sixty(12), empty, eighty]
  expect entries(second) == entries(first)
}

// An entry of the first day, as it's stored.
fn stored_entry(flag: Str, dials: Str) -> Text {
  coins = "[false,false,false,false,false,false]"
  "[[\"first_light\",\"{flag}\"],\{\"dials\":[{dials}],\"coins\":{coins}}]"
}

fn store_notebook(tab: BrowserTab, items: [Text], is_heard: Bool = true) {
  tab.store(:local, "notebook", "\{\"throws\":[{items.join(",")}]}", is_heard: is_heard)
}

test "another tab's better entry is kept, heard of or not, and so are entries that weren't saved" {
  tab = open_field()
  (is_heard, is_full) = (each(false, true), each(false, true))
  tab.set_storage_full(is_full)
  throw_sixty(tab, 12)
  tab.set_storage_full(false)
  expect entries(tab) == [sixty(12), sixty(12), sixty(12), empty, empty]
  theirs = [stored_entry("yellow", "11,63,88,620"), stored_entry("orange", "13,63,88,620")]
  store_notebook(tab, theirs, is_heard: is_heard)

  // A tab that has saved its entries leaves them to the other tab's care, once it hears from it.
  throw_sixty(tab, if is_heard and not is_full { 12 } else { 38 })
  tab.reload()
  expect entries(tab) == [sixty(11), sixty(12), sixty(12), empty, empty]
}

test "bad entries count as empty, and best scores from before the notebook are kept" {
  tab = open_field()
  tab.store(:local, "records", `{"best":{"first_light":40,"sea_breeze":90}}`)
  is_readable = each(false, true)
  bad = [
    stored_entry("yellow", "12,63"), stored_entry("red", "38,63,88,620"),
    stored_entry("blue", "11,63,88,620"),
  ]
  store_notebook(
    tab,
    bad + [stored_entry("orange", "11,63,88,620"), if is_readable { "null" } else { "oops" }],
  )
  tab.reload()
  expect entries(tab) == [empty, if is_readable { sixty(11) } else { empty }, empty, empty, empty]
  practice(tab, 10)
  throw_sixty(tab, 13)
  tab.reload()
  expect entries(tab)
    == [sixty(13), sixty(if is_readable { 11 } else { 13 }), sixty(13), empty, empty]
  expect bests(tab)[..2] == ["Best 40", "Best 90"]
}
