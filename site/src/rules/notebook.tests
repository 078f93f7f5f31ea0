import random
import ./setup { setup_of }
import ./show_me { winner }
import ./throw_set { ThrowSet }

// On the first day, with a tilt of 11°, 12° or 13°, this passes the 10, 20 and 30, and is caught.
fn sixty(tilt: Int) -> Setup { setup_of(tilt, 63, 88, 620) }

// And this passes the 10, 20 and 50, and is caught 3.0 m away.
fn eighty() -> Setup { setup_of(2, 63, 108, 620, coins: [:trailing_root]) }

fn after(setups: [Setup]) -> Notebook {
  var notebook = Notebook()
  for chosen in setups { notebook.enter(:first_light, chosen) }

  notebook
}

fn Notebook.page(self, day: Day = :first_light) -> List<Setup?> {
  Flag.all.map(flag => @entry(day, flag))
}

test "a throw that's worth more keeps its flags from one that ends closer, in either order" {
  notebook = after(each([eighty(), sixty(12)], [sixty(12), eighty()]))
  expect notebook.page() == [eighty(), eighty(), sixty(12), none, eighty()]
  expect notebook.page(day: :sea_breeze) == [none, none, none, none, none]
}

test "of throws that are worth the same, the closest is kept" {
  expect [12, 11, 13].map(tilt => fly(sixty(tilt), Day.first_light.wind).miss()) == [7, 3, 14]
  expect after([12, 11, 13].map(sixty)).page() == [sixty(11), sixty(11), sixty(11), none, none]
}

test "a throw that's closer by less than the displayed tenth replaces nothing" {
  (a, b) = (sixty(12), setup_of(10, 63, 89, 620))
  (first, second) = (ThrowSet(:first_light).trial(a), ThrowSet(:first_light).trial(b))
  expect first.flight.miss() == second.flight.miss() and first.scored == second.scored
  expect first.flight.end().length() != second.flight.end().length()
  expect after([a, b]).entry(:first_light, :red) == a
  expect after([b, a]).entry(:first_light, :red) == b
}

test "a throw that's dropped is entered nowhere, though it passed some flags" {
  expect after([setup_of(20, 66, 84, 660)]) == Notebook()
}

test "an entry that's damaged, or wouldn't win, counts as empty and leaves the others" {
  good = json.encode(after([sixty(12)]))
  (was, now) = each(
    ("[12,", "[38,"),
    ("[12,", "[999,"),
    ("[12,", "[12.5,"),
    ("[12,", "["),
    ("620", "621"),
    ("false", "null"),
    ("coins", "coin"),
    ("yellow", "green"),
    ("yellow", "blue"),
    ("first_light", "last_light"),
  )
  (before, rest) = good.cut_text(was)
  var notebook = Notebook.read("{before}{now}{rest else panic("not there")}") else panic("unread")
  expect notebook.page() == [none, sixty(12), sixty(12), none, none]
  expect notebook.page(day: :last_light) == [none, none, none, none, none]
  notebook.enter(:first_light, sixty(13))
  expect notebook.page() == [sixty(13), sixty(12), sixty(12), none, none]
}

test "an entry that's beyond the end of a dial counts as empty, though it might win" {
  var notebook = Notebook()
  notebook.enter(:sea_breeze, setup_of(6, 79, 116, 860))
  expect notebook.entry(:sea_breeze, :blue) is not none
  expect Notebook.read(json.encode(notebook).replace("116", "117")) == Notebook()
}

test "text that's no notebook isn't read" {
  expect Notebook.read(each("", "\{oops", "[]", `{"throws":7}`)) is none
}

// Most throws near one of Show me's are caught, and they pass different flags.
fn likely_catch(day: Day, edit rng: random.Rng) -> Setup {
  var chosen = winner(day, Flag.all[rng.below(5)])
  for dial in Dial.all {
    chosen = chosen.after(:turn(dial, chosen.value(dial) + rng.between(-3, 3) * dial.step))
  }

  chosen
}

test "two notebooks, saved and merged, have the first of the best of all their throws" (seed: u32) {
  set_time_limit(120s)
  var rng = random.new(seed), made = List<(Day, Setup)>(), merged = Notebook()
  for _ in 0..2 {
    var notebook = Notebook()
    for _ in 0..30 {
      day = Day.all[rng.below(6)]
      chosen = likely_catch(day, edit rng)
      made.push((day, chosen))
      notebook.enter(day, chosen)
    }

    merged.absorb(Notebook.read(json.encode(notebook)) else panic("unread"))
  }

  for day in Day.all {
    trials = made.filter(throw => throw.0 == day).map(throw => ThrowSet(day).trial(throw.1))
    ranked = trials.sorted_by(trial => (-trial.points(), trial.flight.miss()))
    expect merged.page(day: day)
      == Flag.all.map(flag => ranked.first_where(trial => trial.scored.has(flag))?.setup)
  }
}
