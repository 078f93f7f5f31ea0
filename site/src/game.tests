// Plays long random visits on the page and on a plain model, and compares them after every move.
// The claims stop at the state of play, so this is what checks that the page draws it.
import random
import test_tabs { BrowserTab, css, wait }
import ./player { choose, bests, open_field, readings, score, throws }
import ./rules/coach { Advice, advise }
import ./rules/remarks
import ./rules/round { Round }
import ./rules/setup { Dial, setup_of }

with test_tabs

type Move =
  | set(Setup)
  | throw
  | skip
  | watch
  | look_back(Int)
  | take_advice
  | start_afresh
  | choose(Day)

data Notebook { throw: Throw, advice: Advice? }

data Model {
  round: Round = Round(:first_light),
  dials: Setup = Setup(),
  flying: Setup? = none,
  notebook: Notebook? = none,
  bests: List<Int> = List.filled(6, 0),
}

fn Model.is_stuck(self) -> Bool {
  @notebook is some(notebook) and notebook.throw.flight.miss() > 30 and notebook.advice is none
}

fn Model.follow(edit self, move: Move) {
  match move {
    :set(chosen) => @dials = chosen
    :throw => if @flying is none and @round.throws.size < 3 {
      @flying = @dials
      @notebook = none
    }
    :skip | :watch => if @flying.take() is some(thrown) {
      @round.throw(thrown)
      @bests[Int(@round.day)] = max(@bests[Int(@round.day)], @round.score())
      @follow(:look_back(@round.throws.size - 1))
    }
    :look_back(index) => if @flying is none and @round.throws.get(index) is some(throw) {
      next = if @round.throws.size == 3 { Round(@round.day) } else { @round }
      @notebook = Notebook { throw, advice: advise(next, throw.setup) }
    }
    :take_advice => if @notebook?.advice is some(advice) { @dials = advice.trial.setup }
    :start_afresh => if @is_stuck() { @dials = setup_of(38, 63, 88, 620) }
    :choose(day) => {
      if day != @round.day { @notebook = none }
      @round = Round(day)
      if edit @notebook is some(notebook) { notebook.advice = advise(@round, notebook.throw.setup) }
      @flying = none
    }
  }
}

fn make(tab: BrowserTab, move: Move) {
  match move {
    :set(chosen) => {
      for dial in Dial.all { tab.type(dial.label, "{chosen.value(dial)}") }
    }
    :throw => tab.press("t")
    :skip => tab.press("s")
    :watch => if tab.is_visible("In the air…") { wait(20s) }
    :look_back(index) => {
      button = css(".scoreboard li:nth-child({index + 1}) button")
      if tab.count(button) == 1 and tab.is_enabled(button) { tab.click(button) }
    }
    :take_advice => tab.press("c")
    :start_afresh => if tab.is_visible("Start afresh") { tab.click("Start afresh") }
    :choose(day) => choose(tab, day.title)
  }
}

// Where a line of the plan ends, if it's drawn.
fn plotted_end(tab: BrowserTab, line: Str) -> Text? {
  if tab.count(css(line)) == 0 { return none }
  points = tab.attribute(css(line), "points") else ""
  "{try points.split(' ').list().last()}"
}

fn end_of(throw: Throw) -> Text {
  "{throw.flight.end().x.to_fixed(1)},{(-throw.flight.end().y).to_fixed(1)}"
}

fn outcome_of(throw: Throw) -> Text {
  miss = throw.flight.miss()
  if miss <= 30 { "Caught +{throw.points()}" } else { "{miss / 10}.{miss % 10} m off" }
}

fn expect_agreement(tab: BrowserTab, model: Model) {
  expect readings(tab) == Dial.all.map(dial => remarks.reading(dial, model.dials.value(dial)))
  expect tab.has_text(css(".today"), model.round.day.title)
  expect tab.is_visible("In the air…") == (model.flying is not none)
  expect tab.is_visible("Start afresh") == model.is_stuck()
  expect score(tab) == "{model.round.score()} of 150"
  expect throws(tab)
    == List.filled_by(3, i => model.round.throws.get(i).map(outcome_of) else "Throw {i + 1}")
  expect plotted_end(tab, ".trial") == model.notebook?.advice.map(advice => end_of(advice.trial))

  notebook = model.notebook else {
    expect tab.count(css(".advice")) == 0 and tab.count(css(".comment")) == 0
    return
  }

  expect tab.texts(css(".notes h2")) == [remarks.headline(notebook.throw.flight)]
  expect plotted_end(tab, ".latest") == end_of(notebook.throw)
  if notebook.advice is some(advice) {
    words = "{remarks.recommendation(advice, notebook.throw.setup)} {remarks.evidence(advice)}"
    expect tab.texts(css(".advice p")) == [words]
  } else {
    expect tab.count(css(".advice")) == if notebook.throw.flight.is_caught() { 0 } else { 1 }
  }
}

// With only two days, a new set is often in the same wind.
fn any_move(edit rng: random.Rng) -> Move {
  setups = [setup_of(16, 66, 84, 660), setup_of(30, 70, 100, 780), setup_of(0, 42, 60, 890)]
  match rng.below(21) {
    0..=5 => :throw
    6..=9 => :skip
    10 => :watch
    11..=12 => :set(setups[rng.below(setups.size)])
    13..=15 => :look_back(rng.below(3))
    16..=17 => :take_advice
    18 => :start_afresh
    19 => :choose(:first_light)
    else => :choose(:last_light)
  }
}

// Chance seldom leads to a miss with no advice, so every visit ends with one.
fn dead_end() -> List<Move> {
  [:choose(:last_light), :set(setup_of(0, 42, 60, 890)), :throw, :skip, :take_advice, :start_afresh]
}

test "through a long visit, the page shows what a plain model of the game does" {
  set_time_limit(4m)
  var rng = random.new(each(1, 2, 3)), model = Model {}
  tab = open_field()
  for move in List.filled_by(50, _ => any_move(edit rng)) + dead_end() {
    make(tab, move)
    model.follow(move)
    expect_agreement(tab, model)
  }

  expect bests(tab) == model.bests.map(best => "Best {best}")
}
