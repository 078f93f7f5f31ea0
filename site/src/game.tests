// Plays long random visits on the page and on a plain model, and compares them after every move.
// The claims stop at the state of play, so this is what checks that the page draws it.
import random
import test_tabs { BrowserTab, css, wait }
import ./player {
  bests, choose, entries, open_field, plotted, readings, score, set_dials_to, throws,
}
import ./rules/coach { Advice, advise }
import ./rules/lesson { advise_on }
import ./rules/remarks
import ./rules/setup { Dial, Spot, good_throw, setup_of }
import ./rules/throw_set { ThrowSet }
import ./rules/show_me as winners { winner }
import ./rules/wording

with test_tabs

type Move =
  | set_dials(Setup)
  | throw
  | skip
  | watch
  | look_back(Int)
  | take_advice
  | start_afresh
  | choose(Day)
  | practice(Flag)
  | back_to_set
  | show_me
  | use_throw(Flag)
  | replay(percent: Int)

// Notes come up with all of their throw replayed.
data ModelNotes { throw: Throw, advice: Advice?, percent: Int = 100 }

data Model {
  set: ThrowSet = ThrowSet(:first_light),
  dials: Setup = Setup(),
  flying: Setup? = none,
  notes: ModelNotes? = none,
  bests: List<Int> = List.filled(6, 0),
  lesson: Flag? = none,
  set_notes: ModelNotes? = none,
  // Every throw that has landed, as it would score in a new set.
  landed: List<(Day, Throw)> = [],
}

fn Model.entry(self, flag: Flag) -> Setup? {
  @landed
    .filter(((day, throw)) => day == @set.day and throw.scored.has(flag))
    .min_by(((_, throw)) => (-throw.points(), throw.flight.miss()))?.1.setup
}

fn Model.needs_showing(self) -> Bool {
  flag = @lesson else return false
  @notes is some(notes) and not notes.throw.scored.has(flag) and notes.advice is none
}

fn Model.is_stuck(self) -> Bool {
  @notes is some(notes) and notes.throw.flight.miss() > 30 and notes.advice is none
}

// Whether the player's own changes would keep her advice from helping.
fn Model.spoils_advice(self) -> Bool {
  latest = @notes else return false
  advice = latest.advice else return false
  day = @set.day
  (last, next) = (latest.throw.flight, ThrowSet(day).trial(@dials.after(advice.change)).flight)
  flag = @lesson else return last.miss() - next.miss() < 1
  if not day.is_passed(last, flag) { return day.gap(next, flag) >= day.gap(last, flag) }
  not day.is_passed(next, flag) or next.miss() >= last.miss()
}

fn Model.follow(edit self, move: Move) {
  match move {
    :set_dials(chosen) => for dial in Dial.all {
      @dials = @dials.after(:turn(dial, chosen.value(dial)))
    }
    :throw => if @flying is none and (@set.throws.size < 3 or @lesson is not none) {
      @flying = @dials
      @notes = none
    }
    :skip | :watch => if @flying.take() is some(thrown) {
      throw = ThrowSet(@set.day).trial(thrown)
      @landed.push((@set.day, throw))
      if @lesson is some(flag) {
        @notes = ModelNotes { throw, advice: advise_on(@set.day, flag, thrown) }
        return
      }

      @set.throw(thrown)
      @bests[Int(@set.day)] = max(@bests[Int(@set.day)], @set.score())
      @follow(:look_back(@set.throws.size - 1))
    }
    :look_back(index) => if @flying is none and @set.throws.get(index) is some(throw) {
      if @lesson is not none { return }
      next = if @set.throws.size == 3 { ThrowSet(@set.day) } else { @set }
      @notes = ModelNotes { throw, advice: advise(next, throw.setup) }
    }
    :take_advice => if @notes?.advice is some(advice) {
      @dials = if @spoils_advice() { advice.trial.setup } else { @dials.after(advice.change) }
    }
    :start_afresh => if @is_stuck() { @dials = setup_of(38, 63, 88, 620) }
    :practice(flag) => if @flying is none and @lesson != some(flag) {
      if @lesson is none {
        @set_notes = @notes.map(notes => ModelNotes { ..notes, percent: 100 })
      }

      @lesson = flag
      @notes = none
    }
    :back_to_set => if @lesson.take() is not none {
      @notes = @set_notes
      @flying = none
    }
    :show_me => if @needs_showing() and @lesson is some(flag) { @dials = winner(@set.day, flag) }
    :use_throw(flag) => if @entry(flag) is some(entry) { @dials = entry }
    :replay(percent) => if edit @notes is some(notes) { notes.percent = percent }
    :choose(day) => {
      @follow(:back_to_set)
      if day != @set.day { @notes = none }
      @set = ThrowSet(day)
      @notes = @notes.map(notes => ModelNotes {
        throw: notes.throw,
        advice: advise(@set, notes.throw.setup),
      })

      @flying = none
    }
  }
}

fn make(tab: BrowserTab, move: Move) {
  match move {
    :set_dials(chosen) => set_dials_to(tab, chosen)
    :throw => tab.press("t")
    :skip => tab.press("s")
    :watch => if tab.is_visible("In the air…") { wait(20s) }
    :look_back(index) => {
      button = css(".scoreboard li:nth-child({index + 1}) button")
      if tab.count(button) == 1 and tab.is_enabled(button) { tab.click(button) }
    }
    :take_advice => tab.press("c")
    :start_afresh => if tab.is_visible("Start afresh") { tab.click("Start afresh") }
    :choose(day) => choose(tab, day.title)
    :practice(flag) => if tab.is_enabled("Practice") { player.practice(tab, flag.points) }
    :back_to_set => if tab.is_visible("Back to the set") { tab.click("Back to the set") }
    :show_me => if tab.is_visible("Show me") { tab.click("Show me") }
    :replay(percent) => if tab.count(css(".comment")) == 1 { tab.type("Replay", "{percent}") }
    :use_throw(flag) => {
      button = "Use this throw for the {flag.points}"
      tab.click("Notebook")
      tab.click(if tab.is_visible(button) { button } else { "Close" })
    }
  }
}

fn as_plotted(place: Place) -> Text { "{place.x.to_fixed(1)},{(-place.y).to_fixed(1)}" }

// The plan, Replay and the height chart's dot are all at the same moment of the notes' throw.
fn expect_replayed(tab: BrowserTab, notes: ModelNotes) {
  (flight, share) = (notes.throw.flight, F64(notes.percent) / 100.0)
  step = (F64(flight.path.size - 1) * share).round().to_int() else panic("no step")
  expect plotted(tab, ".latest").last() == as_plotted(flight.path[step].position.xy())
  expect tab.value("Replay") == "{notes.percent}"
  expect tab.attribute("Replay", "aria-valuetext")
    == "{(flight.seconds() * share).to_fixed(1)} seconds"
  dot = tab.attribute(css(".heights circle"), "cx")?.to_float() else panic("no dot")
  expect dot.is_near(260.0 * share, 1e-6)
}

fn outcome_of(throw: Throw) -> Text {
  miss = throw.flight.miss()
  if miss <= 30 { "Caught +{throw.points()}" } else { "{miss / 10}.{miss % 10} m off" }
}

fn expect_agreement(tab: BrowserTab, model: Model) {
  expect readings(tab) == Dial.all.map(dial => wording.reading(dial, model.dials.value(dial)))
  expect tab.has_text(css(".today"), model.set.day.title)
  expect tab.is_visible("In the air…") == (model.flying is not none)
  expect tab.is_visible("Start afresh") == model.is_stuck()
  expect tab.is_visible("Show me") == model.needs_showing()
  expect tab.count(css(".coin[aria-pressed=true]")) == model.dials.taped_spots().size
  if model.lesson is some(flag) {
    expect tab.texts(css(".lesson p, .chosen")) == ["Practicing the {flag.points}", "{flag.points}"]
    expect tab.count(css(".scoreboard, .summary, .earlier, .scored")) == 0
  } else {
    expect score(tab) == "{model.set.score()} of 150"
    expect throws(tab)
      == List.filled_by(3, i => model.set.throws.get(i).map(outcome_of) else "Throw {i + 1}")
  }

  if model.notes?.advice is some(advice) {
    expect plotted(tab, ".trial").last() == as_plotted(advice.trial.flight.end())
  } else {
    expect tab.count(css(".trial")) == 0
  }

  latest = model.notes else {
    expect tab.count(css(".advice")) == 0 and tab.count(css(".comment")) == 0
    return
  }

  expect tab.texts(css(".notes h2")) == [remarks.headline(latest.throw.flight)]
  expect_replayed(tab, latest)
  if latest.advice is some(advice) {
    evidence = model.lesson.map(flag => remarks.lesson_evidence(advice, model.set.day, flag))
      else remarks.evidence(advice)
    words = "{remarks.recommendation(advice, latest.throw.setup)} {evidence}"
    expect tab.texts(css(".advice p")) == [words]
    is_taken = model.dials == model.dials.after(advice.change) and not model.spoils_advice()
    expect tab.texts(css(".advice button")) == [if is_taken { "All set" } else { "Set it up" }]
    expect tab.is_visible("Your other changes are still on.")
      == (is_taken and model.dials != latest.throw.setup.after(advice.change))
    expect tab.is_visible("To help, I have to undo your other changes.") == model.spoils_advice()
  } else {
    expect tab.count(css(".advice"))
      == if model.is_stuck() or model.needs_showing() { 1 } else { 0 }
  }
}

// With only two days, a new set is often in the same wind.
fn any_move(edit rng: random.Rng) -> Move {
  setups = [good_throw(), setup_of(30, 70, 100, 780), setup_of(0, 42, 60, 890)]
  match rng.below(21) {
    0..=5 => :throw
    6..=9 => :skip
    10 => :watch
    11..=12 => :set_dials(setups[rng.below(setups.size)])
    13..=15 => :look_back(rng.below(3))
    16..=17 => :take_advice
    18 => :start_afresh
    19 => :choose(:first_light)
    else => :choose(:last_light)
  }
}

// Chance seldom leads to a miss with no advice, so every visit ends with one.
fn dead_end() -> List<Move> {
  [
    :choose(:last_light), :set_dials(setup_of(0, 42, 60, 890)), :throw, :skip, :take_advice,
    :start_afresh,
  ]
}

fn any_move_with_lessons(edit rng: random.Rng) -> Move {
  match rng.below(12) {
    0..=1 => :practice(Flag.all[rng.below(5)])
    2 => :back_to_set
    3 => :use_throw(Flag.all[rng.below(5)])
    4 => :throw
    5 => :skip
    else => any_move(edit rng)
  }
}

// Nor does it often lead to Show me, so every visit with lessons begins there.
fn lesson_with_dead_end() -> List<Move> {
  [
    :choose(:sea_breeze), :throw, :skip, :practice(:yellow), :set_dials(setup_of(38, 63, 106, 380)),
    :throw, :skip, :show_me, :throw, :watch, :back_to_set, :start_afresh, :use_throw(:orange),
    :throw, :skip,
  ]
}

fn expect_same_visit(moves: [Move]) {
  var model = Model {}
  tab = open_field()
  for move in moves {
    make(tab, move)
    model.follow(move)
    expect_agreement(tab, model)
  }

  expect bests(tab) == model.bests.map(best => "Best {best}")
  for day in [Day.first_light, :sea_breeze, :last_light] {
    make(tab, :choose(day))
    model.follow(:choose(day))
    expect entries(tab) == Flag.all.map(flag => written(model.entry(flag), day))
  }
}

fn written(entry: Setup?, day: Day) -> Text {
  chosen = entry else return "Not won yet"
  "{wording.dials(chosen)} {wording.coins(chosen)} {wording.flags_passed(chosen, day)}"
}

test "through a long visit, the page shows what a plain model of the game does" {
  set_time_limit(4m)
  var rng = random.new(each(1, 2, 3))
  expect_same_visit(List.filled_by(50, _ => any_move(edit rng)) + dead_end())
}

test "through a visit with lessons, the page shows what a plain model of the game does" {
  set_time_limit(4m)
  var rng = random.new(each(1, 2, 3))
  expect_same_visit(
    lesson_with_dead_end()
      + [:choose(:first_light)]
      + List.filled_by(70, _ => any_move_with_lessons(edit rng))
  )
}

test "the page agrees with a plain model when advice is taken on top of the player's own changes" {
  set_time_limit(4m)
  var moves: List<Move> = [:choose(:rain_coming), :throw, :skip, :practice(:yellow), :throw, :skip]

  // The first round of these is in the lesson, and the second in the set.
  for _ in 0..2 {
    for tilt in [20, 30, 38, 60] {
      moves.extend([:set_dials(setup_of(tilt, 63, 70, 620)), :take_advice])
    }

    moves.push(:back_to_set)
  }

  // Her tilt doesn't make up for this direction.
  expect_same_visit(moves + [:set_dials(setup_of(38, -30, 116, 900)), :take_advice])
}

// The set's latest throw lasts 7.3 s, and its first 4.3 s. The lesson's last 1.1 s and 7.7 s.
test "however her notes come up, all of their throw is shown until Replay is moved" {
  set_time_limit(4m)
  (short, long) = (setup_of(16, 66, 84, 380), good_throw())
  detours: List<List<Move>> = [
    [],
    [:practice(:yellow)],
    [:practice(:yellow), :throw],
    [:practice(:yellow), :set_dials(short), :throw, :skip],
    [:practice(:yellow), :set_dials(long), :throw, :skip],
    [:practice(:yellow), :throw, :skip, :replay(60), :practice(:yellow)],
  ]
  way_back = each(Move.back_to_set, Move.choose(:first_light))
  var moves: List<Move> = [
    :set_dials(setup_of(34, 42, 115, 700)), :throw, :skip, :set_dials(Setup()), :throw, :skip,
    :replay(40), :look_back(0), :replay(20), :take_advice, :look_back(1),
  ]
  for detour in detours { moves.extend([Move.replay(40)] + detour + [way_back]) }

  expect_same_visit(moves)
}
