import random
import ./days { Day }
import ./setup { setup_of }

test "the first throw is too flat, and the coach's one change brings it home" {
  advice = advise(Round(:first_light), Setup()) else panic("no advice")
  expect advice.change == :turn(:tilt, 12)
  expect advice.trial.flight.is_caught() and advice.trial.points() == 60
}

test "the coach would rather mend a loop than send it straight up" {
  advice = advise(Round(:last_light), setup_of(30, 70, 110, 700)) else panic("no advice")
  expect not advice.trial.flight.is_steep()
}

test "a caught throw gets no advice" {
  expect advise(Round(:first_light), setup_of(16, 66, 84, 660)) is none
}

test "the coach tries both ends of every dial, and every coin" {
  changes = changes_to_try(Setup().after(:tape(:leading_tip)))
  expect Dial.all.all(
    dial => changes.has(:turn(dial, dial.low)) and changes.has(:turn(dial, dial.high))
  )
  expect changes.has(:peel(:leading_tip)) and changes.has(:tape(:trailing_tip))
}

// How many times the player has to take the coach's advice to get a catch, if it ever comes.
fn lessons_needed(day: Day, start: Setup) -> Int? {
  var chosen = start
  for lessons in 0..10 {
    if fly(chosen, day.wind).is_caught() { return lessons }
    chosen = (try advise(Round(day), chosen)).trial.setup
  }

  none
}

test "on every day, a beginner who does as the coach says has a catch within the set" {
  lessons = lessons_needed(each(Day.all), Setup()) else panic("the advice ran out")
  expect lessons <= 2
}

test "from most wild throws, the coach's advice leads to a catch" {
  set_time_limit(120s)
  var rng = random.new(1), catches = 0
  for i in 0..60 {
    var wild = Setup().after(:tape(Spot.all[rng.below(Spot.all.size)]))
    for dial in Dial.all {
      wild = wild.after(:turn(dial, rng.between(dial.low, dial.high)))
    }

    if lessons_needed(Day.all[i % Day.all.size], wild) is not none { catches += 1 }
  }

  expect catches >= 59
}
