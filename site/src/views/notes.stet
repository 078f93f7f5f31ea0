// What the coach has to say.
import ../game
import ../rules/coach { Advice }
import ../rules/days { Flag }
import ../rules/phase { Notes }
import ../rules/remarks
import ../rules/show_me { winner }
import ../saving

pub view CoachNotes() {
  // On a phone, the player may have scrolled down to the dials.
  task come_into_sight {
    restart on game.landings

    if game.landings > 0 { Window.scroll_into_view("notes") }
  }

  <div id="notes" class="notes" aria-live="polite">
    <p class="byline">{byline()}</p>
    if game.notes is some(notes) {
      <Comments notes={notes}/>
    } else if game.is_flying {
      <Commentary/>
    } else {
      <Introduction/>
    }
  </div>
}

fn byline() -> Text {
  if game.lesson_flag is some(flag) { return "Coach, on the {flag.points}" }
  notes = game.notes else return "Coach"
  if notes.origin is :this_set(index) {
    "Coach, on throw {index + 1}"
  } else {
    "Coach, on your last set"
  }
}

// What she says before there's a throw to talk about.
view Introduction() {
  day = game.set.day

  if game.lesson_flag is some(flag) {
    <h2>"The ring first, then the catch."</h2>
    <p>
      "Throw as often as you like. I'll tell you the gap between its shadow and the ring of the "
      "{flag.points}, and help you to close it."
    </p>
  } else if day == :first_light and saving.best_on(day) == 0 {
    <h2>"Never had one come back? Good."</h2>
    <p>
      "Send its shadow through the rings round the flags, and bring it down inside the white circle. "
      "Each flag scores once, and only if you catch that same throw."
    </p>
    <p>"You have three throws in this wind. Just press Throw, and I'll tell you what I saw."</p>
  } else {
    <h2>"{day.title}. Three throws."</h2>
    <p>{remarks.outlook(day)}</p>
  }
}

// What she says while a throw is in the air.
view Commentary() {
  if good_news() is some(news) {
    <h2>{news}</h2>
    <p>"Now it has to come down inside the white circle."</p>
  } else {
    <h2>"Watch the shadow."</h2>
    if game.lesson_flag is some(flag) {
      <p>"It has to cross the ring of the {flag.points}."</p>
    } else {
      <p>"It's always straight below the boomerang, and it's what has to cross a flag's ring."</p>
    }
  }
}

// This is none until the flight has passed a flag that the player wants.
fn good_news() -> Text? {
  if game.lesson_flag is some(flag) {
    return if game.passed.has(flag) { "That's through the ring." } else { none }
  }

  at_stake = game.passed.filter(flag => not game.set.has_scored(flag)).sum(flag => flag.points)
  if at_stake > 0 { "That's {at_stake} points, if you catch it." } else { none }
}

// What she says of a throw that has landed, and what the player can do next.
view Comments(notes: Notes) {
  (day, flight) = (game.set.day, notes.throw.flight)

  <h2 class.caught={flight.is_caught()}>{remarks.headline(flight)}</h2>
  <p class="comment">
    {remarks.shape_of(notes.throw, day).comment}
    if notes.origin is :this_set(_) { " {remarks.about_flags(notes.throw, game.set)}" }
    if notes.origin is :lesson(flag) { " {remarks.about_gap(flight, day, flag)}" }
  </p>
  if notes.advice is some(advice) {
    <Recommendation advice={advice} notes={notes}/>
  } else if game.can_show_me and notes.origin is :lesson(flag) {
    <ShowMe flag={flag}/>
  } else if game.can_start_afresh {
    <p class="advice">
      "I tried one change at a time, and none came closer. So I won't suggest one."
    </p>
  } else {
    if notes.origin is not :lesson(_) and remarks.nearest_miss(flight, game.set) is some(miss) {
      <p class="near-miss">{miss}</p>
    }
    <GoBack notes={notes}/>
  }
  if game.can_start_afresh { <StartAfresh/> }
}

view ShowMe(flag: Flag) {
  <div class="advice">
    <p>
      "No single change helped, so I have no advice. "
      if game.setup == winner(game.set.day, flag) {
        "You're all set for a throw that wins it."
      } else {
        "But I know a throw that wins it."
      }
    </p>
    <button class="small" on.click={game.show_me()}>"Show me"</button>
  </div>
}

view StartAfresh() {
  <div class="afresh">
    <button class="small" on.click={game.start_afresh()}>"Start afresh"</button>
    <p>"This goes back to the opening throw."</p>
  </div>
}

view GoBack(notes: Notes) {
  if game.setup != notes.throw.setup {
    <button class="small" on.click={game.take_setup(notes.throw.setup)}>
      "Go back to this throw"
    </button>
  }
}

view Recommendation(advice: Advice, notes: Notes) {
  evidence = if notes.origin is :lesson(flag) {
    remarks.lesson_evidence(advice, game.set.day, flag)
  } else {
    remarks.evidence(advice)
  }

  is_taken = game.advice_status is some(:taken | :taken_with_changes)

  <div class="advice">
    <p>
      <strong>{remarks.recommendation(advice, notes.throw.setup)}</strong>
      " {evidence}"
    </p>
    <button class="small" aria-disabled={is_taken} on.click={game.take_advice()}>
      if is_taken { "All set" } else { "Set it up" }
    </button>
  </div>
  if game.advice_status == some(:would_undo_changes) {
    <p class="other-changes">"To help, I have to undo your other changes."</p>
  } else if game.advice_status == some(:taken_with_changes) {
    <p class="other-changes">"Your other changes are still on."</p>
  }
}
