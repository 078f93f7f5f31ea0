# The Long Way Back

A field for people who have never managed to make a boomerang come back. Set its tilt, direction,
strength and spin, tape coins to its arms, and throw. Uneven lift turns it, lays it flat and lets it
hover home. Send its shadow through the rings round the flags, then catch it.

Just press **Throw**. The first throw is the one that every beginner tries, and the coach will tell
you what she saw and what to change. There are six days, each with its own wind and flags, and the
browser keeps your best score on each. Drag on the field to aim, and slide under the chart to replay
a flight. **Practice** gives a lesson on one flag, and the **Notebook** keeps the throws that won.
T throws, S skips to the landing, C takes the coach's advice and M mutes.

It's written in Stet, whose pages are experimental. It has only been tried in Chromium.

    stet run --watch                  # serves it at http://127.0.0.1:8080
    stet prove --thorough             # proves the claims
    stet test --thorough --scripts    # runs the tests, which need Chromium

## The rules and limits

- A set is three throws in one wind. Choosing a day abandons the set, ends any lesson, and starts
  another set.
- A throw passes a marker (a flag, on the page) if its shadow comes within 2.5 m of the pole, at any
  height. That's judged at the flight's positions, 50 to a second, so a graze between two doesn't count.
- A throw is caught if it ends within 3 m of your spot. It ends on the grass, or when it's within
  that distance and low enough to take, which is 1.9 m. You wait while it's still coming nearer and
  above 1 m, but never let it get back out of reach. It can't be taken on its way out, in its first
  second or so.
- A throw wins a marker if it passes it and is caught. A marker scores once in a set, and only on a
  throw that wins it.
- A label on the weights' panel compares with no coin, unless it says what else it compares with. On
  every day, it has to be true of each spot that it speaks of, in nine of ten throws that have no coins,
  are caught and aren't steep. So only the middles are said to fly further out: the leading tip does
  that in 87% of such throws on Last light, and the trailing root in 25% on Still noon.
- After a miss in a set, the coach flies 144 trials, each with one thing set: a coin on or off each of
  the six spots, and the dials at every 2° of tilt, 3° of direction, 2 km/h and 20 rpm. She recommends a
  change only if its trial ended closer, and says so if none did. After a catch she only comments.
- Of the closer trials, she prefers a flight that isn't steep, then the most points that the next
  throw could score, then the closest. After a third throw, that's in a new set, with every marker
  open. A flight is steep if it goes up more than 0.6 times as far as out. So she prefers a gentle miss
  to a steep catch, since the field teaches a proper loop.
- Taking her advice, by "Set it up" or C, makes the change that she names. Her value replaces yours on
  the dial that she names, and a coin that's already as she wants it stays so. **It spends no throw, and
  changes no score or notebook entry. If you've changed nothing since the throw, it sets up exactly the
  throw that she tried.**
- **In a set, taking her advice always sets up a throw that ends closer** than the one that her notes are
  on, which may be an earlier throw or your last set's. Your other changes stay on if the throw with both
  yours and hers would end at least a displayed tenth closer, caught or not. Otherwise she sets up exactly
  her trial, and her notes say so beforehand: "To help, I have to undo your other changes."
- The button reads "All set" whenever it would move nothing, even if you made her change by hand. If
  any other dial or coin then differs from that throw's, her notes add "Your other changes are still
  on." Her figures and the plan's trial are still those of her change alone.
- Her advice carries over to a new set in the same wind, and never to another wind. If the old set
  was abandoned, she chooses it again for the new one.
- When she says that a throw went past you, she blames the wind only if the same throw, leaving in the
  same direction in still air, would be caught or would end upwind of your spot. Otherwise it "flew on
  past you".
- Whenever her notes are on a miss that has no advice, and only then, "Start afresh" goes back to the
  opening throw: 38°, 63° right, 88 km/h and 620 rpm, with no coins. That's just like setting them by
  hand, so it spends no throw, and leaves the day, the set, the score and the notes as they are. It
  isn't her advice: it may end further away, and C doesn't press it.
- **Whenever her notes come up on a throw, the plan shows all of it,** with Replay at its end, until you
  move Replay. That includes notes that carry over to a new set, or come back after a lesson.
- **The close-up's caption is true of the moment that's shown.** It's "Flattening" only while the tilt is
  growing, "Turning" only in a turn to the left, and "Falling" only while height is being lost. "Gliding"
  and "Hovering" are nearly flat and nearly level. The rest of a flight is "Climbing" or "Flying level".
- A click, a tap or a drag on the field aims. A swipe up or down only scrolls, and the second half of
  a double click doesn't aim. Nor does it turn a dial that the first half uncovered.
- From when a second finger touches the page, anywhere, until all have lifted, the field doesn't aim. What
  the first finger had aimed by then stays. A pinch on the field zooms the page.
- On a touch screen, a scroll that starts on a dial can turn it.
- In a window of 360 by 640 or larger, the title, the day's button, the scoreboard, the summary and the
  lesson's panel cover no part of the shown flight or its shadow, once the camera has settled. It backs
  away until the flight is below them all, so the field can look smaller when a set ends. The score, the
  stars and "Next day" stay in sight.
- At every throw, the page scrolls just far enough to show the whole field, or its top if it can't fit.
- At every landing, the page scrolls just far enough to bring the coach's notes into sight. That's for
  phones, but holds in any window where they can be scrolled away.
- Best scores and the notebook are kept in the browser's plain storage. That has no lock, so of two tabs
  that save within a few milliseconds, one may lose its score or its entry.

**Lessons**

- Whenever nothing is in the air, "Practice" starts a lesson on any of today's flags, with the dials and
  coins as they are, and no notes. Choosing another flag begins a new lesson, and choosing the same one
  goes on with this one.
- A lesson has any number of throws, in today's wind. They score nothing, and nothing says that they
  do. **A lesson never changes the set or a best score.**
- Its panel replaces the scoreboard and the summary. The field and the plan highlight its flag, and show
  none of the set's throws or ticks. The plan has just the lesson's latest throw, and her trial.
- "Back to the set" restores the set's throws, score and notes, even if it was over, and leaves the
  dials and coins as they are now. Both that and choosing a day abandon a throw that's in the air. A
  lesson's notes end with it, so it's the set's that carry over to a new set in the same wind.
- A throw's gap is how far its shadow stayed outside the chosen ring, rounded up to a tenth of a meter,
  or 0 if it passed. She gives the gap and the distance at the end, for both the throw and her trial.
- She flies the same 144 trials. If the throw missed the ring, caught or not, a trial counts only if its
  gap is smaller. If it passed but wasn't caught, a trial counts only if it passes too and ends closer.
  If it won, she has no advice. So **taking her advice always narrows the gap, or keeps the ring and ends
  closer.** Of the trials that count, she prefers one that isn't steep, then the smallest gap, then the
  closest.
- Your other changes stay on if the throw with both yours and hers would count, by the same rule as a
  trial. If it wouldn't, she warns you and undoes them, as in a set.
- When a throw didn't win and she has no advice, and only then, "Show me" sets the dials and coins to
  **a throw that wins the flag** and isn't steep. It isn't her advice, so C doesn't press it.

**The notebook**

- It keeps one of your throws for each flag of each day. A caught throw, in a lesson or a set, is entered
  when it lands, under each flag that it passed, scored already or not.
- It replaces an entry only if the flags that it passed are worth more in all, or are worth the same and
  it ends closer, to the displayed tenth. Two tabs' notebooks are merged by the same rule.
- "Use this throw" changes only the dials and coins. **A throw from the notebook always wins its flag.**
- A stored entry counts as empty if it wouldn't win its flag, or is damaged, which includes a setting
  that its dial doesn't have. The other entries are kept, unless the whole text can't be read.

## What's proved

These hold for every setup on every day, and for any moves in any order. The claims are in
site/src/rules, with one more in app.stet and two in game.stet.

The rules below rest on some things that are only tested:

- **The page:** which move each control makes, what's drawn, and the coach's words.
- **The physics:** where the boomerang is at each moment.
- **The coach's measures:** which dial settings she tries, which flights are steep, and how big the gap
  to a missed ring is.
- **Saving:** that each landing reaches the best scores and the notebook, and that they're saved and
  read back correctly.

**The flight**

- A throw is caught exactly when its flight ends within 3 m, over the ground. Up to a kilometer, its
  distance is given to the tenth of a meter, rounded up.
- A flight ends on the grass or within reach, unless it lasts 40 seconds, and doesn't go on through the
  grass. It isn't taken in its first 1.04 seconds. If it comes within reach after that, it's caught.
- A marker is passed exactly when one of the flight's positions is within 2.5 m of the pole, over the
  ground. There are 50 positions to a second, so a shadow that clips a ring between two doesn't count.
- A dial stays within its range, and a change touches nothing else.

**The score**

- A set never has more than three throws, and each is the flight of its setup in that set's wind.
- A throw scores exactly the markers that it passed and that weren't scored before, and only if it
  was caught. No marker is scored twice, the score rises by just those markers' points, and a
  dropped throw leaves it as it was.
- Recording a score never lowers any day's best. A higher score becomes the best of the day that was
  played, and no other day's changes. Merging two tabs' scores keeps the higher of each day's.
- Nothing writes to the browser's storage but the best scores, the notebook and the sound's switch.

**The coach, in a set**

- She tries a list of 144 changes. Her advice is one of them, and differs from the throw in exactly one
  dial or coin.
- Her trial is your throw with just that change, in the same wind. It ends at least one displayed tenth
  of a meter closer, and within a kilometer it's closer before rounding too.
- Taking her advice sets up a throw that ends at least a displayed tenth closer than the one that her
  notes are on, whatever else you've changed. That's checked on every call, by flying her change together
  with yours. If that throw is closer, your changes stay on. If it isn't, she sets up her trial.
- After a miss, she's without advice only if none of the changes on her list comes closer, to the
  displayed tenth of a meter. She has none after a catch.
- Of the trials that end closer, she picks the best by her order of preference, above. If any is a catch
  that isn't steep, the one that she picks is a catch.
- She blames the wind for carrying a throw past you only if, in still air, it would be caught or would
  end upwind. She says that it flew on past only if it would do neither. Which throws she counts as going
  past you is only tested.

**Lessons**

- A lesson begins only when nothing is in the air, with no notes and the same dials and coins.
- Nothing done in it changes the set's throws, score or notes, except choosing a day, which starts a new
  set. Going back brings them up as they were left, with the dials and coins as they are now.
- Its throws score nothing, and record no best score.
- A gap is 0 exactly when the throw passed the ring.
- Her advice is one of the same 144 changes, and its trial helps: it narrows the gap, or keeps the ring
  and ends closer. Of the trials that help, she picks the best by her order for lessons. She has no
  advice only if none helps, or the throw won.
- Taking her advice sets up a throw that helps, whatever else you've changed. That's checked on every
  call, by flying her change together with yours. If that throw helps, your changes stay on. If it
  doesn't, she undoes them and sets up her trial.
- "Show me" can be used exactly when a lesson's throw didn't win and has no advice, and sets the dials
  and coins to the throw that's listed for that flag. That those throws win is only tested.

**The notebook**

- A throw that the notebook gives for a flag wins that flag, whatever was stored. That's checked on
  every call, by flying it.
- Entering a throw changes only the flags that it won, on that day. It fills those that are empty, and
  replaces an entry exactly when it's worth more, or is worth the same and ends a displayed tenth closer.
  Merging two notebooks follows the same rule for every flag.

**The state of play**

- A throw can be made whenever none is in the air, in a lesson or in a set that has room, and leaves
  with the dials and coins as they're set. It lands once, unless a new set or the lesson's end abandons
  it. The flight that's scored is the one that was in the air, whatever has been changed meanwhile.
- The coach's notes are on the throw that's being shown, and both that throw and her trial flew in
  today's wind. There are no notes during a flight.
- Her notes from a set carry over to a new set only on the same day. Her notes from a lesson never do.
- Taking her advice moves no more than one dial or coin, unless it sets up exactly her trial. It spends
  no throw, leaves the set's score as it was, and records no best score or notebook entry.
- If you've changed nothing since the throw, her advice sets up one that will fly exactly as her trial
  did. The advice is always chosen for the set or the lesson that it would be thrown in.
- Notes on a miss come with either advice or "Start afresh", and never both. There's no starting afresh
  from notes on a catch, or without notes.
- Starting afresh sets 38, 63, 88, 620 with no coins, and leaves the day, the set, its score and the
  notes as they were.

## What's only tested

- The physics: that a good throw turns left, flattens gradually and ends in a hover, and that the
  dials change that throw as the page says. The model is a gyroscope with lift that's
  averaged over each turn. Its constants were tuned by eye, so it isn't a guide to any real boomerang.
- Each label on the weights' panel, for each of its spots, on 500 drawn throws a day.
- That no flight lasts 40 seconds, goes a kilometer, or is back within reach in its first 1.04 seconds,
  and just when the player takes one that's within reach. The longest of 1.5 million random throws
  took 18 seconds.
- Which dial positions are on the coach's list, and her judging of what's steep. Both are compared
  with a plain coach, and so are a lesson's gaps and advice.
- That each of "Show me"'s 30 throws wins its flag with room to spare, and isn't steep. All 30 are flown.
- That all of each day's markers can be scored in one set.
- That following the coach gets a catch within one set from the opening throw, on every day. From
  other setups it usually does, but she can lead you to a miss that no single change improves. A test
  asks for nine in ten of 600 random setups, within ten throws. In one survey of 6,000, 96% got there,
  and on Last light, the worst day, 7.5% ended with no advice.
- That the page makes the right move for each control, and shows the state of play. Long random visits
  compare its dials, scoreboard, lesson's panel, notes, plan and Replay with a plain model after every
  move, and its notebook at the end.
- When the button reads "All set", and what her notes say of your other changes. In four windows, that
  line fits in her notes and doesn't move the dials.
- That each landing is recorded, and that best scores and the notebook outlast a reload and a second
  tab. If storage is full, they last for the visit, and are saved at the next landing that finds room,
  which for scores has to be in a set. Scores that are too damaged to read count as 0, and damaged
  entries count as empty.
- That the coach's comment fits the flight, and that the camera frames all of a flight and its shadow.
- That the close-up's caption is true, at 201 moments of each of 600 drawn throws.
- That the panels cover none of a flight, in eleven windows, for extreme and drawn throws on every day.
- That two or three fingers don't aim, in drawn gestures, and that a pinch zooms. All touches are emulated.
- That a throw brings the field into sight, in nine windows, and a landing her notes, in five small ones.
- The rest of the page: the coach's words, the replay, the rings and the shadow, a lesson's highlight,
  aiming, keys, and fitting a small screen.

The scenery and the figures were only looked at. The sound runs in the tests, but nobody has listened
to it.

## The code

In site/src, rules/ has the flight, the scoring, the coach, her lessons, the notebook and the state of
play, with no vars or views. game.stet keeps that state and runs a flight's clock, records.stet and
wins.stet save the best scores and the notebook, paint/ draws the canvas, and views/ has the rest of the
page.

It uses Stet's look, icons, dialog and shortcuts. These parts might have fitted, and were left:

- extra/gestures and extra/zoomable pan and zoom. Here the camera frames itself, a drag only
  points at a place, and a pinch is left to the browser.
- extra/data_table and tabs: the three throws are a row of buttons, and often none is selected. The
  notebook is a list of five sentences, in a fixed order and with no columns.
- Menus: a flag to practice is chosen in a dialog, as a day is, since it has a lesson to explain.
- Toasts and tooltips: the coach's notes and the dials' hints have to stay on screen.
