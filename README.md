# The Long Way Back

This is a web page for people who have never managed to make a boomerang come back. You set its
tilt, direction, strength and spin, tape coins to its arms, and throw. Uneven lift turns it, lays it
flat and lets it hover home. You score by sending its shadow through the rings round the flags and
then catching it, and a coach tells you what to change.

It's written in Stet, whose pages are experimental, and has only been tried in Chromium.

    stet run --watch                  # serves it at http://127.0.0.1:8080
    stet prove --thorough             # proves the claims
    stet test --thorough --scripts    # runs the tests, which need Chromium

## Your first catch

1. Open the page and press **Throw**. The dials start at the opening throw, which is the one that
   every beginner tries: a tilt of 38°, 63° right, 88 km/h and 620 rpm, with no coins.
2. When it lands, the coach's notes read "Down 20.1 m away, behind on your left". Her advice is
   "Hold it more upright: 12° instead of 38°. My trial with just that change ended 0.7 m away, near
   enough to catch."
3. Press **Set it up**. The tilt goes to 12°, and the button reads "All set".
4. Press **Throw** again. Her notes read "Caught, 0.7 m from your spot" and "That scores the 10, 20
   and 30." You have 60 of 150, and one throw left.

On the keyboard, T throws, S skips to the landing, C takes her advice and M mutes.

## The rules

### Flags, catches and scores

- There are six days, each with its own wind and five flags. A **set** is three throws in one wind.
  Choosing a day abandons the set, any lesson and any throw in the air, and starts a new set.
- A throw **passes** a flag if its shadow comes within 2.5 m of the pole, at any height. That's judged
  50 times a second, so a graze between two of those moments doesn't count.
- A throw is **caught** if it ends within 3 m of your spot. It ends on the grass, or when it's within
  that distance and no higher than 1.9 m. You wait while it's still coming nearer and above 1 m, but
  never let it get back out of reach. It can't be taken on its way out, in its first 1.04 seconds.
- A throw **wins** a flag if it passes it and is caught. A flag scores once in a set, and only on a
  throw that wins it.
- A set's summary gives it one star for any score, two for more than half of the 150 points and three
  for all of them, and the list of days shows the stars for your best score on each.
- Distances and gaps are shown rounded up to a tenth of a meter, and the rules compare them as they're
  shown. So **closer** always means by at least one displayed tenth.

### The coach's advice

After a miss, she flies 144 **trials** in the same wind, each with one thing set. She tries a coin on
or off each of the six spots, and the dials at every 2° of tilt, 3° of direction, 2 km/h and 20 rpm.
She recommends one change, and only if its trial **helps**. If none does, she says so.

- In a set, a trial helps if it ends closer than your throw did. After a catch she only comments.
- Of the trials that help, she prefers one that isn't steep, then the most points that the next throw
  could score, then the closest. After a third throw, those are the points in a new set. A flight is
  **steep** if it goes up more than 0.6 times as far as out. So she prefers a gentle miss to a steep
  catch, since the field teaches a proper loop.
- Her advice carries over to a new set in the same wind, and never to another wind. If the old set
  was abandoned, she chooses it again for the new one.
- When a throw goes past you, she blames the wind only if the same throw, leaving in the same
  direction in still air, would be caught or would end upwind of your spot. Otherwise it "flew on
  past you".

### Taking her advice

**Taking her advice always sets up a throw that helps,** compared with the one that her notes are on.
That may be an earlier throw, or your last set's. It spends no throw, and changes no score or notebook
entry.

- "Set it up", or C, makes the change that she names. Her value replaces yours on that dial, and a
  coin that's already as she wants it stays so. If you've changed nothing since the throw, you get
  exactly the throw that she tried.
- Your other changes stay on if the throw with both yours and hers would help, caught or not.
  Otherwise she sets up exactly her trial, and her notes say so beforehand: "To help, I have to undo
  your other changes."
- The button reads "All set" whenever it would move nothing, even if you made her change by hand. If
  any other dial or coin then differs from that throw's, her notes add "Your other changes are still
  on." Her figures, and the trial that's plotted, are still those of her change alone.

### Other ways to set up a throw

Each of these buttons sets every dial and coin. None of them is her advice, so C doesn't press them,
and the throw may end further away. They spend no throw, and leave the day, the set, the score, her
notes and the notebook as they are.

- "Start afresh" goes back to the opening throw. It's offered exactly when her notes are on a miss
  that has no advice.
- "Go back to this throw" restores the throw that her notes are on, and is offered on a set's catch
  or a lesson's win whenever your dials or coins differ from it.
- "Show me" sets up a throw that wins a lesson's flag and isn't steep. It's offered exactly when the
  lesson's throw didn't win and she has no advice.
- "Use this throw" sets up a throw from the notebook, which always wins its flag.

### Lessons

Whenever nothing is in the air, "Practice" starts a **lesson** on any of today's flags, with the dials
and coins as they are, and no notes. Choosing another flag begins a new lesson, and choosing the same
one goes on with this one.

- A lesson has any number of throws, in today's wind. They score nothing, and nothing says that they
  do. **A lesson never changes the set or a best score.**
- A throw's **gap** is how far its shadow stayed outside the chosen ring, or 0 if it passed. She gives
  the gap and the distance at the end, for both the throw and her trial.
- She flies the same trials as in a set, but works on the ring first. If the throw missed the ring,
  caught or not, a trial helps if its gap is smaller. If it passed but wasn't caught, a trial helps if
  it passes too and ends closer. If it won, she has no advice.
- Of the trials that help, she prefers one that isn't steep, then the smallest gap, then the closest.
- The lesson's panel replaces the scoreboard and the summary. The field and the plan highlight its
  flag, and show none of the set's throws or ticks. The plan has just the latest throw, and her trial.
- "Back to the set" restores the set's throws, score and notes, even if it was over. It abandons a
  throw that's in the air, and leaves the dials and coins as they are now. A lesson's notes end with
  it, so only the set's can carry over to a new set.

### The notebook, and what's saved

- The **notebook** keeps one of your throws for each flag of each day. When a caught throw lands, in a
  lesson or a set, it's entered under each flag that it passed, scored already or not.
- It replaces an entry only if the flags that it passed are worth more in all, or are worth the same
  and it ends closer.
- The browser keeps the notebook and your best score on each day. Two tabs' notebooks are merged by
  the rule above, and their scores by keeping the higher. Its storage has no lock, so of two tabs that
  save within a few milliseconds, one may lose its score or its entry.
- If storage is full, scores and entries last for the visit. They're saved at the next landing that
  finds room, which for scores has to be in a set.
- Scores that are too damaged to read count as 0. A stored entry counts as empty if it wouldn't win
  its flag, or is damaged, which includes a setting that its dial doesn't have. The other entries are
  kept, unless the whole text can't be read.

### Aiming

- A click, a tap or a drag on the field aims, and a swipe up or down only scrolls.
- The second half of a double click doesn't aim, or turn a dial that the first half uncovered.
- From when a second finger touches the page, anywhere, until all have lifted, the field doesn't aim.
  What the first finger had aimed by then stays. A pinch on the field zooms the page.
- On a touch screen, a scroll that starts on a dial can turn it.

### What the page shows

Below the field are the **plan**, which plots the throws from above, and a **close-up** of the wing.
The **Replay** slider, under the chart of the flight's height, moves back through a throw.

- Whenever her notes come up on a throw, the plan shows all of it, with Replay at its end, until you
  move Replay. That includes notes that carry over to a new set, or come back after a lesson.
- The close-up's caption is true of the moment that's shown. It's "Flattening" only while the tilt is
  growing, "Turning" only in a turn to the left, and "Falling" only while height is being lost.
  "Gliding" and "Hovering" are nearly flat and nearly level. The rest of a flight is "Climbing" or
  "Flying level".
- A label on the weights' panel compares with no coin, unless it says what else it compares with. On
  every day, it has to be true of each spot that it speaks of, in nine of ten throws that have no
  coins, are caught and aren't steep.
- In a window of 360 by 640 or larger, the title, the day's button, the scoreboard, the summary and
  the lesson's panel cover no part of the shown flight or its shadow, once the camera has settled. It
  backs away until the flight is below them all, so the field can look smaller when a set ends. The
  score, the stars and "Next day" stay in sight.
- In any window, a throw scrolls the page just far enough to show the whole field, or its top if it
  can't fit. A landing scrolls it just far enough to bring her notes into sight.

## What's proved

These hold for every setup on every day, and for any moves in any order. They're about the rules'
code, and rest on the physics, the coach's measures, saving and the page, which are only tested.

- **Flights.** A throw is caught exactly when it ends within 3 m, and passes a flag exactly when one of
  its positions is in the ring. A flight ends on the grass or within reach, unless it lasts 40 seconds,
  and never goes on through the grass. It isn't taken on its way out, and is caught if it comes within
  reach after that. Up to a kilometer, its distance is rounded correctly, and what's closer as shown is
  closer in fact.
- **Dials.** A dial stays within its range, and a change touches nothing else.
- **Throws.** You can throw whenever nothing is in the air, in a lesson or in a set that has room. A
  throw lands once, unless it's abandoned. The one that's scored is the one that left your hand,
  whatever you've changed meanwhile.
- **Scores.** A set has at most three throws, all in its wind. Each scores exactly the flags that it
  won and that weren't scored before. Recording or merging best scores keeps the higher, and leaves
  other days' alone.
- **Her notes.** They're on the throw that's being shown, in today's wind, and there are none during a
  flight. Only a set's carry over, and only on the same day.
- **Her advice.** It changes one dial or coin, and its trial is the flight of just that change. It's
  the best that helps on her list of 144, by her order for the set or lesson where it would be thrown.
  She has none only if no trial helps, or after a set's catch or a lesson's win. In a set, if any trial
  is a catch that isn't steep, the one that she picks is a catch.
- **Taking it.** It always sets up a throw that helps, and keeps your other changes exactly when they
  would still help. That's checked on every call, by flying her change together with yours. With no
  other changes, the throw flies just as her trial did. It spends no throw and saves nothing, and the
  game knows beforehand whether it will move or undo anything.
- **The wind.** When she says that a throw went past you, she blames the wind just as the rule says.
- **"Start afresh" and "Show me".** Each can be used exactly when its rule says, and leaves the set and
  her notes alone. The first sets the opening throw, and the second the one that's listed for the flag.
- **Lessons.** One begins only when nothing is in the air. It scores nothing, records no best score,
  and gives the set back as it was left. A gap is 0 exactly when the throw passed the ring.
- **The notebook.** Entering a throw and merging two notebooks follow its rule. A throw that it gives
  wins its flag, whatever was stored. That's checked on every call, by flying it.
- **Storage.** Nothing writes to it but the best scores, the notebook and the sound's switch.

## What's only tested

- **The physics.** A good throw turns left, flattens and hovers, and the dials and coins change it as
  the page says. No flight lasts 40 seconds, goes a kilometer or is back within reach on its way out.
  Just when you take one that's within reach is tested too. The model is a gyroscope whose lift is
  averaged over each turn. It was tuned by eye, so it isn't a guide to any real boomerang.
- **The coach's measures.** Which dial settings she tries, which flights are steep and how big a gap is
  are compared with a plain model. Which throws she counts as going past you, and that her comment
  fits the flight, are tested on drawn throws.
- **That you can win.** All 30 of "Show me"'s throws win with room to spare, and every day's flags can
  be scored in one set. Following her from the opening throw gets a catch within one set, on every
  day. From other setups she can lead you to a miss that no single change improves, so the test asks
  for a catch from nine in ten, within ten throws.
- **Saving.** Each landing is recorded, and what's saved is read back through reloads, other tabs, and
  storage that's full or damaged.
- **The page.** That covers which move each control makes, the coach's words, the stars, "Go back to
  this throw", and all that's under "Aiming" and "What the page shows". Long random visits are compared
  with a plain model after every move. Layout is tried in windows of many sizes, and all touches are
  emulated.

The scenery and the figures were only looked at. The sound runs in the tests, but nobody has listened
to it.

## The code

The code is in site/src. It uses the page's words, so SPEC.md's marker is a `Flag`, a set is a
`ThrowSet`, and the dials and coins together are a `Setup`.

- rules/ has the rules and nearly all of the claims, with no vars or views. Begin with play.stet, which
  has the state of play and every move, and phase.stet, which says how a lesson is laid over a set.
- game.stet keeps that state and runs a flight's clock. saving.stet keeps the best scores and the
  notebook in the browser.
- paint/ draws the canvas, and views/ has the rest of the page.
- Tests are beside what they test. player.tests has the steps that the page's tests share, and
  game.tests has the plain model of a visit. Such models, and the spec functions, resemble the code on
  purpose, and have to be kept apart from it.

It uses Stet's look, icons, dialog and shortcuts. These parts might have fitted, and were left:

- extra/gestures and extra/zoomable pan and zoom. Here the camera frames itself, a drag only points at
  a place, and a pinch is left to the browser.
- extra/data_table and tabs don't suit the three throws, which are a row of buttons with often none
  selected. The notebook is a list of five sentences, in a fixed order and with no columns.
- Menus have no room to explain a lesson, so a flag to practice is chosen in a dialog, as a day is.
- Toasts and tooltips go away, and the coach's notes and the dials' hints have to stay on screen.
