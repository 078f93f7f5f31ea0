# Reviews

## 2027-01-08, of 6466c9a

One bug, in what's drawn. I found no wrong score, lost data or panic. Throws are tilt, direction,
strength and spin, with no coins. Each case starts with nothing stored, on First light.

### The bug: choosing today again from a lesson cuts short the plot of the set's throw

**Input.** Make the opening throw. Practice the 10, throw 16, 66, 84, 380, and let it land. Press the
day's button, and choose First light again.

**The right answer.** The set's notes carry over, as README.md says, so the plan should show the throw
that they're on: all 7.3 s of it, ending behind on the left, with Replay at its end. The brief has her
comment on each plotted flight, and the player never touched Replay.

**What it did.** Her notes say "Down 20.1 m away, behind on your left", but the plan draws only the first
1.1 s, and puts the boomerang ahead on the right, beside the 10. Replay stands at 16%. It stays so until
Replay is moved or another throw is made. There are two more forms of it:

- Choose the day just after pressing Throw in the lesson, and the plan shows none of the flight.
- Throw 16, 66, 84, 380 in the set and 16, 66, 84, 660 in the lesson. Replay's spoken value is then "7.7
  seconds" for a flight of 1.1 s, and the height chart's dot is off the screen.

The project's own long visit finds it too, given seed 11 and 120 moves of `any_move_with_lessons`.

### For the owner to decide

README.md gives each of these as a rule or a limit.

1. **A lesson can undo your other changes, though the ticket says to keep them in "sets and lessons".**
   Practicing the 50, throw 12, 63, 88, 620. Turn the strength to 70, tape a coin to the root of the
   leading arm, and press C. The strength goes back to 88 and that coin comes off, and no button brings
   them back. Her notes do warn first. After a nudge of three notches on one dial, it happened in 52 of
   1,337 random lessons. This is README.md's open question.
2. **In a set, taking her advice can now end further away, and nothing warns of it.** Make the opening
   throw, which is down 20.1 m away. Turn the strength to 68, and press "Set it up". Her notes read "ended
   0.7 m away, near enough to catch", "All set" and "Your other changes are still on." The throw is down
   22.8 m away. After a nudge of three notches, 75 of 1,275 ended no closer, and 212 of the 601 whose trial
   was a catch were dropped. The ticket asks for this, but it can cost one of the three throws.
3. **One damaged best score hides them all.** With `{"best":{"first_light":60,"sea_breeze":"x"}}` stored,
   every day reads "Best 0". The notebook keeps its good entries in such a case. I could only get there
   by editing the storage.

### What I tried

- In Chromium: 400 random steps, and long visits against the plain model with new seeds. Double clicks
  on the dialogs' buttons and "Back to the set" in three windows, keys from a dial and behind a dialog,
  a drag let go off the field, a landing behind a dialog on a phone, and pictures at 360, 1121 and 1280
  wide.
- Two tabs with throws in the air on different days, a reload, and storage that was cut short, damaged,
  out of range, and then put back.
- Outside the page: her comments on 240,000 random throws, and her advice after a nudge on 1,800 setups,
  each in a set and in a lesson.
- Not counted as bugs: the field doesn't aim while a set is over, though the dials still turn. And she
  says "It came round, and flew on past you" of a throw that turns and goes by 11 m to one side without
  ever coming nearer, such as 38, 0, 88, 620 on Last light.
- Not tried: another browser, a real touch screen, the sound, and two tabs saving within milliseconds.

## 2027-01-09, of 8e2c211

This review looked where the first didn't. It found two more bugs, and the first review's is still
there. I found no wrong score, lost record or panic. Throws and cases are written as above. All touches
were emulated in Chromium, on the built page.

### Bug 1: two fingers on the field turn the aim

**Input.** On a phone of 390 by 844, make the opening throw, press "Set it up", and let the camera
settle. Put two fingers on the field, at (160, 320) and (230, 320), and swipe both straight up by 150
pixels. Throw.

**The right answer.** README.md says "A swipe up or down only scrolls". So the direction should stay at
63° right, and the throw should be caught 0.7 m away and score 60. With one finger, the page scrolls and
the dial stays.

**What it did.** The page doesn't scroll, and the direction goes to 5° left. The button still reads "All
set", and her notes add "Your other changes are still on." The throw is down 28.4 m away.

Pinching to look closer does it too. On a fresh page, move two fingers from (170, 260) and (220, 240)
to (110, 290) and (280, 210). Nothing zooms, and the direction goes to 25° left. The same pinch on her
notes zooms the page, and turns nothing.

### Bug 2: the close-up's caption says the opposite of what the boomerang is doing

**Input.** Make the opening throw, and slide Replay from 66% to 79%. Then throw 34, 42, 115, 700, and
slide it from 27% to 44%.

**The right answer.** The caption is there to teach a beginner what the wing is doing at that moment, and
flattening is the brief's main lesson. So it shouldn't say "Flattening" of a wing that's standing up, or
"Falling" of one that's climbing.

**What it did.**

- On the opening throw, which every player sees first, it says "Flattening" and "slowly lays the wing
  down" while its own figure falls from 59° to 36°. Flat is 90°.
- On the other, it says "Falling" while the boomerang climbs from 16 m to 20 m, with the dot going up the
  height chart just below the caption.

Of 6,000 random throws on First light, 3,961 were at some point "Flattening" while standing up by over
10° a second, and 1,240 were "Falling" while climbing by over 0.5 m a second.

### For the owner to decide

1. **On a phone, a scroll that starts on a dial turns it.** At 390 by 844, make the opening throw and
   press "Set it up". Swipe up toward the coins, starting on the tilt's track at (300, 712). The page
   scrolls, and the tilt goes from 12° to 49°, so the throw is down 8.5 m away instead of caught. All four
   dials do it, and they span the screen between her notes and the coins. I haven't called it a bug,
   since a bare slider does the same in this Chromium. It's worth trying on a real phone.
2. **In a window under 600 high, a throw can fly out of sight.** At 844 by 390, a phone on its side, press
   Throw, "Set it up" and Throw, and never scroll. The first landing scrolls 170 of the field's 290 pixels
   away, and Throw doesn't bring them back. So most of the player's first good loop is off the screen,
   and so is the score. At 375 by 553, throw with the spin dial in sight, and none of the field shows.
   README.md promises a clear view only from 360 by 640.

### What I tried

- Touch: one and two fingers on the field, the notes and the dials, a double tap on "Three more throws",
  a tap outside each of the four dialogs, and whether the dials jump when "Go back to this throw" appears.
- The sound, by logging each note as it starts: rings, a catch, muting in the air, skipping, looking
  back, and a lesson's throw that's abandoned. I didn't listen to it.
- Storage that the browser blocks altogether. Play goes on, and the notebook lasts for the visit.
- The ticket's seven cases on the built page, which all came out right. Enter held on Throw, a capital T,
  Ctrl+T, dark mode, forced colors, 320 wide, and resizing from 1 by 1 to 3840 by 2160 during a flight.
- A lesson of 180 throws, after which the heap was under 5 MB, and a landing with the processor slowed
  six times, which took 0.3 s.
- Outside the page: the captions and three dials' hints, on 6,000 random throws each on First light and
  Last light.
- Not counted as bugs:
  - "A harder throw… stays up longer" was false of 55 of 314 good throws on First light, for 6 km/h more.
  - At 1121 by 640, a lesson's "Start afresh" is out of sight until her notes are scrolled.
  - On a phone, the notice that a save failed covers Throw until it's dismissed.
  - In forced colors on black, "leading arm" and "trailing arm" can hardly be read.
- Not tried: another browser, a real touch screen, a pen, a screen reader, and two tabs saving within
  milliseconds.
