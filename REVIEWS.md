# Reviews

## 2027-01-08, of 6466c9a

One bug, in what's drawn. I found no wrong score, lost data or panic. Throws are tilt, direction,
strength and spin, with no coins. Each case starts with nothing stored, on First light.

### The bug: choosing today again from a lesson cuts short the plot of the set's throw

**Input.** Make the opening throw. Practice the 10, throw 16, 66, 84, 380, and let it land. Press the
day's button, and choose First light again.

**The right answer.** The set's notes carry over, as README.md says, so the plan should show the throw
that they're on: all 7.3 s of it, ending behind on the left, with Replay at its end. The brief has her
comment on each plotted flight, and the player never touched Replay.

**What it did.** Her notes say "Down 20.1 m away, behind on your left", but the plan draws only the first
1.1 s, and puts the boomerang ahead on the right, beside the 10. Replay stands at 16%. It stays so until
Replay is moved or another throw is made. There are two more forms of it:

- Choose the day just after pressing Throw in the lesson, and the plan shows none of the flight.
- Throw 16, 66, 84, 380 in the set and 16, 66, 84, 660 in the lesson. Replay's spoken value is then "7.7
  seconds" for a flight of 1.1 s, and the height chart's dot is off the screen.

The project's own long visit finds it too, given seed 11 and 120 moves of `any_move_with_lessons`.

### For the owner to decide

README.md gives each of these as a rule or a limit.

1. **A lesson can undo your other changes, though the ticket says to keep them in "sets and lessons".**
   Practicing the 50, throw 12, 63, 88, 620. Turn the strength to 70, tape a coin to the root of the
   leading arm, and press C. The strength goes back to 88 and that coin comes off, and no button brings
   them back. Her notes do warn first. After a nudge of three notches on one dial, it happened in 52 of
   1,337 random lessons. This is README.md's open question.
2. **In a set, taking her advice can now end further away, and nothing warns of it.** Make the opening
   throw, which is down 20.1 m away. Turn the strength to 68, and press "Set it up". Her notes read "ended
   0.7 m away, near enough to catch", "All set" and "Your other changes are still on." The throw is down
   22.8 m away. After a nudge of three notches, 75 of 1,275 ended no closer, and 212 of the 601 whose trial
   was a catch were dropped. The ticket asks for this, but it can cost one of the three throws.
3. **One damaged best score hides them all.** With `{"best":{"first_light":60,"sea_breeze":"x"}}` stored,
   every day reads "Best 0". The notebook keeps its good entries in such a case. I could only get there
   by editing the storage.

### What I tried

- In Chromium: 400 random steps, and long visits against the plain model with new seeds. Double clicks
  on the dialogs' buttons and "Back to the set" in three windows, keys from a dial and behind a dialog,
  a drag let go off the field, a landing behind a dialog on a phone, and pictures at 360, 1121 and 1280
  wide.
- Two tabs with throws in the air on different days, a reload, and storage that was cut short, damaged,
  out of range, and then put back.
- Outside the page: her comments on 240,000 random throws, and her advice after a nudge on 1,800 setups,
  each in a set and in a lesson.
- Not counted as bugs: the field doesn't aim while a set is over, though the dials still turn. And she
  says "It came round, and flew on past you" of a throw that turns and goes by 11 m to one side without
  ever coming nearer, such as 38, 0, 88, 620 on Last light.
- Not tried: another browser, a real touch screen, the sound, and two tabs saving within milliseconds.
