// The Long Way Back: a field for learning to make a boomerang return.
import ./commands
import ./saving
import ./sound
import ./views/controls { Controls }
import ./views/notes { CoachNotes }
import ./views/plan { Plan }
import ./views/replay { Replay }
import ./views/stage { Stage }

// Nothing else can write to the browser's storage, so nothing else can lower a best score or lose
// an entry of the notebook.
claim never uses Storage.set except [saving.record_score, saving.enter_in_notebook, sound.toggle]

view Page() {
  <main class="light" on.keydown={commands.press(event)}>
    <Stage/>
    <Controls/>
    <section class="coaching" aria-label="The coach's notes">
      <Plan/>
      <CoachNotes/>
      <Replay/>
    </section>
  </main>
}
