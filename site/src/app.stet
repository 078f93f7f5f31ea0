// The Long Way Back: a field for learning to make a boomerang return.
import ./commands
import ./records
import ./sound
import ./views/controls { Controls }
import ./views/notes { Notes }
import ./views/plan { Plan }
import ./views/replay { Replay }
import ./views/stage { Stage }

// Nothing else can write to the browser's storage, so nothing else can lower a best score.
claim never uses Storage.set except [records.record, sound.toggle]

view Page() {
  <main class="light" on.keydown={commands.press(event)}>
    <Stage/>
    <Controls/>
    <section class="notebook" aria-label="The coach's notebook">
      <Plan/>
      <Notes/>
      <Replay/>
    </section>
  </main>
}
