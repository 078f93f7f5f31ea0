// The Long Way Back: a field for learning to make a boomerang return.
import ./commands
import ./views/controls { Controls }
import ./views/notes { Notes }
import ./views/plan { Plan }
import ./views/replay { Replay }
import ./views/stage { Stage }

view Page() {
  <main class="light" on.keydown={commands.press(event)}>
    <Stage/>
    <Controls/>
    <section class="notebook" aria-label="The coach's notebook">
      <Plan/>
      <Notes/>
      <Replay/>
    </section>
  </main>
}
