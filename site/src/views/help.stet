// The guide to the field, and the switch for the sound.
import icons { Icon }
import widgets/dialog
import widgets/shortcuts
import ../commands { commands }
import ../sound

pub view Extras() {
  var is_reading = false

  <div class="extras">
    <button class="ghost small" on.click={@is_reading = true}>
      <Icon name={icons.book_open}/>"Why it comes back"
    </button>
    <button class="ghost small" on.click={sound.toggle()}>
      if sound.is_muted {
        <Icon name={icons.volume_x}/>"Sound is off"
      } else {
        <Icon name={icons.volume_2}/>"Sound is on"
      }
    </button>
  </div>
  if @is_reading { <Guide on.close={@is_reading = false}/> }
}

view Guide(on.close) {
  <dialog.Dialog class="guide" aria-label="Why it comes back" on.close={on.close()}>
    <h2 tabindex="-1" autofocus>"Why it comes back"</h2>
    <p>
      "Each arm is a wing. Held upright, the two of them lift sideways. The arm on top swings "
      "forward into the air and the one below swings back, so the top one lifts more. That would "
      "topple a thing that wasn't spinning, but a spinning thing turns instead."
    </p>
    <p>
      "The front of the spin lifts more than the back, too, which slowly lays it flat. By the "
      "time it's home its lift points up, and it hovers down on the wind."
    </p>
    <h3>"The rules"</h3>
    <ul>
      <li>"A set is three throws, and the wind doesn't change during it."</li>
      <li>"A flag is passed when the shadow crosses its ring, at any height."</li>
      <li>"It scores once in a set, and only if that throw ends within 3 m of your spot."</li>
      <li>"In a set, the coach suggests one change, and only if her trial of it ended closer."</li>
      <li>"In a lesson, nothing scores. She helps you to reach one ring, and then to catch."</li>
    </ul>
    <h3>"Keys"</h3>
    <shortcuts.Sheet commands={commands}/>
    <footer><button on.click={on.close()}>"Back to the field"</button></footer>
  </dialog.Dialog>
}
