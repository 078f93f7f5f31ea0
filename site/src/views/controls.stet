// The dials, the weights, and the button that throws.
import page
import ../game
import ../rules/setup { Dial }
import ../rules/wording
import ./bench { Bench }
import ./help { Extras }
import ./notebook { Notebook }
import ./practice { Practice }

table hint(dial: Dial) -> Str {
  :tilt      => "From upright. More tilt climbs higher and turns tighter."
  :direction => "From the wind. You can also drag on the field."
  :strength  => "A harder throw rises more and stays up longer."
  :spin      => "More spin holds a wider, steadier loop."
}

pub view Controls() {
  <section class="controls" aria-label="Your throw">
    <div class="aids"><Practice/><Notebook/></div>
    for dial in Dial.all { <Slider dial={dial}/> }
    <Bench/>
    <Extras/>
    <ThrowButton/>
  </section>
}

view Slider(dial: Dial) {
  live setting = game.setup.value(dial)
  live reading = wording.reading(dial, @setting)

  <div class="dial dial-{dial.name}">
    <label for="dial-{dial.name}">{dial.label}</label>
    <span class="reading">{@reading}</span>
    <input
      id="dial-{dial.name}"
      type="range"
      min={dial.low}
      max={dial.high}
      step={dial.step}
      aria-valuetext={@reading}
      value={@setting}
      on.input={game.adjust(:turn(dial, value))}
      on.mousedown={
        // A double click that began on a dialog's button mustn't turn the dial that was behind it.
        if event.click_count > 1 and not page.exists("#dial-{dial.name}:focus") {
          event.prevent_default()
        }
      }
    />
    <small>{hint(dial)}</small>
  </div>
}

// The button is never `disabled`, which would take the keyboard's focus from it at every throw.
view ThrowButton() {
  <button class="primary throw" aria-disabled={game.is_flying} on.click={press(event)}>
    if game.is_flying {
      "In the air…"
    } else if game.shown_set.is_over() {
      "Three more throws"
    } else {
      "Throw"
    }
  </button>
}

// A double click on "Three more throws" mustn't also spend the first of them.
fn press(event: PointerEvent) {
  if event.click_count > 1 { return }
  if game.shown_set.is_over() { game.start(game.set.day) } else { game.throw() }
}
