// The field, and what's laid over it.
import icons { Icon }
import ../game
import ./aiming { AimablePicture }
import ./calendar { Summary, Today }
import ./practice { LessonPanel }
import ./scoreboard { Scoreboard }

pub view Stage() {
  // In a low window, the last landing or the player may have scrolled the field away. Nothing is
  // above it, so it takes no more scrolling to show its top than to show all of it.
  task come_into_sight {
    run while game.is_flying

    Window.scroll_to("field")
  }

  <section id="field" class="stage" aria-label="The field">
    <AimablePicture/>
    // The camera keeps the flight below everything in here.
    <div class="panels">
      <header>
        <div class="heading"><h1>"The Long Way Back"</h1><Today/></div>
        if game.lesson_flag is some(flag) { <LessonPanel flag={flag}/> } else { <Scoreboard/> }
      </header>
      if game.shown_set.is_over() { <Summary/> }
    </div>
    if game.is_flying {
      <button class="skip small" on.click={game.land()}>
        <Icon name={icons.fast_forward}/>"Skip to the landing"
      </button>
    }
  </section>
}
