// Choosing a flag to practice, and the panel of its lesson.
import icons { Icon }
import widgets/dialog
import ../game
import ../paint/props
import ../rules/days { Flag }

// Like Throw, the button is never `disabled`, which would take the keyboard's focus from it.
pub view Practice() {
  var is_choosing = false

  <button
    class="small"
    aria-haspopup="dialog"
    aria-disabled={game.is_flying}
    on.click={@is_choosing = not game.is_flying}
  >
    <Icon name={icons.target}/>"Practice"
  </button>
  if @is_choosing { <FlagChoice on.close={@is_choosing = false}/> }
}

view FlagChoice(on.close) {
  <dialog.Dialog class="flags" aria-label="Practice a flag" on.close={on.close()}>
    <h2>"Practice a flag"</h2>
    <p>"Throw as often as you like, and the coach will help you to win it. Your set will wait."</p>
    <ul>
      for flag in Flag.all {
        <li>
          <button
            class="plain"
            aria-label="Practice the {flag.points}"
            aria-current={game.lesson_flag == some(flag)}
            on.click={
              game.practice(flag)
              on.close()
            }
          >
            <FlagBadge flag={flag}/>
          </button>
        </li>
      }
    </ul>
    <footer><button on.click={on.close()}>"Not now"</button></footer>
  </dialog.Dialog>
}

pub view FlagBadge(flag: Flag) {
  <span class="flag" style.background-color={props.color(flag)}>{flag.points}</span>
}

pub view LessonPanel(flag: Flag) {
  <div class="lesson">
    <p>"Practicing the " <FlagBadge flag={flag}/></p>
    <button class="small" on.click={game.back_to_set()}>"Back to the set"</button>
  </div>
}
