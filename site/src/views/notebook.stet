// The throws that have won today's flags.
import icons { Icon }
import widgets/dialog
import ../game
import ../rules/days { Flag }
import ../rules/wording
import ../saving
import ./practice { FlagBadge }

pub view Notebook() {
  var is_open = false

  <button class="small" aria-haspopup="dialog" on.click={@is_open = true}>
    <Icon name={icons.notebook}/>"Notebook"
  </button>
  if @is_open {
    <dialog.Dialog class="entries" aria-label="Notebook" on.close={@is_open = false}>
      <h2>"Notebook for {game.set.day.title}"</h2>
      <p>"It keeps one of your throws for each flag that you've won."</p>
      <ul>
        for flag in Flag.all { <Entry flag={flag} on.use={@is_open = false}/> }
      </ul>
      <footer><button on.click={@is_open = false}>"Close"</button></footer>
    </dialog.Dialog>
  }
}

view Entry(flag: Flag, on.use) {
  day = game.set.day

  <li>
    <FlagBadge flag={flag}/>
    if saving.notebook_entry(day, flag) is some(setup) {
      <p class="entry">
        <strong>{wording.dials(setup)}</strong>
        " {wording.coins(setup)} {wording.flags_passed(setup, day)}"
      </p>
      <button
        class="small"
        aria-label="Use this throw for the {flag.points}"
        on.click={
          game.take_setup(setup)
          on.use()
        }
      >
        "Use this throw"
      </button>
    } else {
      <p class="entry">"Not won yet"</p>
    }
  </li>
}
