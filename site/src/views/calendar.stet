// Today's wind, the choice of another day, and how the set went.
import icons { Icon }
import widgets/dialog
import ../game
import ../paint/light
import ../rules/days { Day, most_points }
import ../rules/wording
import ../saving

pub view Today() {
  var is_choosing = false

  <button class="today small" aria-haspopup="dialog" on.click={@is_choosing = true}>
    <Icon name={icons.wind}/>
    <span><strong>{game.set.day.title}</strong>" {wording.forecast(game.set.day.wind)}"</span>
    <Icon name={icons.chevron_down}/>
  </button>
  if @is_choosing { <Days on.close={@is_choosing = false}/> }
}

view Days(on.close) {
  <dialog.Dialog class="days" aria-label="Choose a day" on.close={on.close()}>
    <h2>"Choose a day"</h2>
    <p>"Each has its own wind and flags. Choosing one starts a new set of three throws."</p>
    <ul>
      for day in Day.all {
        <li>
          <button
            class="plain"
            aria-label={day.title}
            aria-current={day == game.set.day}
            on.click={
              game.start(day)
              on.close()
            }
          >
            <Postcard day={day}/>
            <strong>{day.title}</strong>
            <small>{wording.forecast(day.wind)}</small>
            <span class="best">
              <Stars score={saving.best_on(day)}/>"Best {saving.best_on(day)}"
            </span>
          </button>
        </li>
      }
    </ul>
    <footer><button on.click={on.close()}>"Stay here"</button></footer>
  </dialog.Dialog>
}

view Postcard(day: Day) {
  colors = light.of(day)

  <svg class="postcard" viewBox="0 0 100 40" aria-hidden="true">
    <linearGradient id="sky-{Int(day)}" x2="0" y2="1">
      <stop offset="0" stop-color={colors.zenith}/>
      <stop offset="1" stop-color={colors.skyline}/>
    </linearGradient>
    <rect width="100" height="30" fill="url(#sky-{Int(day)})"/>
    <circle
      cx={colors.sun_across * 100.0}
      cy={4.0 + colors.sun_down * 22.0}
      r="4"
      fill={colors.sun}
    />
    <path d="M0 26 Q20 19 45 26 T100 24 V40 H0 Z" fill={colors.near_hills}/>
    <rect y="30" width="100" height="10" fill={colors.near_grass}/>
  </svg>
}

view Stars(score: Int) {
  earned = days.stars_for(score)

  <span class="stars" role="img" aria-label="{earned} of 3 stars">
    for star in 1..=3 {
      <span class.earned={star <= earned}><Icon name={icons.star}/></span>
    }
  </span>
}

pub view Summary() {
  (day, score) = (game.set.day, game.set.score())

  <div class="summary" role="status">
    <Stars score={score}/>
    <div>
      <h2>{wording.verdict(game.set)}</h2>
      <p>"{score} of {most_points} this set. Your best in this wind is {saving.best_on(day)}."</p>
    </div>
    <button class="small" on.click={game.start(day.next())}>
      "Next day"<Icon name={icons.arrow_right}/>
    </button>
  </div>
}
