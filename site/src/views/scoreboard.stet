// The three throws of the set, and its score.
import ../game
import ../rules/days { most_points }
import ../rules/throw_set { Throw, throws_in_a_set }
import ../rules/wording

pub view Scoreboard() {
  <div class="scoreboard">
    <ol aria-label="Throws">
      for index in 0..throws_in_a_set {
        <li class.next={index == game.set.throws.size}>
          if game.set.throws.get(index) is some(throw) {
            <button
              class="plain"
              class.caught={throw.flight.is_caught()}
              aria-label="Throw {index + 1}: {outcome(throw)}"
              aria-pressed={game.notes?.origin == some(:this_set(index))}
              disabled={game.is_flying}
              on.click={game.look_back(index)}
            >
              {outcome(throw)}
            </button>
          } else {
            <span>"Throw {index + 1}"</span>
          }
        </li>
      }
    </ol>
    <p class="score"><strong>{game.set.score()}</strong>" of {most_points}"</p>
  </div>
}

fn outcome(throw: Throw) -> Text {
  if throw.flight.is_caught() { return "Caught +{throw.points()}" }
  "{wording.meters(throw.flight.miss())} off"
}
