// The boomerang up close, with a button on each spot where a coin can be taped.
import ../game
import ../paint/boomerang { on_arms }
import ../rules/setup { Spot }

const coin_grams = 3

// The picture is 100 units wide and 50 high.
fn in_picture(reach: F64) -> (F64, F64) {
  place = on_arms(reach)
  (50.0 + place.x * 45.0, 24.0 - place.y * 39.0)
}

fn arms(from: F64, to: F64) -> Text {
  List
    .filled_by(31, i => in_picture(from + (to - from) * F64(i) / 30.0))
    .map(((x, y)) => "{x.to_fixed(2)},{y.to_fixed(2)}")
    .join(" ")
}

// What the labels say has to be so in nine of ten catches that aren't steep, as bench.tests checks.
pub view Bench() {
  live grams = game.setup.taped_spots().size * coin_grams

  <div class="bench" role="group" aria-labelledby="weights">
    <h2 id="weights">"Weights"</h2>
    <span class="grams">
      if @grams == 0 { "none" } else { "{@grams} g" }
    </span>
    <div class="picture">
      <svg viewBox="0 0 100 50" aria-hidden="true">
        <polyline class="edge" points={arms(-1.0, 1.0)}/>
        <polyline class="paint" points={arms(-1.0, 1.0)}/>
        <polyline class="wood" points={arms(-0.85, 0.85)}/>
        <polyline class="stripe" points={arms(-0.2, 0.2)}/>
        <text x="0" y="8">"leading arm"</text>
        <text x="100" y="8" text-anchor="end">"trailing arm"</text>
      </svg>
      for spot in Spot.all { <Coin spot={spot}/> }
      <small>"Tape a coin to the middle of either arm to fly further out."</small>
    </div>
    <small>
      "A coin on the leading arm keeps a throw lower. "
      "One on the trailing arm sends it higher than one on the leading arm."
    </small>
  </div>
}

view Coin(spot: Spot) {
  (x, y) = in_picture(spot.reach())

  <button
    class="plain coin"
    style.left="{x}%"
    style.top="{y * 2.0}%"
    aria-label="Coin on the {spot.label}"
    aria-pressed={game.setup.has_coin(spot)}
    on.click={game.adjust(game.setup.toggle(spot))}
  ></button>
}
