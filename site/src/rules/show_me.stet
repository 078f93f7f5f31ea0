// The throws that "Show me" sets up. Each came from a search for one that wins with room to spare,
// so that a browser which rounds a little differently still flies a winner.
import ./days { Day, Flag }
import ./setup { Dial, Setup, Spot }

// The tilt, direction, strength and spin, and where a coin goes.
table settings(day: Day, flag: Flag) -> ([Int; 4], Spot?) {
  :first_light | :yellow => ([22, 77, 81, 650], none)
  :first_light | :orange => ([22, 77, 81, 650], none)
  :first_light | :red    => ([35, 86, 87, 890], none)
  :first_light | :purple => ([28, 108, 93, 670], none)
  :first_light | :blue   => ([11, 88, 115, 820], none)
  :sea_breeze  | :yellow => ([21, 83, 78, 720], none)
  :sea_breeze  | :orange => ([21, 83, 78, 720], none)
  :sea_breeze  | :red    => ([6, 79, 116, 860], none)
  :sea_breeze  | :purple => ([6, 79, 116, 860], none)
  :sea_breeze  | :blue   => ([6, 79, 116, 860], none)
  :still_noon  | :yellow => ([18, 79, 70, 410], none)
  :still_noon  | :orange => ([8, 82, 109, 600], none)
  :still_noon  | :red    => ([0, 37, 87, 490], none)
  :still_noon  | :purple => ([7, 84, 114, 680], none)
  :still_noon  | :blue   => ([0, 59, 112, 630], none)
  :rain_coming | :yellow => ([31, 89, 65, 590], none)
  :rain_coming | :orange => ([22, 94, 84, 890], none)
  :rain_coming | :red    => ([10, 78, 99, 850], none)
  :rain_coming | :purple => ([0, 56, 113, 860], none)
  :rain_coming | :blue   => ([13, 61, 111, 770], some(:leading_tip))
  :golden_hour | :yellow => ([30, 94, 71, 800], none)
  :golden_hour | :orange => ([30, 79, 66, 450], none)
  :golden_hour | :red    => ([8, 75, 110, 890], none)
  :golden_hour | :purple => ([4, 71, 114, 870], none)
  :golden_hour | :blue   => ([0, 54, 112, 810], none)
  :last_light  | :yellow => ([24, 93, 76, 810], none)
  :last_light  | :orange => ([24, 93, 76, 810], none)
  :last_light  | :red    => ([3, 43, 96, 610], none)
  :last_light  | :purple => ([1, 71, 113, 840], none)
  :last_light  | :blue   => ([2, 38, 110, 710], some(:trailing_tip))
}

// A throw that wins the flag, and isn't steep. show_me.tests flies all 30.
pub fn winner(day: Day, flag: Flag) -> Setup {
  (values, coin) = settings(day, flag)
  var setup = Setup()
  for dial in Dial.all { setup = setup.after(:turn(dial, values[Int(dial)])) }
  if coin is some(spot) { setup.after(:tape(spot)) } else { setup }
}
