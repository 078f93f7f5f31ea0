// What the player chooses before a throw: four dials, and where the coins are taped.
import json { Json }

// Tilt is in degrees from upright, direction in degrees to the right of the wind, strength in
// kilometers an hour, and spin in turns a minute. The coach tries a dial at every `trial_step`.
pub table Dial | label: Str  | low: Int | high: Int | step: Int | trial_step: Int {
  tilt         | "Tilt"      | 0        | 60        | 1         | 2
  direction    | "Direction" | -30      | 120       | 1         | 3
  strength     | "Strength"  | 60       | 116       | 1         | 2
  spin         | "Spin"      | 380      | 900       | 10        | 20
}

pub type Arm = leading | trailing

// A place for one coin. `radius` is how far out it is, where the tip of an arm is 1.
pub table Spot    | label: Str                   | arm: Arm  | radius: F64 {
  leading_tip     | "tip of the leading arm"     | :leading  | 1.0
  leading_middle  | "middle of the leading arm"  | :leading  | 0.7
  leading_root    | "root of the leading arm"    | :leading  | 0.4
  trailing_root   | "root of the trailing arm"   | :trailing | 0.4
  trailing_middle | "middle of the trailing arm" | :trailing | 0.7
  trailing_tip    | "tip of the trailing arm"    | :trailing | 1.0
}

// How far along the boomerang a spot is, from -1 at the leading tip to 1 at the trailing one.
pub fn Spot.reach(self) -> F64 {
  if @arm == :leading { -@radius } else { @radius }
}

pub type Change = turn(dial: Dial, value: Int) | tape(Spot) | peel(Spot)

pub type Setup { dials: [Int; 4], coins: [Bool; 6] }
  // This has no `every`, so that it can be tested as a saved setup is read.
  claim Dial.all.all(dial => dial.low <= @dials[Int(dial)] <= dial.high)

pub Setup is Json

// The throw that most beginners try first. It's tilted too far, as if it were a frisbee.
pub fn Setup.new() -> Setup { Setup { dials: [38, 63, 88, 620], coins: [false; 6] } }

pub fn Setup.value(self, dial: Dial) -> Int {
  claim dial.low <= result <= dial.high

  @dials[Int(dial)]
}

pub fn Setup.has_coin(self, spot: Spot) -> Bool { @coins[Int(spot)] }

pub fn Setup.taped_spots(self) -> List<Spot> { Spot.all.filter(spot => @has_coin(spot)) }

// A dial that's turned too far stops at its end.
pub fn Setup.after(self, change: Change) -> Setup {
  claim every dial: Dial {
    result.value(dial) == match change {
      :turn(turned, value) if turned == dial => value.clamp(dial.low, dial.high)
      else => @value(dial)
    }
  }

  claim every spot: Spot {
    result.has_coin(spot) == (change == :tape(spot) or (@has_coin(spot) and change != :peel(spot)))
  }

  var changed = self
  match change {
    :turn(dial, value) => changed.dials[Int(dial)] = value.clamp(dial.low, dial.high)
    :tape(spot) => changed.coins[Int(spot)] = true
    :peel(spot) => changed.coins[Int(spot)] = false
  }

  changed
}

// The change that puts a coin on an empty spot, or takes one off.
pub fn Setup.toggle(self, spot: Spot) -> Change {
  claim @after(result).has_coin(spot) != @has_coin(spot)

  if @has_coin(spot) { :peel(spot) } else { :tape(spot) }
}
