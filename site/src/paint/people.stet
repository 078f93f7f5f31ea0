// The player and the coach, seen from behind.
import browser
import vectors { vec2, vec3 }
import ../rules/field { Place, Vector, on_ground }
import ../rules/flight { Flight }
import ./brush { Brush }

const skin = "#d9a074"

// How long the player takes to swing the arm through, and to step in for a catch.
const swing_seconds = 0.35
const reach_seconds = 1.3

// The hands are measured from the feet. `stride` lifts one foot or the other, from -1 to 1.
pub data Stance {
  place: Place = vec2(0.0, 0.0),
  left_hand: Vector,
  right_hand: Vector,
  stride: F64 = 0.0,
}

pub data Outfit { top: Text, trousers: Text, hair: Text, has_hat: Bool }

pub const player = Outfit { top: "#d9482b", trousers: "#2b3a55", hair: "#40291c", has_hat: false }
pub const coach = Outfit { top: "#1d6a93", trousers: "#4a4538", hair: "#cfcac0", has_hat: true }

pub const ready = Stance { left_hand: vec3(-0.42, 0.0, 1.1), right_hand: vec3(0.5, 0.0, 1.85) }
const at_ease = Stance { left_hand: vec3(-0.32, 0.0, 0.85), right_hand: vec3(0.32, 0.0, 0.85) }

const followed_through = Stance {
  left_hand: vec3(-0.5, 0.0, 1.0),
  right_hand: vec3(0.75, 0.0, 1.3),
}

const dismayed = Stance { left_hand: vec3(-0.13, 0.0, 1.8), right_hand: vec3(0.13, 0.0, 1.8) }
const cheering = Stance { left_hand: vec3(-0.5, 0.0, 2.0), right_hand: vec3(0.45, 0.0, 2.05) }

// Eases from this stance to another, as `share` goes from 0 to 1.
fn Stance.toward(self, other: Stance, share: F64) -> Stance {
  linear = share.clamp(0.0, 1.0)
  eased = linear * linear * (3.0 - 2.0 * linear)
  Stance {
    place: @place.mix(other.place, eased),
    left_hand: @left_hand.mix(other.left_hand, eased),
    right_hand: @right_hand.mix(other.right_hand, eased),
  }
}

pub fn Stance.grip(self) -> Vector { on_ground(@place) + @right_hand }

// What the player is doing, `seconds` into a flight.
pub fn player_stance(flight: Flight, seconds: F64) -> Stance {
  left = flight.seconds() - seconds
  place = flight.end() - vec2(0.25, 0.0)
  if left <= 0.0 {
    return if flight.is_caught() { Stance { ..cheering, place } } else { dismayed }
  }

  if seconds < swing_seconds {
    return ready.toward(followed_through, seconds / swing_seconds)
  }

  watching = followed_through.toward(at_ease, seconds - swing_seconds)
  if left > reach_seconds or not flight.is_caught() { return watching }
  height = flight.last_pose().position.z
  catching = Stance {
    place,
    left_hand: vec3(0.1, 0.0, height - 0.1),
    right_hand: vec3(0.45, 0.0, height + 0.1),
  }

  Stance {
    ..watching.toward(catching, 1.0 - left / reach_seconds),
    stride: (left * 14.0).sin() * min(place.length(), 1.0),
  }
}

pub fn coach_stance(is_cheering: Bool) -> Stance {
  Stance { ..if is_cheering { cheering } else { at_ease }, place: vec2(-4.2, -0.6) }
}

pub fn paint(brush: Brush, stance: Stance, outfit: Outfit) {
  feet = on_ground(stance.place)
  meter = brush.camera.scale_at(feet)
  brush.oval(brush.camera.project(feet), meter * 0.5, meter * 0.16, "rgb(16 36 24 / 0.35)")
  for side in [-1.0, 1.0] {
    foot = feet + vec3(side * 0.17, 0.0, 0.07 + max(side * stance.stride, 0.0) * 0.22)
    brush.trace([feet + vec3(side * 0.09, 0.0, 0.9), foot])
    brush.stroke(outfit.trousers, meter * 0.18)
    brush.oval(brush.camera.project(foot), meter * 0.11, meter * 0.07, "#f3eee2")
  }

  paint_arm(brush, feet + vec3(-0.19, 0.0, 1.4), feet + stance.left_hand, -1.0, outfit)
  paint_arm(brush, feet + vec3(0.19, 0.0, 1.4), feet + stance.right_hand, 1.0, outfit)
  torso = [(-0.12, 0.93), (-0.15, 1.41), (0.15, 1.41), (0.12, 0.93), (-0.12, 0.93)]
  brush.trace(torso.map(((x, z)) => feet + vec3(x, 0.0, z)))
  brush.fill(outfit.top)
  brush.stroke(outfit.top, meter * 0.16)
  paint_head(brush, feet + vec3(0.0, 0.0, 1.66), outfit)
}

// The elbow bends outward by as much as the arm has to spare.
fn paint_arm(brush: Brush, shoulder: Vector, hand: Vector, side: F64, outfit: Outfit) {
  meter = brush.camera.scale_at(shoulder)
  slack = max(0.66 - (hand - shoulder).length(), 0.0)
  elbow = shoulder.mix(hand, 0.5) + vec3(side * slack, 0.0, -0.3 * slack)
  brush.trace([shoulder, elbow, hand])
  brush.stroke(outfit.top, meter * 0.13)
  brush.oval(brush.camera.project(hand), meter * 0.075, meter * 0.075, skin)
}

fn paint_head(brush: Brush, head: Vector, outfit: Outfit) {
  (center, meter) = (brush.camera.project(head), brush.camera.scale_at(head))
  brush.oval(center + vec2(0.0, meter * 0.03), meter * 0.15, meter * 0.15, skin)
  brush.oval(center - vec2(0.0, meter * 0.02), meter * 0.15, meter * 0.145, outfit.hair)
  if outfit.has_hat {
    brush.oval(center - vec2(0.0, meter * 0.06), meter * 0.3, meter * 0.08, "#e9d49a")
    brush.oval(center - vec2(0.0, meter * 0.13), meter * 0.15, meter * 0.11, "#dcc07c")
  }
}
