// What's set out on the field: the chalk lines, the flags and the windsock.
import browser
import vectors { vec2, vec3 }
import ../rules/days { Flag, ring_radius }
import ../rules/field { Place, Wind, catching_distance, in_meters, on_ground, toward, up }
import ./brush { Brush }

const pole_height = 3.0

pub table color(flag: Flag) -> Literal {
  :yellow => "#f7cf3d"
  :orange => "#f79438"
  :red    => "#f2605a"
  :purple => "#c58cf0"
  :blue   => "#5cb8f5"
}

// A flag that's `passed` will be won if the flight that's in the air is caught.
pub type Standing = open | passed | scored

pub fn paint_chalk(brush: Brush) {
  for meters in [10.0, 20.0, 30.0, 40.0] {
    brush.trace(List.filled_by(61, i => on_ground(toward(F64(i) * 3.5 - 105.0) * meters)))
    brush.stroke("rgb(255 255 255 / 0.2)", 1.0)
  }

  brush.trace_ring(vec2(0.0, 0.0), in_meters(catching_distance))
  brush.fill("rgb(255 255 255 / 0.13)")
  brush.stroke("rgb(255 255 255 / 0.9)", 2.5)
}

// Shows where the wind comes from, where the throw will go, and the angle between them.
pub fn paint_aim(brush: Brush, wind: Wind, heading: F64) {
  upwind = F64(wind.bearing)
  brush.trace(
    List.filled_by(25, i => on_ground(toward(upwind + (heading - upwind) * F64(i) / 24.0) * 5.0))
  )
  brush.dash("rgb(255 255 255 / 0.8)", 1.5, 3.0)
  paint_arrow(brush, toward(upwind) * 9.0, toward(upwind) * 3.4, "rgb(214 240 255 / 0.8)")
  brush.label("wind", brush.camera.project(on_ground(toward(upwind) * 10.2)), 12.0, "#fff")
  paint_arrow(brush, toward(heading) * 1.0, toward(heading) * 8.0, "#ffd98a")
}

fn paint_arrow(brush: Brush, tail: Place, tip: Place, shade: Str) {
  along = (tip - tail).normalize_or_zero()
  (neck, side) = (tip - along * 1.3, along.perpendicular())
  outline = [
    tail + side * 0.12, neck + side * 0.16, neck + side * 0.6, tip,
    neck - side * 0.6, neck - side * 0.16, tail - side * 0.12,
  ]
  brush.trace(outline.map(on_ground))
  brush.fill(shade)
}

pub fn paint_ring(brush: Brush, flag: Flag, place: Place, standing: Standing) {
  brush.trace_ring(place, ring_radius)
  match standing {
    :open => {
      brush.faded(0.22, () => brush.fill(color(flag)))
      brush.stroke(color(flag), 1.5)
    }
    :passed => {
      brush.faded(0.85, () => brush.fill(color(flag)))
      brush.stroke("#fff", 2.5)
    }
    :scored => brush.dash("rgb(255 255 255 / 0.45)", 1.0, 3.0)
  }
}

// Picks out the ring that a lesson is on.
pub fn paint_halo(brush: Brush, place: Place) {
  brush.trace_ring(place, ring_radius)
  brush.stroke("#fff", 5.0)
}

// A ripple that spreads from a ring, `age` seconds after something happened there.
pub fn paint_ripple(brush: Brush, place: Place, age: F64, shade: Str) {
  if not (0.0 <= age < 1.0) { return }
  brush.trace_ring(place, ring_radius + 4.0 * age.sqrt())
  brush.faded(1.0 - age, () => brush.stroke(shade, 4.0))
}

fn paint_pole(brush: Brush, place: Place, height: F64) {
  foot = on_ground(place)
  meter = brush.camera.scale_at(foot)
  brush.oval(brush.camera.project(foot), meter * 0.3, meter * 0.1, "rgb(16 36 24 / 0.35)")
  brush.trace([foot, foot + up * height])
  brush.stroke("#f7f1e1", max(meter * 0.08, 1.5))
}

// A flag always faces the camera, and is never too small for its number to be read.
pub fn paint_flag(brush: Brush, flag: Flag, place: Place, standing: Standing, clock: F64) {
  paint_pole(brush, place, pole_height)
  top = on_ground(place) + up * pole_height
  size = max(brush.camera.scale_at(top) * 1.05, 15.0)
  corner = brush.camera.project(top) - vec2(0.0, size * 0.3)
  brush.pen.begin_path()
  for i in 0..18 {
    (along, drop) = if i < 9 { (F64(i) / 8.0, 0.0) } else { (F64(17 - i) / 8.0, 1.0) }
    flutter = 0.12 * along * (along * 5.0 - clock * 5.0 + place.x).sin()
    brush.pen.line_to(corner.x + along * size * 1.5, corner.y + (drop + flutter) * size)
  }

  is_scored = standing == :scored
  brush.fill(if is_scored { "#25703f" } else { color(flag) })
  if standing != :open {
    brush.pen.close_path()
    brush.stroke("#fff", 1.5)
  }

  (text, ink) = if is_scored { ("✓", "#fff") } else { ("{flag.points}", "#2c2720") }
  brush.label(text, corner + vec2(size * 0.72, size * 0.54), size * 0.72, ink)
}

// The sock points downwind, and droops when the wind is light.
pub fn paint_windsock(brush: Brush, place: Place, wind: Wind, clock: F64) {
  paint_pole(brush, place, 3.2)
  downwind = wind.velocity().normalize_or_zero()
  droop = (1.0 - F64(wind.speed) / 16.0).clamp(0.0, 1.0)
  var mouth = on_ground(place) + up * 3.2
  for band in 0..5 {
    sway = 0.035 * F64(band) * (clock * 4.0 - F64(band)).sin()
    tail =
      mouth + (downwind + vec3(sway, 0.0, -droop * F64(band) * 0.22)).normalize_or_zero() * 0.42
    brush.trace([mouth, tail])
    width = brush.camera.scale_at(mouth) * (0.5 - 0.065 * F64(band))
    brush.stroke(if band % 2 == 0 { "#ee5a2b" } else { "#fff7ea" }, width)
    mouth = tail
  }
}
