// The sky, the hills and the grass.
import browser
import math { tau }
import vectors { vec2, vec3 }
import ../rules/field { Wind, on_ground, up }
import ./brush { Brush, scatter }
import ./light { Light }

const tree_line = 150.0
const stripe_width = 5.0

pub fn paint(brush: Brush, light: Light, wind: Wind, clock: F64) {
  horizon = brush.camera.horizon()
  paint_band(brush, 0.0, horizon + 1.0, light.zenith, light.skyline)
  paint_sun(brush, light)
  for cloud in 0..light.cloud_count { paint_cloud(brush, cloud, light, wind, clock) }
  paint_hills(brush, 1, 0.24, light.far_hills)
  paint_hills(brush, 2, 0.11, light.near_hills)
  edge = brush.camera.project(vec3(0.0, tree_line, 0.0)).y
  paint_band(brush, horizon, edge + 1.0, light.near_hills, light.far_grass)
  paint_band(brush, edge, brush.camera.height, light.far_grass, light.near_grass)
  paint_stripes(brush)
  paint_trees(brush, light)
  paint_tufts(brush, wind, clock)
  paint_daisies(brush)
}

fn paint_band(brush: Brush, top: F64, bottom: F64, top_color: Str, bottom_color: Str) {
  shades = brush.pen.create_linear_gradient(0, top, 0, bottom)
  shades.add_color_stop(0, top_color)
  shades.add_color_stop(1, bottom_color)
  brush.pen.fill_style = shades
  brush.pen.fill_rect(0, top, brush.camera.width, bottom - top)
}

fn paint_sun(brush: Brush, light: Light) {
  sky = brush.camera.horizon()
  center = vec2(light.sun_across * brush.camera.width, light.sun_down * sky)
  glow = brush.pen.create_radial_gradient(center.x, center.y, 0, center.x, center.y, sky * 1.1)
  glow.add_color_stop(0, "{light.sun}c0")
  glow.add_color_stop(0.3, "{light.sun}40")
  glow.add_color_stop(1, "{light.sun}00")
  brush.pen.fill_style = glow
  brush.pen.fill_rect(0, 0, brush.camera.width, sky)
  brush.oval(center, sky * 0.09, sky * 0.09, light.sun)
}

// A cloud is a row of domes on a flat base. The lower ones are further away, so they're smaller.
fn paint_cloud(brush: Brush, cloud: Int, light: Light, wind: Wind, clock: F64) {
  sky = brush.camera.horizon()
  lowness = scatter(cloud, 1)
  size = sky * (0.15 - 0.1 * lowness)
  drift = clock * size * (wind.velocity().x + 0.3) * 0.0002
  x = ((F64(cloud) * 0.382 + drift).floor_mod(1.0) * 1.5 - 0.25) * brush.camera.width
  y = sky * (0.26 + 0.48 * lowness)
  brush.pen.begin_path()
  for dome in -2..=2 {
    radius = size * (1.0 - 0.25 * F64(dome.abs())) * (0.7 + 0.5 * scatter(cloud, dome + 9))
    brush.pen.move_to(x, y)
    brush.pen.ellipse(x + F64(dome) * size * 1.1, y, radius * 1.5, radius * 0.8, 0, tau / 2.0, tau)
  }

  brush.faded(0.62, () => brush.fill(light.cloud))
}

// `tallest` is a share of the sky's height.
fn paint_hills(brush: Brush, ridge: Int, tallest: F64, color: Str) {
  (sky, width) = (brush.camera.horizon(), brush.camera.width)
  brush.pen.begin_path()
  brush.pen.move_to(0, sky + 1.0)
  for i in 0..=60 {
    x = width * F64(i) / 60.0
    along = (x - width / 2.0) / sky + F64(ridge) * 4.0
    swell = 0.55 + 0.3 * (along * 1.3).sin() + 0.15 * (along * 3.1 + F64(ridge)).sin()
    brush.pen.line_to(x, sky * (1.0 - tallest * swell))
  }

  brush.pen.line_to(width, sky + 1.0)
  brush.fill(color)
}

// The mower's stripes run away from the player, which gives the ground its perspective.
fn paint_stripes(brush: Brush) {
  near = brush.camera.anchor.y - brush.camera.back * 0.6
  for stripe in -24..24 {
    left = F64(stripe) * 2.0 * stripe_width + stripe_width / 2.0
    right = left + stripe_width
    brush.trace([
      vec3(left, near, 0.0),
      vec3(left, tree_line, 0.0),
      vec3(right, tree_line, 0.0),
      vec3(right, near, 0.0),
    ])
    brush.fill("rgb(255 255 220 / 0.055)")
  }
}

fn paint_trees(brush: Brush, light: Light) {
  for tree in -100..100 {
    foot = vec3((F64(tree) + scatter(tree, 1)) * 4.5, tree_line, 0.0)
    (base, meter) = (brush.camera.project(foot), brush.camera.scale_at(foot))
    if not (-5.0 * meter < base.x < brush.camera.width + 5.0 * meter) { continue }
    is_tall = scatter(tree, 2) > 0.72
    size = meter * (if is_tall { 3.0 } else { 1.3 }) * (0.8 + 0.6 * scatter(tree, 3))
    brush.oval(base - vec2(0.0, meter * 0.6), meter * 4.0, meter * 1.1, light.trees)
    crown = base - vec2(0.0, size * 1.1)
    brush.oval(crown, size * (0.7 + 0.6 * scatter(tree, 4)), size * 1.15, light.trees)
    brush.oval(crown - vec2(0.0, size * 0.45), size * 0.5, size * 0.55, "{light.skyline}14")
  }
}

// Most of the small plants are near the player, where they can be seen.
fn planted(plant: Int) -> field.Place {
  field.toward(scatter(plant, 6) * 360.0) * (2.0 + 60.0 * scatter(plant, 5).pow(1.3))
}

fn paint_tufts(brush: Brush, wind: Wind, clock: F64) {
  brush.pen.begin_path()
  for tuft in 0..600 {
    foot = on_ground(planted(tuft))
    if not brush.camera.is_facing(foot) { continue }
    ripple = 0.02 + 0.015 * (clock * 2.2 + foot.y * 0.5 + foot.x * 0.2).sin()
    base = brush.camera.project(foot)
    for blade in [-0.09, 0.0, 0.09] {
      tip = brush.camera.project(
        foot + up * 0.2 + vec3(blade + ripple, 0.0, 0.0) + wind.velocity() * ripple
      )
      brush.pen.move_to(base.x, base.y)
      brush.pen.line_to(tip.x, tip.y)
    }
  }

  brush.stroke("rgb(20 60 30 / 0.2)", 1.0)
}

fn paint_daisies(brush: Brush) {
  for daisy in 1000..1200 {
    foot = on_ground(planted(daisy))
    if not brush.camera.is_facing(foot) { continue }
    size = brush.camera.scale_at(foot) * 0.05
    color = if daisy % 3 == 0 { "rgb(255 222 90 / 0.7)" } else { "rgb(255 255 245 / 0.65)" }
    brush.oval(brush.camera.project(foot), size, size * 0.7, color)
  }
}

// Thistledown rides the wind at its true speed, so the player can see the air move.
pub fn paint_thistledown(brush: Brush, wind: Wind, clock: F64) {
  span = 60.0
  for seed in 0..46 {
    start = vec2(scatter(seed, 7), scatter(seed, 8)) * span
    moved = (start + wind.velocity().xy() * clock).map(meters => meters.floor_mod(span))
    height = 0.6 + 5.0 * scatter(seed, 9) + 0.25 * (clock + F64(seed)).sin()
    point = vec3(moved.x - span / 2.0, moved.y - 8.0, height)
    brush.trace([point, point - wind.velocity() * 0.25])

    // A seed fades out before it's carried round to the other side.
    brush.faded(
      0.6 * (moved.y / span * tau / 2.0).sin().abs().sqrt(),
      () => brush.stroke("#fff", max(brush.camera.scale_at(point) * 0.045, 1.0)),
    )
  }
}
