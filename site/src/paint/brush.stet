// A canvas pen and a camera together, for drawing shapes that are given in meters.
import browser
import math { tau }
import ../rules/field { Place, Vector, on_ground, toward }
import ./camera { Camera, Pixel }

pub data Brush { pen: CanvasRenderingContext2D, camera: Camera }

// Starts a new path through the points.
pub fn Brush.trace(self, points: [Vector]) {
  @pen.begin_path()
  for point in points {
    pixel = @camera.project(point)
    @pen.line_to(pixel.x, pixel.y)
  }
}

// Starts a new path around a circle on the ground.
pub fn Brush.trace_ring(self, center: Place, radius: F64) {
  @trace(List.filled_by(73, i => on_ground(center + toward(F64(i) * 5.0) * radius)))
}

pub fn Brush.fill(self, color: Str) {
  @pen.fill_style = color
  @pen.fill()
}

pub fn Brush.stroke(self, color: Str, width: F64) {
  @pen.stroke_style = color
  @pen.line_width = width
  @pen.stroke()
}

pub fn Brush.dash(self, color: Str, width: F64, length: F64) {
  @pen.set_line_dash([length, length + width])
  @stroke(color, width)
  @pen.set_line_dash([])
}

pub fn Brush.oval(self, center: Pixel, across: F64, down: F64, color: Str) {
  @pen.begin_path()
  @pen.ellipse(center.x, center.y, across, down, 0, 0, tau)
  @fill(color)
}

pub fn Brush.label(self, text: Str, at: Pixel, size: F64, color: Str) {
  @pen.font = "700 {size.round()}px system-ui, sans-serif"
  @pen.text_align = :center
  @pen.text_baseline = :middle
  @pen.fill_style = color
  @pen.fill_text(text, at.x, at.y)
}

// Runs `paint` with its opacity scaled by `opacity`.
pub fn Brush.faded(self, opacity: F64, paint: fn()) {
  @pen.save()
  @pen.global_alpha = @pen.global_alpha * opacity.clamp(0.0, 1.0)
  paint()
  @pen.restore()
}

// A number from 0 to 1 that looks random, and is always the same for the same item and purpose. It
// scatters the scenery without any of it having to be stored.
pub fn scatter(item: Int, purpose: Int) -> F64 {
  ((F64(item) * 12.9898 + F64(purpose) * 78.233).sin() * 43758.5453).floor_mod(1.0)
}
