// The canvas that the field is painted on, and the camera that it's seen through.
import browser
import page
import ../game
import ../paint/brush { Brush }
import ../paint/camera { Camera, Pixel }
import ../paint/scene
import ../rules/field { Place }

// More pixels than this cost more than they show.
const greatest_pixel_ratio = 2.0

var width = 1.0
var height = 1.0
var covered = 0.0
var viewpoint = Camera { width: 1.0, height: 1.0 }

live subjects = scene.points_of_interest(game.set, game.on_field)
live framed = Camera { width: @width, height: @height }.framing(@subjects, covered: @covered)

pub view Picture() {
  <canvas
    role="img"
    aria-label="The field, seen from behind you"
    on.mount={await animate(element)}
  ></canvas>
}

// The place on the ground that's drawn at a pixel just now.
pub fn place_under(pixel: Pixel) -> Place { @viewpoint.place_under(pixel) }

fn animate(canvas: HTMLCanvasElement) {
  pen = canvas.get_context("2d") else return
  var last_frame = await Window.next_frame()
  loop {
    now = await Window.next_frame()
    is_calm = Window.matches_media("(prefers-reduced-motion: reduce)")
    @covered = depth_of_panels()
    if fit(canvas, pen) or is_calm { @viewpoint = @framed }
    @viewpoint.follow(@framed, (now - last_frame) / 1000.0)
    last_frame = now
    scene.paint(Brush { pen, camera: @viewpoint }, if is_calm { 0.0 } else { now / 1000.0 })
  }
}

// The stage's panels start at the canvas's top, and grow when a set ends or their words wrap.
fn depth_of_panels() -> F64 {
  page.rect(".stage > .panels")?.height else panic("no panels")
}

// Gives the canvas as many pixels as it covers, and returns whether its size changed.
fn fit(canvas: HTMLCanvasElement, pen: CanvasRenderingContext2D) -> Bool {
  @width = max(F64(canvas.client_width), 1.0)
  @height = max(F64(canvas.client_height), 1.0)
  ratio = min(window.device_pixel_ratio, greatest_pixel_ratio)
  columns = (@width * ratio).ceil().to_int_clamped(1, 16_000)
  rows = (@height * ratio).ceil().to_int_clamped(1, 16_000)
  if canvas.width != columns or canvas.height != rows {
    canvas.width = columns
    canvas.height = rows
  }

  pen.set_transform(ratio, 0, 0, ratio, 0, 0)
  pen.line_cap = :round
  pen.line_join = :round
  @width != @viewpoint.width or @height != @viewpoint.height
}
