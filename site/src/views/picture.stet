// The canvas that the field is painted on.
import browser
import page
import vectors { vec2 }
import ../game
import ../paint/brush { Brush }
import ../paint/camera { Camera, Pixel }
import ../paint/scene

// More pixels than this cost more than they show.
const greatest_pixel_ratio = 2.0

// A press that strays by no more than this many pixels is still a click or a tap.
const mouse_wobble = 4.0
const finger_wobble = 16.0

var width = 1.0
var height = 1.0
var covered = 0.0
var viewpoint = Camera { width: 1.0, height: 1.0 }

live subjects = scene.points_of_interest(game.set, game.on_field)
live framed = Camera { width: @width, height: @height }.framing(@subjects, covered: @covered)

type Press = lifted | held | dragging

// The second half of a double click or tap was meant for whatever the first half hit, which may be
// a button that has since gone. So neither aims.
pub view Picture() {
  var press: Press = :lifted
  var pressed_at: Pixel = vec2(0.0, 0.0)
  var is_mouse = true
  var has_second_finger = false

  // The other finger may be anywhere on the page. A touchstart comes just after its pointerdown, so
  // this has the last word on a press that begins while another finger is down.
  fn watch_fingers() {
    document.on_touchstart(event => if event.touches.size > 1 { @has_second_finger = true })
  }

  // The keyboard aims with the direction dial, so this isn't a control.
  <div
    role="presentation"
    on.mount={watch_fingers()}
    on.pointerdown={
      @press = if event.button == 0 { :held } else { :lifted }
      @pressed_at = vec2(event.x, event.y)
      @is_mouse = not event.touch and not event.pen
      @has_second_finger = false
    }
    on.mousedown={
      // Only a mousedown counts its clicks, but it has just whole pixels.
      if @is_mouse and @press == :held and event.click_count <= 1 { aim(@pressed_at) }
    }
    on.click={
      // A tap is a click once it's known not to be a scroll, and Stet drops a stray second one.
      if not @is_mouse and not @has_second_finger { aim(vec2(event.x, event.y)) }
    }
    on.pointermove={
      if @press == :held and is_drag(@pressed_at, event) { @press = :dragging }
      if @press == :dragging and not @has_second_finger { aim(vec2(event.x, event.y)) }
    }
    on.pointerup={@press = :lifted}
    on.pointercancel={@press = :lifted}
  >
    <canvas
      role="img"
      aria-label="The field, seen from behind you"
      on.mount={await animate(element)}
    ></canvas>
  </div>
}

// A finger that sets off up or down is scrolling the page.
fn is_drag(start: Pixel, event: PointerEvent) -> Bool {
  moved = vec2(event.x, event.y) - start
  if event.touch { return moved.x.abs() > max(moved.y.abs(), finger_wobble) }
  moved.length() > mouse_wobble
}

fn aim(pixel: Pixel) {
  if game.can_throw { game.aim_at(@viewpoint.place_under(pixel)) }
}

fn animate(canvas: HTMLCanvasElement) {
  pen = canvas.get_context("2d") else return
  var last_frame = await Window.next_frame()
  loop {
    now = await Window.next_frame()
    is_calm = Window.matches_media("(prefers-reduced-motion: reduce)")
    @covered = depth_of_panels()
    if fit(canvas, pen) or is_calm { @viewpoint = @framed }
    @viewpoint.follow(@framed, (now - last_frame) / 1000.0)
    last_frame = now
    scene.paint(Brush { pen, camera: @viewpoint }, if is_calm { 0.0 } else { now / 1000.0 })
  }
}

// The stage's panels start at the canvas's top, and grow when a set ends or their words wrap.
fn depth_of_panels() -> F64 {
  page.rect(".stage > .panels")?.height else panic("no panels")
}

// Gives the canvas as many pixels as it covers, and returns whether its size changed.
fn fit(canvas: HTMLCanvasElement, pen: CanvasRenderingContext2D) -> Bool {
  @width = max(F64(canvas.client_width), 1.0)
  @height = max(F64(canvas.client_height), 1.0)
  ratio = min(window.device_pixel_ratio, greatest_pixel_ratio)
  columns = (@width * ratio).ceil().to_int_clamped(1, 16_000)
  rows = (@height * ratio).ceil().to_int_clamped(1, 16_000)
  if canvas.width != columns or canvas.height != rows {
    canvas.width = columns
    canvas.height = rows
  }

  pen.set_transform(ratio, 0, 0, ratio, 0, 0)
  pen.line_cap = :round
  pen.line_join = :round
  @width != @viewpoint.width or @height != @viewpoint.height
}
