// When a mouse, a pen or a finger on the field aims. Gesture.target has the whole answer.
import vectors { Vec2, vec2 }

// A press that strays by no more than this many pixels is still a click or a tap.
const mouse_wobble = 4.0
const finger_wobble = 16.0

pub type Pointer = mouse | pen | finger

// What the browser reports, with places in pixels. Every pointer begins with a `press`. A mouse's
// is followed at once by a `mouse_down`, and a tap's by a `click` when it lifts.
pub type Signal =
  | press(at: Vec2<F64>, pointer: Pointer, is_main_button: Bool)
  | mouse_down(clicks: Int)
  | move(to: Vec2<F64>, pointer: Pointer)
  | lift
  | click(at: Vec2<F64>)
  | second_finger

type Stage = lifted | held | dragging

// All that has happened since the last press began.
pub type Gesture {
  pointer: Pointer = :mouse,
  start: Vec2<F64> = vec2(0.0, 0.0),
  stage: Stage = :lifted,
  has_second_finger: Bool = false,
}

pub fn Gesture.new() -> Gesture { Gesture {} }

// Takes in a signal, and returns the pixel to aim at, if it aims.
pub fn Gesture.follow(edit self, signal: Signal) -> Vec2<F64>? {
  match signal {
    :press(at, pointer, is_main_button) => {
      self = Gesture { pointer, start: at, stage: if is_main_button { :held } else { :lifted } }
    }
    :move(to, pointer) => if @stage == :held and is_drag(to - @start, pointer) {
      @stage = :dragging
    }
    :lift => @stage = :lifted
    :second_finger => @has_second_finger = true
    :mouse_down(_) | :click(_) => {}
  }

  @target(signal)
}

// The second half of a double click or tap was meant for whatever the first half hit, which may be
// a button that has since gone. So neither aims.
fn Gesture.target(self, signal: Signal) -> Vec2<F64>? {
  match signal {
    // A mouse aims as it goes down. Only this signal counts its clicks, but the press had the
    // finer position.
    :mouse_down(clicks) if @pointer == :mouse and @stage == :held and clicks <= 1 => @start
    // A tap aims once it's known not to be a scroll. Stet drops a stray second one.
    :click(at) if @pointer != :mouse and not @has_second_finger => at
    // A drag aims all the way.
    :move(to, _) if @stage == :dragging and not @has_second_finger => to
    else => none
  }
}

// A finger that sets off up or down is scrolling the page.
fn is_drag(moved: Vec2<F64>, pointer: Pointer) -> Bool {
  if pointer == :finger { return moved.x.abs() > max(moved.y.abs(), finger_wobble) }
  moved.length() > mouse_wobble
}
