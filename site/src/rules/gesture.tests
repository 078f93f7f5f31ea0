// views/aiming.tests makes these gestures in a browser. Here they're tried at their limits.

fn pixel(x: Int, y: Int) -> Vec2<F64> { vec2(F64(x), F64(y)) }

fn press(pointer: Pointer) -> Signal { :press(pixel(100, 100), pointer, true) }

fn aims(signals: [Signal]) -> List<Vec2<F64>> {
  var gesture = Gesture(), targets = List<Vec2<F64>>()
  for signal in signals {
    if gesture.follow(signal) is some(target) { targets.push(target) }
  }

  targets
}

test "a mouse aims once, as its main button goes down, unless that's a second click" {
  (is_main_button, clicks) = (each(true, false), each(1, 2))
  at = pixel(100, 100)
  expect aims([:press(at, :mouse, is_main_button), :mouse_down(clicks), :lift, :click(at)])
    == if is_main_button and clicks == 1 { [at] } else { [] }
}

test "a finger or a pen aims once, as its tap ends" {
  at = pixel(101, 102)
  expect aims([press(each(Pointer.finger, Pointer.pen)), :lift, :mouse_down(1), :click(at)]) == [at]
}

test "a press becomes a drag once it has strayed far enough, and for a finger, sideways" {
  (pointer, to, is_dragged) = each(
    (Pointer.mouse, pixel(100, 104), false),
    (Pointer.mouse, pixel(100, 105), true),
    (Pointer.pen, pixel(100, 105), true),
    (Pointer.finger, pixel(116, 100), false),
    (Pointer.finger, pixel(117, 100), true),
    (Pointer.finger, pixel(130, 130), false),
    (Pointer.finger, pixel(70, 129), true),
  )
  back = pixel(100, 100)
  expect aims([press(pointer), :move(to, pointer), :move(back, pointer), :lift, :move(to, pointer)])
    == if is_dragged { [to, back] } else { [] }
}

test "a second finger stops a drag and a tap from aiming, until the next press" {
  (first, second) = (pixel(150, 100), pixel(200, 100))
  expect aims([
    press(:finger), :move(first, :finger), :second_finger, :move(second, :finger), :lift,
    :click(second), press(:finger), :lift, :click(first),
  ]) == [first, first]
}
