// Aiming by pointing at the field. This only passes the browser's events on to rules/gesture.stet.
import browser
import vectors { vec2 }
import ../game
import ../paint/camera { Pixel }
import ../rules/gesture { Gesture, Pointer, Signal }
import ./picture { Picture }

pub view AimablePicture() {
  var gesture = Gesture()

  fn hear(signal: Signal) {
    target = @gesture.follow(signal) else return
    if game.can_throw { game.aim_at(picture.place_under(target)) }
  }

  // The other finger may be anywhere on the page. A touchstart comes just after its pointerdown, so
  // this has the last word on a press that begins while another finger is down.
  fn watch_fingers() {
    document.on_touchstart(event => if event.touches.size > 1 { hear(:second_finger) })
  }

  // The keyboard aims with the direction dial, so this isn't a control.
  <div
    role="presentation"
    on.mount={watch_fingers()}
    on.pointerdown={hear(:press(position_of(event), pointer_of(event), event.button == 0))}
    on.mousedown={hear(:mouse_down(event.click_count))}
    on.pointermove={hear(:move(position_of(event), pointer_of(event)))}
    on.pointerup={hear(:lift)}
    on.pointercancel={hear(:lift)}
    on.click={hear(:click(position_of(event)))}
  >
    <Picture/>
  </div>
}

fn position_of(event: PointerEvent) -> Pixel { vec2(event.x, event.y) }

fn pointer_of(event: PointerEvent) -> Pointer {
  if event.touch { :finger } else if event.pen { :pen } else { :mouse }
}
