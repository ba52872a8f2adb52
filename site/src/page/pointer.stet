// Sorts the mouse's and the fingers' events on the hill. One pointer makes a press. The wheel, two
// fingers, or a drag with another mouse button move the view.
import shading { Vec2, vec2 }
import extra/gestures { Motion, Pointers }
import ./double_clicks { Click }
import ./press
import ./settings

var pointers = Pointers()

// Whether the gesture that's under way moves the view.
var is_looking = false

// From (0, 0) to (1, 1) across the canvas.
fn uv_of(event: PointerEvent) -> Vec2 { fraction_of(event.x, event.y, event.width, event.height) }

fn fraction_of(x: F64, y: F64, width: F64, height: F64) -> Vec2 {
  vec2(F32(x / max(width, 1.0)), F32(y / max(height, 1.0)))
}

pub fn land(event: PointerEvent) {
  @pointers.press(event)
  @is_looking = @pointers.count() > 1 or event.button != 0
  if @is_looking { return press.end() }
  press.land_pointer(uv_of(event), Click.of(event), event.touch)
}

pub fn move(event: PointerEvent) {
  motion = @pointers.move(event) else return
  if @is_looking {
    look(motion, event.width, event.height)
  } else {
    press.drag(:pointer, uv_of(event))
  }
}

pub fn lift(event: PointerEvent) { press.lift_pointer(@pointers.lift(event), event.time_stamp) }

pub fn cancel(event: PointerEvent) {
  @pointers.cancel(event)
  press.cancel_pointer()
}

pub fn turn_wheel(event: PointerEvent) {
  look(gestures.wheel(event, always_zooms: true), event.width, event.height)
}

fn look(motion: Motion, width: F64, height: F64) {
  about = fraction_of(motion.x, motion.y, width, height)
  settings.move_view(about, fraction_of(motion.dx, motion.dy, width, height), F32(motion.scale))
}
