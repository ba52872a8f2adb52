// The keyboard's pointer. While the hill has the focus, the arrow keys move a mark over it, and
// Space or Enter presses there for as long as it's held.
import shading { Vec2, vec2 }
import extra/gestures
import ./press
import ./settings

// From (0, 0) to (1, 1) across the canvas.
pub var uv = vec2(0.5, 0.5)

fn is_pressing_key(event: KeyEvent) -> Bool { event.key is " " | "Enter" }

pub fn press_key(event: KeyEvent) {
  if not is_pressing_key(event) { return steer(event) }
  event.prevent_default()
  if event.repeat { return }
  press.land_key(@uv)
}

// An arrow moves by a tenth of the frame that it's given, so here that's about one plot.
fn steer(event: KeyEvent) {
  motion = gestures.key(event, 10, 10) else return
  settings.move_view(@uv, Vec2.zero(), F32(motion.scale))
  @uv = settings.track(@uv, -vec2(F32(motion.dx), F32(motion.dy)))
  press.drag(:keyboard, @uv)
}

pub fn lift_key(event: KeyEvent) {
  if is_pressing_key(event) { let_go() }
}

// The hill won't hear a key come up once it has lost the focus, so that calls this too.
pub fn let_go() { press.lift_key() }
