// One pointer carries the bucket. The wheel, two fingers, or a drag with another mouse button move
// the view.
import shading { Vec2, vec2 }
import extra/gestures { Motion, Pointers }
import ./game

var pointers = Pointers()

// What the gesture that's under way is doing. A finger is `undecided` until it moves, lifts or has
// rested for a moment, since it may be the first of two.
type Purpose = undecided | pressing | looking

var purpose = Purpose.looking

const time_for_a_second_finger = 400ms

// From (0, 0) to (1, 1) across the canvas.
fn uv_of(event: PointerEvent) -> Vec2 { fraction_of(event.x, event.y, event.width, event.height) }

fn fraction_of(x: F64, y: F64, width: F64, height: F64) -> Vec2 {
  vec2(F32(x / max(width, 1.0)), F32(y / max(height, 1.0)))
}

pub fn press(event: PointerEvent) {
  @pointers.press(event)
  if @pointers.count() > 1 or event.button != 0 {
    game.release()
    @purpose = :looking
    return
  }

  game.begin_press(:pointer)
  if event.touch {
    @purpose = :undecided
    take_hold_if_left_alone(uv_of(event))
  } else {
    take_hold(uv_of(event))
  }
}

action take_hold_if_left_alone(uv: Vec2) {
  restart if running

  await sleep(time_for_a_second_finger)
  if @purpose == :undecided and @pointers.count() == 1 { take_hold(uv) }
}

fn take_hold(uv: Vec2) {
  @purpose = :pressing
  game.press(:pointer, uv)
}

pub fn move(event: PointerEvent) {
  motion = @pointers.move(event) else return
  match @purpose {
    :undecided => take_hold(uv_of(event))
    :pressing => game.carry_bucket_to(:pointer, uv_of(event))
    :looking => look(motion, event.width, event.height)
  }
}

pub fn lift(event: PointerEvent) {
  if @pointers.lift(event) and @purpose == :undecided { take_hold(uv_of(event)) }
  game.end_press(:pointer)
}

pub fn cancel(event: PointerEvent) {
  @pointers.cancel(event)
  game.end_press(:pointer)
}

pub fn turn_wheel(event: PointerEvent) {
  look(gestures.wheel(event, always_zooms: true), event.width, event.height)
}

fn look(motion: Motion, width: F64, height: F64) {
  about = fraction_of(motion.x, motion.y, width, height)
  game.move_view(about, fraction_of(motion.dx, motion.dy, width, height), F32(motion.scale))
}
