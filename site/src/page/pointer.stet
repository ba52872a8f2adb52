// One pointer carries the bucket. The wheel, two fingers, or a drag with another mouse button move
// the view.
import shading { Vec2, vec2 }
import extra/gestures { Motion, Pointers }
import ./double_clicks { Click }
import ./game

var pointers = Pointers()

// Whether the gesture that's under way moves the view.
var is_looking = false

// The press that's under way, and the wash that was left as it landed.
data Landing { click: Click, pots_of_wash: Int }

var landing: Landing? = none

// A finger may be the first of two, so it doesn't take hold until it moves, lifts or has rested
// for this long.
const time_for_a_second_finger = 400ms

// From (0, 0) to (1, 1) across the canvas.
fn uv_of(event: PointerEvent) -> Vec2 { fraction_of(event.x, event.y, event.width, event.height) }

fn fraction_of(x: F64, y: F64, width: F64, height: F64) -> Vec2 {
  vec2(F32(x / max(width, 1.0)), F32(y / max(height, 1.0)))
}

pub fn press(event: PointerEvent) {
  @pointers.press(event)
  @is_looking = @pointers.count() > 1 or event.button != 0
  if @is_looking { return game.release() }

  click = Click.of(event)
  if double_clicks.is_second(click) { return }

  @landing = Landing { click, pots_of_wash: game.world.pots_of_wash }
  game.begin_press(:pointer, uv_of(event))
  if event.touch { take_hold_if_left_alone() } else { game.take_hold(:pointer) }
}

action take_hold_if_left_alone() {
  restart if running

  await sleep(time_for_a_second_finger)
  game.take_hold(:pointer)
}

pub fn move(event: PointerEvent) {
  motion = @pointers.move(event) else return
  if @is_looking {
    look(motion, event.width, event.height)
  } else {
    game.carry_bucket_to(:pointer, uv_of(event))
  }
}

pub fn lift(event: PointerEvent) {
  if @pointers.lift(event) { game.take_hold(:pointer) }
  game.end_press(:pointer)

  // Washing a tree puts the brush away, so a second click would carry the bucket.
  if @landing.take() is some(landed) and game.world.pots_of_wash < landed.pots_of_wash {
    double_clicks.remember(Click { ..landed.click, time: event.time_stamp })
  }
}

pub fn cancel(event: PointerEvent) {
  @pointers.cancel(event)
  @landing = none
  game.end_press(:pointer)
}

pub fn turn_wheel(event: PointerEvent) {
  look(gestures.wheel(event, always_zooms: true), event.width, event.height)
}

fn look(motion: Motion, width: F64, height: F64) {
  about = fraction_of(motion.x, motion.y, width, height)
  game.move_view(about, fraction_of(motion.dx, motion.dy, width, height), F32(motion.scale))
}
