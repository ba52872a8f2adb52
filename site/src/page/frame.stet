// What happens to the game between one picture and the next.
import ./game
import ./journey
import ./keeping
import ./press
import ./settings

const seconds_between_censuses = 0.5

pub fn advance(seconds: F32, aspect: F32) {
  settings.resize_view(aspect)

  // A dialog can open in the middle of a press, and then the canvas may never hear it end.
  if is_waiting() { return press.end() }
  press.keep_leading(seconds)

  before = game.world.time
  for _ in 0..settings.switches.pace.steps_per_frame { game.step(seconds) }
  if game.world.has_chimed(before, seconds_between_censuses) { journey.take_stock() }
}

// No herd can be led while any dialog is open, so the world waits.
fn is_waiting() -> Bool {
  settings.switches.dialog is not none or keeping.is_stopped or journey.is_asking()
}
