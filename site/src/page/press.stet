// A press on the hill, from its landing to its end. What it's for is settled as it lands, and is
// done when it takes hold: it washes a tree, chooses a herd, or picks up the bucket.
//
// A `uv` is a point from (0, 0) to (1, 1) across the canvas.
import shading { Vec2 }
import ../art/picking { goat_at, tree_at }
import ../art/slope
import ../life/breed { Breed }
import ../life/world { World }
import ./double_clicks { Click }
import ./game
import ./settings

pub type Device = pointer | keyboard

// A wash is `at` a place in the picture. Unless it's by key, its `click` may be the first half of a
// double click.
type Intent = wash(at: Vec2, click: Click?) | choose(Breed) | lead(uv: Vec2)

// A press that has `landed` has done nothing yet. One that has chosen a herd is `empty_handed`
// until it's dragged, and one that's `leading` has the bucket.
type Stage = landed(Intent) | empty_handed | leading(uv: Vec2)

data Press { device: Device, stage: Stage }

// Only the press that's under way can lead a herd. It may be ended before its device is lifted.
var held: Press? = none

// A finger may be the first of two, so it doesn't take hold until it moves, lifts or has rested
// for this long.
const time_for_a_second_finger = 400ms

pub fn is_by(device: Device) -> Bool { @held?.device == device }

// ## Landing

pub fn land_key(uv: Vec2) {
  land(:keyboard, uv, none)
  take_hold(:keyboard)
}

pub fn land_pointer(uv: Vec2, click: Click, is_finger: Bool) {
  if double_clicks.is_second(click) { return }
  double_clicks.forget_unlifted()
  land(:pointer, uv, click)
  if is_finger { take_hold_if_left_alone() } else { take_hold(:pointer) }
}

// It takes over from any press that's under way, but does nothing more until it takes hold.
fn land(device: Device, uv: Vec2, click: Click?) {
  claim @held?.device == device and @held?.stage is some(:landed(_))
  claim settings.outlook.chosen_herd == old settings.outlook.chosen_herd and World.lead never called

  end()
  @held = Press { device, stage: :landed(intent_at(uv, click)) }
}

// Pressing another herd's goat chooses that herd, and pressing anywhere else leads the chosen herd
// there.
fn intent_at(uv: Vec2, click: Click?) -> Intent {
  at = settings.camera.place_of(uv)
  if settings.switches.is_washing { return :wash(at, click) }
  chosen = settings.outlook.chosen_herd
  breed = goat_at(game.world, at)?.who.breed else chosen
  if breed == chosen { :lead(uv) } else { :choose(breed) }
}

// ## Taking hold

action take_hold_if_left_alone() {
  restart if running

  await sleep(time_for_a_second_finger)
  take_hold(:pointer)
}

// Does what the press landed to do, unless that's been done.
fn take_hold(device: Device) {
  claim @held?.device != device or @held?.stage is not some(:landed(_))
  claim if old @held?.device == device and old @held?.stage is some(:landed(:choose(hers))) {
    settings.outlook.chosen_herd == hers and @held?.stage is some(:empty_handed)
  }

  if not is_by(device) { return }
  some(:landed(intent)) = copy @held?.stage else return
  @held = Press { device, stage: :empty_handed }
  match intent {
    :wash(at, click) => wash_tree(at, click)
    :choose(breed) => settings.set_chosen_herd(breed)
    :lead(uv) => hold_bucket_at(device, uv)
  }
}

// A miss leaves the brush in hand, for another try.
fn wash_tree(at: Vec2, click: Click?) {
  if tree_at(game.world, at) is some(tree) and game.wash_tree(tree) {
    settings.set_washing(false)

    // The brush is now put away, so a second click would carry the bucket.
    if click is some(first) { double_clicks.remember_once_lifted(first) }
  }

  game.take_census()
  end()
}

// ## Leading

pub fn drag(device: Device, uv: Vec2) {
  take_hold(device)
  if is_by(device) { hold_bucket_at(device, uv) }
}

fn hold_bucket_at(device: Device, uv: Vec2) {
  // However soon a press moves, it leads no herd before it has chosen the one that it landed on.
  proved require @held?.stage is not some(:landed(_))

  @held = Press { device, stage: :leading(uv) }
  lead_to(uv)
}

// Each frame calls this, since the view can move under a press that's still.
pub fn keep_leading(seconds: F32) {
  some(:leading(uv)) = @held?.stage else return
  settings.drag_view(uv.map(edge_push) * seconds)
  lead_to(uv)
}

// Holding the bucket near an edge of the canvas scrolls the view.
fn edge_push(along: F32) -> F32 {
  (max(0.1 - along, 0) - max(along - 0.9, 0)).clamp(-0.1, 0.1) * 5
}

fn lead_to(uv: Vec2) {
  game.lead(settings.outlook.chosen_herd, slope.to_ground(settings.camera.place_of(uv)))
}

// ## Ending

pub fn lift_key() { end_if_by(:keyboard) }

// `time` is as in a Click.
pub fn lift_pointer(is_tap: Bool, time: F64) {
  if is_tap { take_hold(:pointer) }
  end_if_by(:pointer)
  double_clicks.lift(time)
}

pub fn cancel_pointer() {
  end_if_by(:pointer)
  double_clicks.forget_unlifted()
}

fn end_if_by(device: Device) {
  if is_by(device) { end() }
}

// Ends any press, and puts the bucket down. A herd that was being led goes on to where it was.
pub fn end() {
  @held = none
  game.put_down_bucket()
}

// ## What the next press will do

pub fn toggle_brush() {
  settings.set_washing(not settings.switches.is_washing and game.world.pots_of_wash > 0)
}

pub fn choose_herd(breed: Breed) {
  spec was_chosen = old settings.outlook.chosen_herd

  // Choosing a herd never moves it. A press leads the chosen herd to whatever is under it, so
  // either the press is over, or the herd and that place are as they were.
  claim settings.outlook.chosen_herd == breed and World.lead never called
  claim if breed == was_chosen { identical(@held, old @held) } else { @held is none }
  claim @held is none or identical(settings.camera, old settings.camera)

  if breed != settings.outlook.chosen_herd { end() }
  settings.set_chosen_herd(breed)
  if @held is none {
    settings.bring_into_view(slope.to_picture(game.world.herd(breed).camp))
  }
}
