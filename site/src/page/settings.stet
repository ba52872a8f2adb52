// What the player has chosen, switched on or opened, and where the view is. None of it is saved.
import shading { Vec2 }
import ../art/camera { Camera }
import ../life/breed { Breed }

pub table Pace | steps_per_frame: Int {
  paused       | 0
  steady       | 1
  fast         | 4
}

pub type Dialog = herd_book | ledger | help | bill

// These start afresh at every hill and market.
pub data Switches { pace: Pace = :steady, dialog: Dialog? = none, is_washing: Bool = false }

// These last from hill to hill, and start afresh only with another game.
pub data Outlook { chosen_herd: Breed = :saanen, is_seeing_as_herd: Bool = false }

pub var switches = Switches {}
pub var outlook = Outlook {}

// It lasts as the outlook does, but is kept apart since it's changed on every frame.
pub var camera = Camera()

pub fn reset_switches() { @switches = Switches {} }

pub fn reset_outlook() { (@outlook, @camera) = (Outlook {}, Camera()) }

pub fn toggle_pace(wanted: Pace) {
  @switches.pace = if @switches.pace == wanted { :steady } else { wanted }
}

pub fn open(opened: Dialog) { @switches.dialog = opened }

pub fn close_dialog() { @switches.dialog = none }

pub fn set_washing(is_on: Bool) { @switches.is_washing = is_on }

// A press may be under way, so the rest of the page goes through press.choose_herd.
pub fn set_chosen_herd(breed: Breed) { @outlook.chosen_herd = breed }

pub fn toggle_herd_view() { @outlook.is_seeing_as_herd = not @outlook.is_seeing_as_herd }

// ## The view

pub fn resize_view(aspect: F32) { @camera.resize(aspect) }

pub fn drag_view(by: Vec2) { @camera.drag(by) }

pub fn move_view(about: Vec2, drag_by: Vec2, zoom_by: F32) {
  @camera.drag(drag_by)
  @camera.zoom_about(about, zoom_by)
}

pub fn bring_into_view(place: Vec2) { @camera.bring_into_view(place) }

pub fn track(uv: Vec2, step: Vec2) -> Vec2 { @camera.track(uv, step) }
