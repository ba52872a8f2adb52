// The second half of a double click often lands on the hill, which is under every dialog and beside
// most buttons. This remembers the clicks that could be the first half, so that it gives no order.
import browser

// It's in pixels from the window's top left, and `time` is real time in milliseconds.
pub data Click { x: F64, y: F64, time: F64 }

pub fn Click.of(event: PointerEvent) -> Click {
  Click { x: event.client_x, y: event.client_y, time: event.time_stamp }
}

const most_milliseconds = 500.0
const most_pixels = 20.0

var first_clicks: List<Click> = []

// A click on the hill that has washed a tree, and is still held down.
var unlifted: Click? = none

fn remember(click: Click) {
  @first_clicks.retain(earlier => click.time - earlier.time <= most_milliseconds)
  @first_clicks.push(click)
}

// Its half second runs from its lift, however long it's held.
pub fn remember_once_lifted(click: Click) { @unlifted = click }

pub fn lift(time: F64) {
  if @unlifted.take() is some(click) { remember(Click { ..click, time }) }
}

pub fn forget_unlifted() { @unlifted = none }

pub fn is_second(click: Click) -> Bool {
  @first_clicks.any(first => {
    click.time - first.time <= most_milliseconds
      and (click.x - first.x).hypot(click.y - first.y) <= most_pixels
  })
}

// This hears every pointer that's lifted on the page, so that no button has to remember to tell it.
pub fn hear(event: PointerEvent) {
  target = browser.event_of(event.handle)?.target?.as<Element>() else return
  click = Click.of(event)
  if event.button == 0 and (target.closest("button") is not none or closes_dialog(target, click)) {
    remember(click)
  }
}

// A click beside a dialog has the dialog as its target, and closes any that doesn't need an answer.
fn closes_dialog(target: Element, click: Click) -> Bool {
  if not target.matches("dialog:not([role=alertdialog])") { return false }
  box = target.get_bounding_client_rect()
  not (box.left <= click.x <= box.right and box.top <= click.y <= box.bottom)
}
