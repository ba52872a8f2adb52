// These tests click twice, and check that the second click gives no order that wasn't meant.
import shading { vec2 }
import test_tabs { BrowserTab, css, wait }
import ./helpers/devices { Device }
import ./helpers/opening { open_with_guernseys }
import ./helpers/steps { choose_from_menu, give_up }
import ./helpers/texts { at_opening, card, cards, wash_button }
import ./page/saving

with test_tabs

test "a double click on Set off leaves the new hill as one click does" {
  set_time_limit(12m)
  tab = open_with_guernseys(:mouse)
  give_up(tab)
  tab.click("Next hill")
  tab.double_click("Set off")
  wait(1m)
  expect card(tab, :guernsey).ends_with(" waiting")
  expect tab.texts(css(".trees b, .pay b")) == ["10 of 10", "£17"]
}

test "a double click with the brush washes the tree and leads nobody, in fast forward too" {
  set_time_limit(12m)
  is_fast = each(false, true)
  tab = open_with_guernseys(:mouse)
  if is_fast { tab.press("f") }
  tab.click("Bitter wash")
  Device.mouse.click_at(tab, 932, 445)
  wait(300ms)
  Device.mouse.click_at(tab, 932, 445)
  wait(if is_fast { 3s } else { 10s })
  expect wash_button(tab) == "Wash × 2" and cards(tab) == at_opening
}

test "with no brush, a double click on the grass leads the chosen herd there" {
  set_time_limit(12m)
  tab = open_with_guernseys(:mouse)
  tab.point_at(css("canvas"), 500, 450)
  tab.double_click(css("canvas"))
  wait(10s)
  expect card(tab, :guernsey) == "6 on hire"
}

// Clicks or taps this far from a target's bottom left corner, and returns where that is.
fn click_by(
  tab: BrowserTab,
  device: Device,
  target: Str,
  dx: F64 = 14,
  dy: F64 = -4,
) -> (F64, F64) {
  box = tab.bounding_box(target)
  if device == :finger {
    tab.finger_down(target, dx, box.height + dy)
  } else {
    tab.point_at(target, dx, box.height + dy)
    tab.pointer_down()
  }

  device.lift(tab)
  (box.x + dx, box.y + box.height + dy)
}

// Presses the hill, and drags up it so that a herd that's led from anywhere goes on hire.
fn does_drag_lead(tab: BrowserTab, device: Device, x: F64, y: F64) -> Bool {
  device.press_at(tab, x, y)
  device.move(tab, vec2(34, 12))
  device.lift(tab)
  if tab.attribute("Fast forward", "aria-pressed") == "false" { tab.press("f") }
  wait(1500ms)
  cards(tab).count(status => status.ends_with(" waiting")) < 3
}

fn expect_no_second_click(
  tab: BrowserTab,
  device: Device,
  target: Str,
  dx: F64 = 14,
  dy: F64 = -4,
) {
  (x, y) = click_by(tab, device, target, dx: dx, dy: dy)
  wait(200ms)
  expect (target, dx, does_drag_lead(tab, device, x, y + 15)) == (target, dx, false)
}

test "the hill ignores a second click after any button near it, and after any dialog is closed" {
  set_time_limit(12m)
  device = each(Device.mouse, :finger)
  tab = open_with_guernseys(device)

  // "Show all" is disabled.
  for button in ["Show all", "See as the herd does", "Pause", "Fast forward"] {
    expect_no_second_click(tab, device, button)
  }

  // A click beside these closes them too.
  for key in ["b", "l", "?"] {
    for (target, dx, dy) in [("Close", 14.0, -4.0), (css("dialog"), -15.0, -200.0)] {
      tab.press(key)
      expect_no_second_click(tab, device, target, dx: dx, dy: dy)
    }
  }

  for (item, answer) in [
    ("Give up this job", "Cancel"),
    ("Start over", "Cancel"),
    ("Start over", "Erase it all"),
  ] {
    choose_from_menu(tab, item)
    expect_no_second_click(tab, device, answer)
  }

  tab.set_storage_full(true)
  give_up(tab)
  for button in ["Stay and watch", "OK"] { expect_no_second_click(tab, device, button) }
  tab.set_storage_full(false)
  tab.click("Next hill")
  expect_no_second_click(tab, device, "Set off")
  tab.store(:local, saving.key, none)
  expect_no_second_click(tab, device, "Load that game")

  (x, y) = (932.0, 445.0)
  tab.press("w")
  device.click_at(tab, x, y)
  expect not does_drag_lead(tab, device, x, y) and wash_button(tab) == "Wash × 2"
  expect does_drag_lead(tab, device, x, y)
}

test "only a press within half a second and 20 pixels is ignored, at any pace" {
  set_time_limit(12m)
  (pace, delay, dx, dy, is_heeded) = each(
    ("f", 480ms, -13.0, 13.0, false),
    ("p", 520ms, 0.0, 0.0, true),
    ("e", 600ms, 0.0, 0.0, true),
    ("e", 0ms, -16.0, 16.0, true),
    ("e", 0ms, -100.0, 0.0, true),
  )

  tab = open_with_guernseys(:mouse)
  for key in [pace, "b"] { tab.press(key) }
  (x, y) = click_by(tab, :mouse, "Close")
  wait(delay)
  expect does_drag_lead(tab, :mouse, x + dx, y + dy) == is_heeded
}

type Lead = after_a_key | after_a_click_that_closed_nothing | by_key

test "a key works at once, and so does a press after a key or after a click that closed nothing" {
  set_time_limit(12m)
  tab = open_with_guernseys(:mouse)
  tab.press("b")
  match each(Lead.all) {
    :after_a_key => {
      box = tab.bounding_box("Close")
      tab.press_in("Close", "enter")
      expect does_drag_lead(tab, :mouse, box.x + box.width / 2, box.y + box.height / 2)
    }
    :after_a_click_that_closed_nothing => {
      (x, y) = click_by(tab, :mouse, css(".book"), dy: -200)
      tab.press("escape")
      expect does_drag_lead(tab, :mouse, x, y)
    }
    :by_key => {
      tab.click("Close")
      tab.press_in(css("canvas"), "enter")
      wait(6s)
      expect card(tab, :guernsey) == "6 on hire"
    }
  }
}

test "the half second runs from when a wash's click is lifted, even if a herd was chosen meanwhile" {
  set_time_limit(12m)
  device = each(Device.mouse, :finger)
  tab = open_with_guernseys(device)
  tab.press("w")
  device.press_at(tab, 932, 445)
  wait(1s)
  tab.press("3")
  device.lift(tab)
  wait(300ms)
  expect not does_drag_lead(tab, device, 932, 445) and wash_button(tab) == "Wash × 2"
  expect does_drag_lead(tab, device, 932, 445)
}
