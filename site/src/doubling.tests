// These tests click twice, and check that the second click gives no order that wasn't meant.
import test_tabs { BrowserTab, css, wait }
import ./choosing { at_opening, cards }
import ./earning { give_up }
import ./looking { open_game }
import ./pressing { Device, guernseys }

with test_tabs

// The Guernseys are chosen. The canvas's top left is the window's.
fn open_desktop(device: Device) -> BrowserTab {
  tab = open_game(has_touch_screen: device == :finger, width: 1280, height: 800)
  tab.press("4")
  tab
}

test "a double click on Set off leaves the new hill as one click does" {
  set_time_limit(12m)
  tab = open_desktop(:mouse)
  give_up(tab)
  tab.click("Next hill")
  tab.double_click("Set off")
  wait(1m)
  expect guernseys(tab).ends_with(" waiting")
  expect tab.texts(css(".trees b, .pay b")) == ["10 of 10", "£17"]
}

test "a double click with the brush washes the tree and leads nobody, in fast forward too" {
  set_time_limit(12m)
  is_fast = each(false, true)
  tab = open_desktop(:mouse)
  if is_fast { tab.press("f") }
  tab.click("Bitter wash")
  Device.mouse.click_at(tab, 932, 445)
  wait(300ms)
  Device.mouse.click_at(tab, 932, 445)
  wait(if is_fast { 3s } else { 10s })
  expect tab.texts(css(".wash")) == ["Wash × 2"] and cards(tab) == at_opening
}

test "with no brush, a double click on the grass leads the chosen herd there" {
  set_time_limit(12m)
  tab = open_desktop(:mouse)
  tab.point_at(css("canvas"), 500, 450)
  tab.double_click(css("canvas"))
  wait(10s)
  expect guernseys(tab) == "6 on hire"
}
