// Things that a player does in several steps.
import shading { Vec2 }
import test_tabs { BrowserTab, becomes_true, css }
import ../life/breed { Breed }
import ../life/world { World, send }
import ./devices { Device, ground_under_mouse }
import ./places { trees }
import ./texts { figures }

pub fn choose_from_menu(tab: BrowserTab, item: Str) {
  tab.click("Menu")
  tab.click(item)
}

pub fn give_up(tab: BrowserTab) {
  choose_from_menu(tab, "Give up this job")
  tab.click("Give up")
}

// Clicks the hill to send off the chosen herd, which has to be `breed`, and sends its twin there
// too.
pub fn send_both(tab: BrowserTab, edit twin: World, breed: Breed, to: Vec2) {
  Device.mouse.click(tab, to)
  send(edit twin, breed, ground_under_mouse(tab, to))
}

pub fn strip_four_trees(tab: BrowserTab) {
  tab.click("Guernseys")
  tab.click("Fast forward")
  for k, tree in trees()[..4] {
    Device.mouse.click(tab, tree)
    expect becomes_true(30s, () => figures(tab)[2] == "{9 - k} of 10")
  }
}

pub const name_field = "#new-name"

// Opens the herd book, renames a goat and closes it.
pub fn rename(tab: BrowserTab, present: Str, name: Str) {
  tab.press("b")
  tab.click("Rename {present}")
  tab.type(css(name_field), name)
  tab.click("Save")
  expect tab.is_focused("Rename {name}")
  tab.click("Close")
}

pub fn tab_to(tab: BrowserTab, target: Str) {
  for _ in 0..80 {
    if tab.is_focused(target) { return }
    tab.press("tab")
  }

  panic("Tab never reaches {target}.")
}
