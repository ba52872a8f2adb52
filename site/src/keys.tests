// These tests use the shortcuts and the Tab key. Those that press the hill are in pressing.tests.
import test_tabs { css, open_tab, wait }
import ./helpers/texts { chosen }
import ./page/commands

with test_tabs

test "the keys choose a herd, pause, and open the help" {
  tab = open_tab("/")
  tab.press("4")
  tab.press("p")
  expect chosen(tab) == "Guernseys"
  expect tab.attribute("Pause", "aria-pressed") == "true"

  tab.press("?")
  expect tab.has_text(css(".help"), "Lose 4 trees and you're sent home.")
  expect tab.has_text(
    css(".help"),
    "To rename a goat, press the pencil beside her in the herd book.",
  )
  expect tab.has_text(css(".help"), "A washed tree is safe: goats leave its last 6 mouthfuls")
  expect tab.has_text(css(".help"), "To move sideways, drag with two fingers")
  expect tab.has_text(css(".help"), "Reach £2,000 to earn a farm of your own.")
  expect tab.has_text(css(".help"), "A fresh goat is £20")
  expect tab.has_text(css(".help"), "A reload during a job restarts that hill")
  tab.click("Close")
  expect tab.count(css(".help")) == 0
}

test "a shortcut does no more when its key repeats" {
  key = commands.all[each(0..commands.all.size)].keys
  tab = open_tab("/")
  tab.key_down(key)
  after_one_press = tab.screen()
  tab.key_repeat(key)
  expect tab.screen() == after_one_press
}

// A card's bars are inside its button, so the herd book tells the keyboard what their tips say.
test "the keyboard can bring up every tip, apart from those on the cards' bars" {
  tab = open_tab("/")
  var tips = Set<Text>()
  for _ in 0..25 {
    tab.press("tab")
    wait(1s)
    for tip in tab.texts(css("[role=tooltip]")) { tips.add(tip) }
  }

  expect tips.has("Spare them all for a star")
  expect tips.size == tab.count(css("[data-tip]:not(.opinion, :disabled)"))
}
