// These tests are about the page as a whole. The files beside this one each take a part of it.
import test_tabs { BrowserTab, css, open_tab, wait }
import ./helpers/opening { open_game }
import ./helpers/steps { strip_four_trees }

with test_tabs

// Twelve seconds of fast forward are enough for a kid to be born, which shows on its herd's card.
fn does_time_pass(tab: BrowserTab) -> Bool {
  before = tab.texts(css(".day, .herd small"))
  wait(12s)
  tab.texts(css(".day, .herd small")) != before
}

test "the world waits behind every dialog, and goes on once it's closed" {
  set_time_limit(12m)
  tab = open_game()
  dialog = each("Herd book", "How to play", "The bill")
  if dialog == "The bill" {
    strip_four_trees(tab)
  } else {
    tab.click("Fast forward")
    tab.click(dialog)
  }

  expect tab.attribute(css("dialog"), "aria-label") == dialog and not does_time_pass(tab)
  tab.press("escape")
  expect tab.count(css("dialog")) == 0 and does_time_pass(tab)
}

test "the page doesn't panic or hang when it's used at random" {
  set_time_limit(12m)
  open_game().run_random_steps(80)
}

test "a browser without a GPU is told so" {
  expect open_tab("/").is_visible("This page needs WebGPU.")
}
