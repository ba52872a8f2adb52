// These tests check which herd a press on the hill chooses, and which it leads.
import test_tabs { BrowserTab, css, wait }
import ./looking { open_game }
import ./pressing { Device, chosen, guernseys }

with test_tabs

pub const at_opening: List<Text> = ["4 on hire", "8 waiting", "5 waiting", "6 waiting"]

pub fn cards(tab: BrowserTab) -> List<Text> { tab.texts(css(".herd small")) }

test "a click on Mabel's eye chooses her herd, as one on her flank does, and one on the grass leads" {
  set_time_limit(12m)
  (x, y, herd, card) = each(
    (533.0, 512.0, "Toggenburgs", "6 waiting"),
    (518.0, 522.0, "Toggenburgs", "6 waiting"),
    (500.0, 450.0, "Guernseys", "6 on hire"),
  )

  tab = open_game(width: 1280, height: 800)
  tab.press("4")
  Device.mouse.click_at(tab, x, y)
  wait(10s)
  expect (chosen(tab), guernseys(tab)) == (herd, card)
}
