// These tests read the herd book. Those that rename goats in it are in renaming.tests.
import test_tabs { BrowserTab, becomes_true, css, open_tab, wait }
import ./helpers/devices { Device }
import ./helpers/opening { open_game, twin_at_opening }
import ./helpers/places { beside_toggenburgs }
import ./helpers/steps { give_up }
import ./helpers/texts { book_rows, opinion }
import ./life/world { World, run_for }
import ./rules/food { Food }

with test_tabs

test "the herd book has each goat's own likings and mouthfuls, and the world waits while it's open" {
  set_time_limit(12m)
  tab = open_game()
  tab.click("Fast forward")
  wait(12s)
  tab.click("Herd book")
  wait(5s)

  var twin = twin_at_opening()
  run_for(edit twin, 48)
  expect tab.attribute(css(".book table"), "aria-rowcount") == "25"  // That's with the heading.
  tab.click("Herd")
  mabel = twin.pasture.goats[0]
  (clover, bramble, ragwort) = (mabel.taste(:clover), mabel.taste(:bramble), mabel.taste(:ragwort))
  cells = tab.texts(css(".book tbody tr > *"))
  row = cells.find("Mabel") else panic("Mabel isn't in the book.")
  expect cells[row..row + 10].join("|")
    == "Mabel|Toggenburgs||{clover.liking()}|{bramble.liking()}|||{ragwort.liking()}||{mabel.mouthfuls()}"
}

test "the herd book puts every goat's liking for each food under that food's heading" {
  tab = open_tab("/")
  tab.click("Herd book")
  expect tab.texts(css(".book thead th")).join("|")
    == "Goat|Herd|Mother|Clover|Brambles|Thistles|Bracken|Ragwort|Apple leaves|Mouthfuls"

  world = World(1)
  rows = book_rows(tab).map(cells => cells.join("|"))
  expect rows.size == 23
  for body in world.bodies {
    likings = Food.all.map(food => {
      if world.pasture.goats[body.id].taste(food) is :tried(liking) { "{liking}" } else { "" }
    })

    expect rows.has("{body.who.name}|{body.who.breed.label}||{likings.join("|")}|0")
  }
}

test "the herd book says which goats are curious about a food, as the tip on their card does" {
  set_time_limit(12m)
  tab = open_game()
  Device.mouse.press(tab, beside_toggenburgs)
  expect becomes_true(30s, () => opinion(tab, :saanen, :bramble) == "Brambles: 8 curious")
  tab.press("b")
  rows = book_rows(tab).map(cells => cells[1] + " " + cells[4])
  expect rows.count(row => row == "Saanens curious") == 8
  expect rows.count(row => row == "Bagots ") == 5
}

// In a new game the only dislikes are the Toggenburgs', for ragwort.
fn expect_colors(tab: BrowserTab, table: Str) {
  expect tab.texts(css("{table} .badge.danger")) == ["-83", "-73", "-79", "-93"]
  expect tab.count(css("{table} .badge.success")) == tab.count(css("{table} .badge")) - 4
}

test "a liking is green if it's above 0 and otherwise red, in the book and at the market" {
  tab = open_tab("/")
  tab.press("b")
  expect_colors(tab, ".book")
  tab.click("Close")
  give_up(tab)
  tab.click("Next hill")
  expect_colors(tab, ".pen")
}
