// These tests use the market's page.
import test_tabs { BrowserTab, css, open_tab }
import ./earning { give_up, ledger_lines, purse }
import ./life/world { World }
import ./rules/food { Food }

with test_tabs

// The cost, what would be left, and the pots on arrival.
pub fn till(tab: BrowserTab) -> List<Text> { tab.texts(css(".till dd")) }

fn reasons(tab: BrowserTab) -> Text { tab.texts(css("#refusals")).join("") }

fn market_in_debt() -> BrowserTab {
  tab = open_tab("/")
  give_up(tab)
  tab.click("Next hill")
  tab
}

test "the market shows every goat's likings, and marks those that like apple leaves" {
  tab = market_in_debt()
  expect tab.texts(css(".saanen thead th")).join("|")
    == "Goat|Clover|Brambles|Thistles|Bracken|Ragwort|Apple leaves"

  rows = tab.texts(css(".pen tbody tr > *")).chunks(7).map(cells => cells.join("|"))
  expect rows == World(1).flock().members.map(member => {
    likings = Food.all.map(food => {
      if member.goat.taste(food) is :tried(liking) { "{liking}" } else { "" }
    })

    "{member.name}|{likings.join("|")}"
  })

  expect tab.texts(css(".goat:has(.raider) .name"))
    == ["Honey", "Pippin", "Saffron", "Biscuit", "Marigold", "Toffee"]
}

test "in debt I can set off, but not with a bought pot or a fresh goat" {
  set_time_limit(12m)
  tab = market_in_debt()
  expect purse(tab) == "−£50" and till(tab) == ["£0", "−£50", "4"] and reasons(tab) == ""

  tab.click("One more pot")
  expect reasons(tab) == "Your purse has −£50, and can't cover £40."
  tab.press_in("Set off", "enter")
  tab.click("One pot fewer")

  tab.click("Take Honey")
  expect reasons(tab) == "You need 6 Guernseys, not 5."
  tab.press_in("Set off", "enter")
  tab.click("One more fresh Guernsey")
  expect reasons(tab) == "Your purse has −£50, and can't cover £20."
  tab.press_in("Set off", "enter")
  expect purse(tab) == "−£50" and till(tab) == ["£20", "−£70", "4"]

  tab.click("One fresh Guernsey fewer")
  tab.click("Take Honey")
  tab.click("Set off")
  expect tab.texts(css(".day, .wash")) == ["Hill 2, day 1", "Wash × 4"]
  expect ledger_lines(tab) == ["Hill 1|☆☆☆|−£50"]
}

test "the hill's keys do nothing at the market" {
  tab = market_in_debt()
  for key in ["4", "e", "b"] { tab.press(key) }
  expect tab.count(css("dialog")) == 0
  tab.click("Set off")
  expect tab.texts(css(".herd[aria-pressed=true] strong")) == ["Saanens"]
  expect tab.attribute("See as the herd does", "aria-pressed") == "false"
}
