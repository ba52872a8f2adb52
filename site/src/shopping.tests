// These tests use the market's page.
import test_tabs { BrowserTab, css, open_tab, wait }
import ./helpers/devices { Device }
import ./helpers/looking { is_within }
import ./helpers/opening { open_game, open_saved, reload_when_painted, three_windows }
import ./helpers/steps { give_up, tab_to }
import ./helpers/texts { chosen, herd_book, ledger_lines, opinion, purse, till, wash_button }
import ./life/breed { Breed, singular_of }
import ./life/career { career_after }
import ./life/family
import ./life/flock { Pots }
import ./life/ground { root_of }
import ./life/market { flock_with, flock_with_herd_of, largest_flock, names_of }
import ./life/world { World }
import ./rules/food { Food }
import ./rules/ledger { cleared_job }

with test_tabs

fn reasons(tab: BrowserTab) -> Text { tab.texts(css("#refusals")).join("") }

fn market_in_debt() -> BrowserTab {
  tab = open_tab("/")
  give_up(tab)
  tab.click("Next hill")
  tab
}

test "the market shows every goat's likings, and marks those that like apple leaves" {
  tab = market_in_debt()
  expect tab.texts(css(".saanen thead th")).join("|")
    == "Goat|Clover|Brambles|Thistles|Bracken|Ragwort|Apple leaves"

  rows = tab.texts(css(".pen tbody tr > *")).chunks(7).map(cells => cells.join("|"))
  expect rows == World(1).flock().members.map(member => {
    likings = Food.all.map(food => {
      if member.goat.taste(food) is :tried(liking) { "{liking}" } else { "" }
    })

    "{member.who.name}|{likings.join("|")}"
  })

  expect tab.texts(css(".goat:has(.raider) .name"))
    == ["Honey", "Pippin", "Saffron", "Biscuit", "Marigold", "Toffee"]
}

test "in debt I can set off, but not with a bought pot or a fresh goat" {
  set_time_limit(12m)
  tab = market_in_debt()
  expect purse(tab) == "−£50" and till(tab) == ["£0", "−£50", "4"] and reasons(tab) == ""

  tab.click("One more pot")
  expect reasons(tab) == "Your purse has −£50, and can't cover £40."
  tab.press_in("Set off", "enter")
  tab.click("One pot fewer")

  tab.click("Take Honey")
  expect reasons(tab) == "You need 6 Guernseys, not 5."
  tab.press_in("Set off", "enter")
  tab.click("One more fresh Guernsey")
  expect reasons(tab) == "Your purse has −£50, and can't cover £20."
  tab.press_in("Set off", "enter")
  expect purse(tab) == "−£50" and till(tab) == ["£20", "−£70", "4"]

  tab.click("One fresh Guernsey fewer")
  tab.click("Take Honey")
  tab.click("Set off")
  expect tab.texts(css(".day, .wash")) == ["Hill 2, day 1", "Wash × 4"]
  expect ledger_lines(tab) == ["Hill 1|☆☆☆|−£50"]
}

test "the hill's keys do nothing at the market" {
  tab = market_in_debt()
  for key in ["4", "e", "b"] { tab.press(key) }
  expect tab.count(css("dialog")) == 0
  tab.click("Set off")
  expect chosen(tab) == "Saanens"
  expect tab.attribute("See as the herd does", "aria-pressed") == "false"
}

// There are ten Saanens, of whom Daisy is the eldest and Sprout the youngest.
fn market_with(pay: Int, pots: Pots) -> BrowserTab {
  open_saved(career_after([cleared_job(pay)], flock_with(pots)))
}

fn retiring(tab: BrowserTab) -> List<Text> {
  tab.texts(css(".goat:has(input:not(:checked)) .name"))
}

fn go_shopping(tab: BrowserTab) {
  for name in ["Daisy", "Sprout", "Honey", "Pippin"] { tab.click("Take {name}") }
  for _ in 0..2 {
    tab.click("One more fresh Guernsey")
    tab.click("One more pot")
  }
}

test "in debt I can still change which goats go" {
  tab = market_with(-230, 3)
  for name in ["Daisy", "Sprout"] { tab.click("Take {name}") }
  expect purse(tab) == "−£230" and till(tab) == ["£0", "−£230", "4"]
  tab.click("Set off")
  expect tab.texts(css(".day, .purse b")) == ["Hill 2, day 1", "−£230"]
}

test "I arrive with just what the market showed, and a reload brings the same again" {
  set_time_limit(12m)
  tab = open_game(saved: career_after([cleared_job(530)], flock_with(2)))
  go_shopping(tab)
  reload_when_painted(tab)
  expect purse(tab) == "£530" and till(tab) == ["£0", "£530", "3"]
  expect retiring(tab) == ["Daisy", "Pearl"]

  go_shopping(tab)
  wait(1m)  // No time passes here.
  expect purse(tab) == "£530" and till(tab) == ["£120", "£410", "5"]
  expect retiring(tab) == ["Pearl", "Sprout", "Honey", "Pippin"]
  fresh = tab.texts(css("tr:has(.fresh) > *"))
    .chunks(7)
    .map(cells => { "{cells[0]}|Guernseys||{cells[1..].join("|")}|0" })

  tab.click("Set off")
  arrived = herd_book(tab)
  daisy = flock_with(2).members[4].goat
  expect arrived.size == 23 and fresh.size == 2 and fresh.all(line => arrived.has(line))
  expect arrived.has("Daisy|Saanens||{daisy.taste(:clover).liking()}||||||{daisy.mouthfuls()}")
  expect not arrived.any(line => line.starts_with("Sprout|"))
  expect tab.texts(css(".day, .purse b, .wash")) == ["Hill 2, day 1", "£410", "Wash × 5"]

  tab.click("Fast forward")
  wait(15s)
  tab.click("Bitter wash")
  Device.mouse.click(tab, root_of(World(2).plots_with(:apple)[0]))
  expect wash_button(tab) == "Wash × 4" and herd_book(tab) != arrived

  reload_when_painted(tab)
  expect herd_book(tab) == arrived
  expect tab.texts(css(".day, .purse b, .wash")) == ["Hill 2, day 1", "£410", "Wash × 5"]
  expect ledger_lines(tab) == ["Hill 1|★★☆|£530", "2 fresh goats, 2 pots||−£120"]
}

test "I can spend my last pound, and the market says why I can't spend more" {
  tab = market_with(100, 0)
  tab.click("One more pot")
  for name in ["Honey", "Pippin", "Saffron", "Biscuit"] {
    expect reasons(tab) == ""
    tab.click("Take {name}")
    tab.click("One more fresh Guernsey")
  }

  expect reasons(tab) == "Your purse has £100, and can't cover £120." and tab.is_disabled("Set off")
  tab.click("Take Biscuit")
  tab.click("One fresh Guernsey fewer")
  for (name, count) in [("Ivy", 7), ("Daisy", 9)] {
    tab.click("Take {name}")
    expect reasons(tab) == "You need 8 Saanens, not {count}." and tab.is_disabled("Set off")
    expect tab.texts(css(".saanen .strength")) == ["{count} of 8 going"]
    tab.click("Take {name}")
  }

  tab.click("Set off")
  expect tab.texts(css(".purse b, .wash")) == ["£0", "Wash × 2"]
}

test "with four pots left I can buy one, and with five or six none" {
  (left, cost) = each((4, "£40"), (5, "£0"), (6, "£0"))
  tab = market_with(530, left)
  for _ in 0..3 { tab.press_in("One more pot", "enter") }
  expect till(tab)[0] == cost and tab.is_disabled("One more pot")
  tab.click("Set off")
  expect wash_button(tab) == "Wash × 6"
}

test "all 36 goats are shown, and all 23 places can be filled with fresh ones" {
  set_time_limit(12m)
  flock = largest_flock()
  tab = open_saved(career_after([cleared_job(460)], flock))
  expect tab.count(css(".goat")) == 36
  for member in flock.members[13..] {
    tab.click("Take {member.who.name}")
    tab.click("One more fresh {singular_of(member.who.breed)}")
  }

  expect till(tab) == ["£460", "£0", "1"] and reasons(tab) == ""
  expect Set.of(tab.texts(css(".goat .name"))).size == 36 + 23
  for breed in Breed.all {
    expect tab.count(css(".pen.{breed.name} .paddock svg")) == breed.head_count
  }
}

test "a herd of 18 or 21 Saanens is listed with all eight fresh ones, and I can read the last" {
  set_time_limit(12m)
  (own, rows) = each((18, 26), (21, 29))
  tab = open_saved(career_after([cleared_job(530)], flock_with_herd_of(own, :saanen)))
  for _ in 0..8 { tab.click("One more fresh Saanen") }
  expect tab.count(css(".saanen tbody tr")) == rows and tab.count(css(".saanen .fresh")) == 8
  expect till(tab)[0] == "£160"

  last = ".saanen tbody tr:last-child"
  for (width, height) in three_windows {
    tab.resize(width, height)
    stalls = tab.bounding_box(css(".stalls"))
    tab.scroll_by(css(".stalls"), 0, tab.bounding_box(css(last)).y - stalls.y - 100)
    expect is_within(tab.bounding_box(css(last)), stalls)
    expect tab.count(css("{last} .fresh")) == 1 and tab.texts(css("{last} .badge")).size == 1
  }
}

test "however large a herd is, its pen lists all its own goats and each one that I'm charged for" {
  set_time_limit(12m)
  breed = each(Breed.all)
  flock = flock_with_herd_of(breed.head_count + 13, breed)
  expect flock.members.size == family.most_goats
  own = names_of(flock.members, breed)
  tab = open_saved(career_after([cleared_job(530)], flock))
  for added in 1..=breed.head_count {
    tab.click("One more fresh {singular_of(breed)}")
    expect till(tab)[0] == "£{20 * tab.count(css(".goat .fresh"))}"
    listed = tab.texts(css(".pen.{breed.name} .name"))
    expect listed.size == own.size + added and listed[..own.size] == own
  }
}

test "the keyboard alone can give up, shop, set off and start over" {
  set_time_limit(12m)
  tab = market_with(530, 2)
  expect tab.is_focused(css(".market h1"))
  for target in ["One more fresh Bagot", "Take Magpie", "One more pot", "Set off"] {
    tab_to(tab, target)
    tab.press("space")
  }

  expect tab.texts(css(".day, .purse b, .wash")) == ["Hill 2, day 1", "£470", "Wash × 4"]
  for (accept, purse_after) in [("Give up", "£420"), ("Erase it all", "£0")] {
    tab_to(tab, "Menu")
    for key in ["enter", "down", "enter"] { tab.press(key) }
    tab_to(tab, accept)
    tab.press("enter")
    expect purse(tab) == purse_after
    tab.press("escape")
  }
}

test "the market doesn't panic or hang when it's used at random" {
  set_time_limit(12m)
  market_with(530, 2).run_random_steps(120)
}

test "goats that have only seen a food eaten have a question mark for it at the market" {
  set_time_limit(12m)
  tab = open_game(width: 1280, height: 800)
  Device.mouse.press_at(tab, 620, 500)
  wait(30s)
  expect opinion(tab, :saanen, :bramble) == "Brambles: 8 curious"
  Device.mouse.lift(tab)
  give_up(tab)
  tab.click("Next hill")
  expect tab.texts(css(".saanen tbody tr > :nth-child(3)")) == List.filled(8, "?")
  for row in 1..=8 {
    expect tab.name_of(css(".saanen tbody tr:nth-child({row}) > :nth-child(3) .badge")) == "curious"
  }
}

test "the till says how much wash I have, and when I can carry no more" {
  set_time_limit(12m)
  tab = market_in_debt()
  for pots in 3..=5 {
    expect tab.texts(css(".till small")) == ["You have {pots}, get 1 free, and can carry 6."]
    tab.click("Set off")
    give_up(tab)
    tab.click("Next hill")
  }

  expect tab.texts(css(".till small")) == ["You have 6, and can carry no more."]
}
