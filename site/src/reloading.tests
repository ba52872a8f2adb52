// These tests reload the page, and damage or fill its storage.
import test_tabs { BrowserTab, css, open_tab, wait }
import ./helpers/devices { Device }
import ./helpers/opening { open_game, open_saved, reload_when_painted }
import ./helpers/places { trees }
import ./helpers/steps { choose_from_menu, give_up }
import ./helpers/texts { herd_book, is_stopped, ledger_lines, notices, purse, till }
import ./life/career { career_after, on_second_hill, world_of }
import ./life/market { flock_with }
import ./life/world { World, with_books }
import ./page/saving
import ./rules/ledger { cleared_job }

with test_tabs

fn is_new_game(tab: BrowserTab) -> Bool {
  names = herd_book(tab).map(line => Text(line.cut('|').0))
  tab.texts(css(".day, .purse b, .wash")) == ["Hill 1, day 1", "£0", "Wash × 3"]
    and ledger_lines(tab) == []
    and names.sorted() == World(1).bodies.map(body => body.who.name).sorted()
}

test "after a job, a reload opens the market with the bill paid and the goats as last saved" {
  set_time_limit(12m)
  goes_to_market = each(false, true)
  tab = open_game()
  give_up(tab)
  tab.click("Stay and watch")
  tab.click("Bitter wash")
  Device.mouse.click(tab, trees()[0])
  tab.click("Fast forward")
  wait(15s)
  if goes_to_market { tab.click("Next hill") }

  for _ in 0..2 {
    reload_when_painted(tab)
    expect tab.is_visible("The market") and notices(tab) == []
    expect purse(tab) == "−£50" and ledger_lines(tab) == ["Hill 1|☆☆☆|−£50"]
    expect (tab.count(css(".goat")), till(tab)[2])
      == (if goes_to_market { (24, "3") } else { (23, "4") })
  }
}

test "a saved game that can't be used brings a notice and a new game" {
  set_time_limit(12m)
  text = saving.encode(career_after([cleared_job(530)], flock_with(2)))
  tab = open_tab("/")
  expect notices(tab) == []
  tab.store(
    :local,
    saving.key,
    each(
      Text(text[..text.size - 1]),
      text.replace(`"pots":2`, `"pots":7`),
      text.replace(`"Hazel"`, `"Mabel"`),
    ),
    is_heard: false,
  )

  tab.reload()
  wait(1m)
  expect notices(tab) == ["The saved game couldn't be read, so a new one has begun."]
  expect is_new_game(tab)

  give_up(tab)
  tab.reload()
  expect purse(tab) == "−£50" and notices(tab) == []
}

test "if saving fails the page says so and plays on, and a later save has it all" {
  set_time_limit(12m)
  tab = open_saved(career_after([cleared_job(530)], flock_with(2)))
  tab.set_storage_full(true)
  tab.click("One more pot")
  tab.click("Set off")
  expect notices(tab)
    == ["The game couldn't be saved. You can play on, but a reload would lose this."]
  expect tab.texts(css(".day, .purse b, .wash")) == ["Hill 2, day 1", "£490", "Wash × 4"]

  give_up(tab)
  expect notices(tab).size == 1
  tab.set_storage_full(false)
  tab.click("Next hill")
  expect notices(tab) == []
  tab.reload()
  expect purse(tab) == "£440"
  expect ledger_lines(tab) == ["Hill 1|★★☆|£530", "1 pot||−£40", "Hill 2|☆☆☆|−£50"]
}

test "starting over, on a hill or at the market, erases it all unless it's canceled" {
  set_time_limit(12m)
  (is_at_market, is_storage_full) = each((false, false), (true, false), (false, true))
  tab = open_saved(on_second_hill())
  tab.press("4")
  tab.press("e")
  if is_at_market {
    give_up(tab)
    tab.click("Next hill")
    tab.click("One more fresh Bagot")
  }

  tab.set_storage_full(is_storage_full)
  before = (tab.screen(), tab.stored(:local, saving.key))
  for answer in ["Cancel", "Erase it all"] {
    expect (tab.screen(), tab.stored(:local, saving.key)) == before
    if is_at_market { tab.click("Start over") } else { choose_from_menu(tab, "Start over") }
    tab.click(answer)
  }

  first_visit = open_tab("/", browser: "another")
  expect tab.screen() == first_visit.screen() and is_new_game(tab)
  expect tab.texts(css("[aria-pressed=true] strong")) == ["Saanens"]
  expect tab.count(css("[aria-pressed=true]")) == 1
  tab.reload()
  expect is_new_game(tab) and notices(tab) == []
}

test "a tab stops when another's job ends, and loading brings up the market" {
  set_time_limit(12m)
  tab = open_game(saved: on_second_hill())
  tab.click("Fast forward")
  expect purse(tab) == "£410"

  var other = on_second_hill()
  other.end_job(with_books(world_of(other), cleared_job(500)))
  tab.store(:local, saving.key, saving.encode(other))
  before = tab.screen()
  for key in ["escape", "escape", "escape", "b"] { tab.press(key) }
  wait(25s)
  expect is_stopped(tab) and tab.screen() == before

  tab.click("Load that game")
  expect tab.is_visible("The market") and purse(tab) == "£910"
  expect ledger_lines(tab) == ["Hill 1|★★☆|£490", "2 pots||−£80", "Hill 2|★★☆|£500"]
}

test "each save stops the other tab, and loading stops nobody" {
  set_time_limit(12m)
  first = open_saved(on_second_hill())
  second = open_tab("/")
  choose_from_menu(second, "Give up this job")
  give_up(first)
  expect is_stopped(second) and not is_stopped(first)

  // No goat has changed since the job ended, but entering the market is still a save.
  second.click("Load that game")
  second.click("One more fresh Bagot")
  expect purse(second) == "£360" and not is_stopped(first)
  first.click("Next hill")
  expect is_stopped(second)

  second.click("Load that game")
  expect till(second) == ["£0", "£360", "6"]
  second.click("Set off")
  expect is_stopped(first)
  first.click("Load that game")
  expect first.texts(css(".day, .purse b")) == ["Hill 3, day 1", "£360"]
}

test "starting over stops another tab, even if nothing had been saved" {
  set_time_limit(12m)
  (first, second) = (open_tab("/"), open_tab("/"))
  for _ in 0..2 {
    choose_from_menu(first, "Start over")
    first.click("Erase it all")
    expect is_stopped(second) and not is_stopped(first)
    second.click("Load that game")
  }

  expect is_new_game(second) and notices(second) == []
}

test "a tab that didn't hear of another's save stops, and doesn't write over it" {
  tab = open_tab("/")
  theirs = saving.encode(on_second_hill())
  tab.store(:local, saving.key, theirs, is_heard: false)
  if each(false, true) {
    give_up(tab)
  } else {
    choose_from_menu(tab, "Start over")
    tab.click("Erase it all")
  }

  expect is_stopped(tab) and notices(tab) == [] and tab.stored(:local, saving.key) == theirs
}
