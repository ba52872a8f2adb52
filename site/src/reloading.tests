// These tests reload the page, and damage or fill its storage.
import test_tabs { BrowserTab, css, open_tab, wait }
import ./earning { give_up, ledger_lines, purse }
import ./life/career { career_after }
import ./life/ground { root_of }
import ./life/market { flock_with }
import ./life/world { World }
import ./looking { open_game, open_saved, tap }
import ./page/saving
import ./rules/ledger { cleared_job }
import ./shopping { till }

with test_tabs

// Opens the herd book, reads every goat's line and closes it.
pub fn herd_book(tab: BrowserTab) -> List<Text> {
  tab.press("b")
  cells = tab.texts(css(".book tbody tr > *"))
  tab.click("Close")
  cells.chunks(10).map(line => line.join("|"))
}

fn is_new_game(tab: BrowserTab) -> Bool {
  names = herd_book(tab).map(line => Text(line.cut('|').0))
  tab.texts(css(".day, .purse b, .wash")) == ["Hill 1, day 1", "£0", "Wash × 3"]
    and ledger_lines(tab) == []
    and names.sorted() == World(1).bodies.map(body => body.name).sorted()
}

fn notices(tab: BrowserTab) -> List<Text> {
  tab.texts(css(".toast[data-kind=error] > :first-child"))
}

test "after a job, a reload opens the market with the bill paid and the goats as last saved" {
  set_time_limit(12m)
  goes_to_market = each(false, true)
  tab = open_game()
  give_up(tab)
  tab.click("Stay and watch")
  tab.click("Bitter wash")
  tap(tab, root_of(World(1).plots_with(:apple)[0]))
  tab.click("Fast forward")
  wait(15s)
  if goes_to_market { tab.click("Next hill") }

  for _ in 0..2 {
    tab.reload()
    expect tab.is_visible("The market") and notices(tab) == []
    expect purse(tab) == "−£50" and ledger_lines(tab) == ["Hill 1|☆☆☆|−£50|−£50"]
    expect (tab.count(css(".goat")), till(tab)[2])
      == (if goes_to_market { (24, "3") } else { (23, "4") })
  }
}

test "a saved game that can't be used brings a notice and a new game" {
  text = saving.encode(career_after([cleared_job(530)], flock_with(2)))
  tab = open_tab("/")
  expect notices(tab) == []
  tab.store(
    :local,
    saving.key,
    each(
      Text(text[..text.size - 1]),
      text.replace(`"pots":2`, `"pots":7`),
      text.replace(`"Hazel"`, `"Mabel"`),
    ),
    is_heard: false,
  )

  tab.reload()
  wait(1m)
  expect notices(tab) == ["The saved game couldn't be read, so a new one has begun."]
  expect is_new_game(tab)

  give_up(tab)
  tab.reload()
  expect purse(tab) == "−£50" and notices(tab) == []
}

test "if saving fails the page says so and plays on, and a later save has it all" {
  tab = open_saved(career_after([cleared_job(530)], flock_with(2)))
  tab.set_storage_full(true)
  tab.click("One more pot")
  tab.click("Set off")
  expect notices(tab)
    == ["The game couldn't be saved. You can play on, but a reload would lose this."]
  expect tab.texts(css(".day, .purse b, .wash")) == ["Hill 2, day 1", "£490", "Wash × 4"]

  give_up(tab)
  expect notices(tab).size == 1
  tab.set_storage_full(false)
  tab.click("Next hill")
  expect notices(tab) == []
  tab.reload()
  expect ledger_lines(tab) == ["Hill 1|★★☆|£530|£530", "1 pot||−£40|£490", "Hill 2|☆☆☆|−£50|£440"]
}
