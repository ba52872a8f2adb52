// These tests follow the money, from a job's bill to the purse and the ledger.
import test_tabs { BrowserTab, css, open_tab, wait }
import ./helpers/opening { open_game, open_saved, reload_when_painted, twin_at_opening }
import ./helpers/steps { choose_from_menu, give_up }
import ./helpers/texts { ledger_lines, purse }
import ./life/career { career_after }
import ./life/world { World, run_for }
import ./rules/ledger { cleared_job }

with test_tabs

test "no time passes while I think of giving up, and the job goes on if I don't" {
  set_time_limit(12m)
  tab = open_game()
  var twin = twin_at_opening()
  tab.click("Fast forward")
  wait(5s)
  choose_from_menu(tab, "Give up this job")
  wait(20s)
  tab.click("Cancel")
  expect tab.count(css("dialog")) == 0
  wait(5s)
  give_up(tab)

  run_for(edit twin, 40)
  brambles = twin.job.brambles_cleared() * 6
  expect brambles > 0 and tab.is_visible("You've given up the job")
  expect tab.texts(css(".bill dt"))[3..] == ["Hire of goats", "Forfeit", "Earned"]
  expect tab.texts(css(".bill dd"))
    == ["£{brambles}", "£0", "£0", "−£5", "−£50", "−£{55 - brambles}"]
  expect tab.attribute(css(".stars"), "aria-label") == "0 of 3 stars"
}

test "a job can't be given up twice" {
  tab = open_tab("/")
  give_up(tab)
  tab.click("Stay and watch")
  tab.click("Menu")
  expect not tab.is_visible("Give up this job") and tab.is_visible("Next hill")
}

test "the purse starts at £0 with an empty ledger, and each bill goes into both" {
  set_time_limit(12m)
  tab = open_tab("/")
  expect purse(tab) == "£0" and ledger_lines(tab) == []
  give_up(tab)
  expect purse(tab) == "−£50" and tab.texts(css(".new-purse")) == ["−£50"]
  tab.click("Next hill")
  tab.click("Set off")
  give_up(tab)
  tab.click("Stay and watch")
  expect purse(tab) == "−£100"
  expect ledger_lines(tab) == ["Hill 1|☆☆☆|−£50", "Hill 2|☆☆☆|−£50"]

  choose_from_menu(tab, "Ledger")
  expect tab.is_visible("You have −£100. A farm of your own takes £2,000.")
}

// The Toggenburgs work alone for long enough to earn more than the forfeit.
fn earn_a_little(tab: BrowserTab) {
  tab.click("Set off")
  tab.click("Fast forward")
  wait(60s)
  give_up(tab)
}

fn pounds_in(text: Str) -> Int {
  text.replace("£", "").replace(",", "").to_int() else panic("{text} isn't a sum in hand.")
}

test "the bill that takes the purse to £2,000 celebrates, and no later one does" {
  set_time_limit(12m)
  jobs = [cleared_job(500), cleared_job(500), cleared_job(499), cleared_job(500, trees_lost: 0)]
  tab = open_game(width: 780, height: 390, saved: career_after(jobs, World(1).flock()))
  earn_a_little(tab)
  expect tab.texts(css(".farm")) == ["You've earned the farm, in 5 hills and with 9 stars!"]
  expect pounds_in(purse(tab)) == 1999 + pounds_in(tab.texts(css(".bill dd"))[5])
  expect not tab.bounding_boxes(css(".bill .row button")).any(box => box.y + box.height > 370)

  // Shopping takes the purse just under, and the next bill takes it over again.
  reload_when_painted(tab)
  for name in tab.texts(css(".guernsey .goat:has(:checked) .name")) {
    if pounds_in(tab.texts(css(".till dd"))[1]) < 2000 { break }
    tab.click("Take {name}")
    tab.click("One more fresh Guernsey")
  }

  expect pounds_in(tab.texts(css(".till dd"))[1]) < 2000
  earn_a_little(tab)
  expect pounds_in(purse(tab)) >= 2000 and tab.count(css(".farm")) == 0
}

test "the farm is still mine if the purse falls back below its price" {
  jobs = List.filled(4, cleared_job(500)) + [cleared_job(-50)]
  tab = open_saved(career_after(jobs, World(1).flock()))
  tab.press("l")
  expect tab.texts(css(".standing")) == ["You have £1,950. The farm is yours."]
}
