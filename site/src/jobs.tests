// These tests play whole jobs on the page, and read the bill at the end.
import shading { vec2 }
import test_tabs { BrowserTab, css, wait }
import ./art/picking { goat_at }
import ./art/slope
import ./helpers/looking { colors_near, is_red }
import ./helpers/opening { open_game, play_for, reload_when_painted, twin_at_opening }
import ./helpers/places { beside_toggenburgs, trees }
import ./helpers/steps { send_both, strip_four_trees }
import ./helpers/texts { figures, ledger_lines, purse }
import ./life/breed { Breed }
import ./life/ground { root_of }
import ./life/world { World, run_for }
import ./rules/food { Food }

with test_tabs

fn spoken_stars(tab: BrowserTab) -> List<Text> {
  [1, 2, 3].map(k => tab.name_of(css(".stars > :nth-child({k})")))
}

test "the Guernseys strip four trees, the landowner sends the bill, and the next hill is fresh" {
  set_time_limit(12m)
  tab = open_game()
  strip_four_trees(tab)
  day = tab.texts(css(".day"))
  wait(25s)
  expect tab.texts(css(".day")) == day

  // The bill comes without warning, so it may get a key or a press that was meant for the hill.
  tab.press("enter")
  tab.point_at(css(".bill"), -100, 50)
  tab.pointer_down()
  tab.pointer_up()
  expect tab.is_visible("The landowner has seen the orchard")
  expect tab.texts(css(".bill dt"))[2] == "4 trees lost"
    and tab.texts(css(".bill dd"))[2] == "−£320"
  expect tab.attribute(css(".stars"), "aria-label") == "0 of 3 stars"
  expect tab.count(css(".stars .earned")) == 0
  expect spoken_stars(tab).all(star => star.ends_with(": not earned"))

  tab.click("Stay and watch")
  play_for(tab, 0s)
  expect not colors_near(tab, trees()[0], 2.4).any(is_red)

  tab.click("Next hill")
  tab.click("Set off")
  expect tab.texts(css(".day")) == ["Hill 2, day 1"]
  expect figures(tab) == ["0% gone", "0% gone", "10 of 10", "£0"]

  // These are the same goats, who bring their mouthfuls with them.
  tab.click("Herd book")
  mouthfuls = tab.texts(css(".book tbody tr > :last-child")).filter_map(text => text.to_int())
  expect mouthfuls.sum() > 4 * 60
}

// Leads each working herd on if it has run out of its weed, in both the page and its twin, and then
// lets eight seconds pass in fast forward.
fn take_a_turn(tab: BrowserTab, edit twin: World, weed_for_bagots: Food = :bramble) {
  for breed in [Breed.toggenburg, :saanen, :bagot] {
    camp = twin.destination_of(breed).camp
    food = if breed == :bagot { weed_for_bagots } else { Food.bramble }
    weed = twin.plots_with(food).map(root_of).min_by(root => (root - camp).length()) else continue

    // A press on a goat would choose its herd.
    is_near_a_goat = goat_at(twin, slope.to_picture(weed)) is not none
    if (weed - camp).length() < 3 or is_near_a_goat { continue }
    tab.click(breed.label)
    send_both(tab, edit twin, breed, weed)
  }

  wait(2s)
  run_for(edit twin, 8)
  expect figures(tab)[..2]
    == ["{twin.job.brambles_cleared()}% gone", "{twin.job.thistles_cleared()}% gone"]
}

test "a whole job can be won with the bucket, and the last brambles are pointed out" {
  set_time_limit(20m)
  tab = open_game()
  var twin = twin_at_opening()
  tab.click("Fast forward")
  for breed in [Breed.saanen, :bagot] {
    tab.click(breed.label)
    send_both(tab, edit twin, breed, beside_toggenburgs)
  }

  while twin.plots_with(:bramble).size > 14 and twin.job.outcome() is none {
    take_a_turn(tab, edit twin)
  }

  tab.click("Pause")
  play_for(tab, 0s)
  expect twin.plots_with(:bramble).any(plot => {
    colors_near(tab, root_of(plot), 1.6).any(c => 100 < c.r < 135 and c.g < 45 and c.b > 70)
  })

  tab.click("Fast forward")
  while twin.job.outcome() is none { take_a_turn(tab, edit twin) }
  expect tab.is_visible("The brambles are gone")
  expect tab.texts(css(".bill dd"))[0] == "£600"
  expect tab.texts(css(".bill dd"))[4] == "£{twin.job.bill().total()}"
  expect tab.attribute(css(".stars"), "aria-label") == "{twin.job.stars()} of 3 stars"
  expect tab.count(css(".stars .earned")) == twin.job.stars()
  expect tab.texts(css(".stars .earned")) == ["Brambles cleared", "No tree lost"]

  (thistles, hire) = (twin.job.thistles_cleared(), twin.job.herd_seconds / 8)
  expect thistles > 0 and tab.texts(css(".bill dt"))[1] == "Thistles, {thistles}% gone"
  expect tab.texts(css(".bill dd"))[1] == "£{thistles * 2}"
  expect tab.texts(css(".bill dd"))[3] == "−£{hire}"
}

test "the bill lights the stars for brambles and thistles, and not the one for a lost tree" {
  set_time_limit(20m)
  tab = open_game()
  var twin = twin_at_opening()
  tab.click("Fast forward")
  for (breed, to) in [
    (Breed.saanen, beside_toggenburgs),
    (Breed.bagot, beside_toggenburgs),
    (Breed.guernsey, trees()[1]),
  ] {
    tab.click(breed.label)
    send_both(tab, edit twin, breed, to)
  }

  while twin.job.trees_lost() == 0 {
    wait(500ms)
    run_for(edit twin, 2)
  }

  send_both(tab, edit twin, :guernsey, vec2(50, 24))
  while twin.job.outcome() is none {
    weed = if twin.job.thistles_cleared() < 80 { Food.thistle } else { Food.bramble }
    take_a_turn(tab, edit twin, weed_for_bagots: weed)
  }

  expect (twin.job.trees_lost(), twin.job.thistles_cleared()) == (1, 80)
  expect tab.is_visible("The brambles are gone")
  expect tab.attribute(css(".stars"), "aria-label") == "2 of 3 stars"
  expect tab.texts(css(".stars > *"))
    == ["Brambles cleared", "75% of thistles gone", "No tree lost"]
  expect tab.texts(css(".stars .earned")) == ["Brambles cleared", "75% of thistles gone"]
  expect spoken_stars(tab)
    == ["Brambles cleared: earned", "75% of thistles gone: earned", "No tree lost: not earned"]

  // It's paid once, however long I watch and however often I reload.
  pay = "£{600 + 160 - 80 - twin.job.herd_seconds / 8}"
  expect tab.texts(css(".bill dd"))[4] == pay and purse(tab) == pay
  tab.click("Stay and watch")
  wait(15s)
  for _ in 0..2 { reload_when_painted(tab) }
  expect tab.is_visible("The market") and purse(tab) == pay
  expect ledger_lines(tab) == ["Hill 1|★★☆|{pay}"]
}
