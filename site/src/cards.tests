// These tests read what's written round the hill: the herds' cards, the figures and the advice.
import shading { vec2 }
import test_tabs { BrowserTab, becomes_true, css, open_tab, wait }
import ./helpers/devices { Device }
import ./helpers/opening { open_game, twin_at_opening }
import ./helpers/places { beside_toggenburgs }
import ./helpers/steps { give_up }
import ./helpers/texts { advice, at_opening, card, cards, chosen, figures, opinion }
import ./life/breed { Breed }
import ./life/world { run_for }
import ./rules/food { Food }

with test_tabs

// The percentages of a bar that are filled as keen, curious and put off.
fn bar(tab: BrowserTab, breed: Breed, food: Food) -> List<Int> {
  ["keen", "curious", "wary"].map(part => {
    style = tab.attribute(css(".{breed.name} .opinion.{food.name} .{part}"), "style") else ""
    style.replace("width:", "").replace("%", "").replace(";", "").trim().to_int() else -1
  })
}

test "the cards say what each herd likes, and follow what it learns" {
  set_time_limit(12m)
  tab = open_game()
  expect cards(tab) == at_opening
  expect opinion(tab, :toggenburg, :ragwort) == "Ragwort: 4 put off"
  expect opinion(tab, :guernsey, :apple) == "Apple leaves: 6 keen"
  expect opinion(tab, :bagot, :bramble) == "Brambles: unfamiliar"

  tab.click("Bagots")
  expect chosen(tab) == "Bagots"
  Device.mouse.click(tab, beside_toggenburgs)
  wait(40s)
  expect card(tab, :bagot) == "5 on hire"
  expect opinion(tab, :bagot, :bramble) != "Brambles: unfamiliar"
}

test "a card's bar shows the shares of its goats that are keen, curious and put off" {
  set_time_limit(12m)
  tab = open_game()
  expect bar(tab, :toggenburg, :bramble) == [100, 0, 0]
  expect bar(tab, :toggenburg, :ragwort) == [0, 0, 100]
  expect bar(tab, :saanen, :bramble) == [0, 0, 0]

  // While the bucket is held, the Saanens can watch but not eat.
  Device.mouse.press(tab, beside_toggenburgs)
  expect becomes_true(30s, () => opinion(tab, :saanen, :bramble) == "Brambles: 8 curious")
  expect bar(tab, :saanen, :bramble) == [0, 100, 0]
}

test "the job's figures follow the work, at the pace that's chosen" {
  set_time_limit(12m)
  tab = open_game()
  expect figures(tab) == ["0% gone", "0% gone", "10 of 10", "£0"]

  tab.click("Pause")
  wait(10s)
  expect figures(tab) == ["0% gone", "0% gone", "10 of 10", "£0"]

  tab.click("Fast forward")
  wait(25s)
  var twin = twin_at_opening()
  run_for(edit twin, 100)
  percent = twin.job.brambles_cleared()
  expect percent > 3 and tab.texts(css(".day")) == ["Hill 1, day 2"]
  expect figures(tab) == ["{percent}% gone", "0% gone", "10 of 10", "£{percent * 6 - 12}"]
}

test "the first advice works, and the news says so" {
  set_time_limit(12m)
  tab = open_game()
  expect advice(tab)
    .ends_with("Press the hill beside the Toggenburgs, and they'll learn by watching.")
  Device.mouse.click(tab, beside_toggenburgs)
  expect becomes_true(45s, () => tab.is_visible("The Saanens have taken to brambles."))
}

test "README.md's first job goes as it says" {
  set_time_limit(12m)
  tab = open_game(width: 1280, height: 800)
  tab.press("p")
  expect advice(tab)
    == "Dairy goats, raised on nothing but clover. Press the hill beside the Toggenburgs, and they'll learn by watching."
  Device.mouse.click(tab, twin_at_opening().herd(:toggenburg).camp - vec2(0, 3.5))
  expect chosen(tab) == "Saanens"
  tab.press("p")
  expect becomes_true(10s, () => card(tab, :saanen) == "8 on hire")
  expect becomes_true(35s, () => tab.is_visible("The Saanens have taken to brambles."))
}

test "with no herd on the hill to learn from, the advice is just to lead the Saanens there" {
  set_time_limit(12m)
  tab = open_game(width: 1280, height: 800)
  tab.press("1")
  Device.mouse.click_at(tab, 100, 665)
  tab.press("2")
  wait(10s)
  expect advice(tab)
    == "Dairy goats, raised on nothing but clover. Press the hill to lead them there."
}

fn ribbon_on(tab: BrowserTab, selector: Str) -> Text {
  (tab.attribute(css(selector), "style") else "").replace("--ribbon:", "").replace(";", "").trim()
}

test "a herd's card and its pen have the color of its ribbon" {
  tab = open_tab("/")
  colors: List<Text> = ["rgb(229 72 77)", "rgb(59 141 240)", "rgb(176 92 240)", "rgb(20 184 166)"]
  expect Breed.all.map(breed => ribbon_on(tab, ".herd.{breed.name}")) == colors
  give_up(tab)
  tab.click("Next hill")
  expect Breed.all.map(breed => ribbon_on(tab, ".pen.{breed.name}")) == colors
}
