// These tests open the page in a tab that has a GPU, and look at what it draws.
import shading { vec2 }
import test_tabs { BrowserTab, TestColor, becomes_true, css, open_tab, wait }
import ./art/scene { goat_at }
import ./art/slope
import ./helpers/devices { Device, ground_under_mouse }
import ./helpers/looking {
  color_above, color_at, colors_near, is_blue, is_coat_of, is_red, pixel_of, shows_goat,
}
import ./helpers/opening { open_game, play_for, reload_when_painted, twin_at_opening }
import ./helpers/places { beside_toggenburgs, flank_of, heart_of_patch, trees }
import ./helpers/steps { send_both, strip_four_trees }
import ./helpers/texts {
  advice, at_opening, book_rows, card, cards, chosen, figures, ledger_lines, opinion, purse,
  wash_button,
}
import ./life/body { Body }
import ./life/breed { Breed }
import ./life/ground { root_of }
import ./life/world { World, run_for }
import ./page/commands
import ./rules/food { Food }

with test_tabs

test "each kind of plant is drawn where it grows" {
  set_time_limit(12m)
  tab = open_game()
  expect colors_near(tab, heart_of_patch(:bramble), 0.5).any(c => c.r < 60 and c.g > c.r + 30)
  expect colors_near(tab, heart_of_patch(:thistle), 0.8).any(c => c.b > 180 and c.r > c.g + 40)
  expect colors_near(tab, heart_of_patch(:bracken), 0.6).any(c => c.r > 170 and c.r > c.g + 50)
  expect colors_near(tab, heart_of_patch(:ragwort), 0.7)
    .any(c => c.r > 210 and c.g > 190 and c.b < 90)
  expect colors_near(tab, vec2(13, 27), 0.3).any(c => c.r < 110 and c.g > 120)

  // No grass shows.
  expect not colors_near(tab, heart_of_patch(:thistle), 0).any(c => c.g > c.b + 60)
  for tree in trees() { expect colors_near(tab, tree, 2.4).any(is_red) }
}

test "every goat is drawn where it stands, in its herd's coat" {
  set_time_limit(12m)
  tab = open_game()
  for body in twin_at_opening().bodies { expect shows_goat(tab, body.walker.at, body.breed) }

  for breed in Breed.all { expect not shows_goat(tab, vec2(5, 27), breed) }
}

// The Guernseys' flag and ring are this color.
fn is_teal(color: TestColor) -> Bool { color.g > color.r + 40 and color.b > color.r + 30 }

test "pressing a goat chooses its herd, and dragging brings it along behind the bucket" {
  set_time_limit(12m)
  tab = open_game()
  goal = vec2(31, 17)
  expect colors_near(tab, vec2(14, 24), 1.0).any(is_blue)  // These are the goatherd's dungarees.
  expect not colors_near(tab, goal, 1.0).any(is_blue)

  guernsey = twin_at_opening().bodies.last() else panic("There are no goats.")
  Device.mouse.press(tab, flank_of(guernsey))
  (x, y) = pixel_of(tab, slope.to_picture(goal))
  tab.point_at(css("canvas"), x - 50, y)
  tab.point_at(css("canvas"), x, y)
  play_for(tab, 9s)
  expect colors_near(tab, goal, 1.0).any(is_blue)
  expect colors_near(tab, goal - vec2(0.5, 0), 0.7).any(is_red)
  expect colors_near(tab, goal + vec2(0.4, 0), 2.1).any(is_teal)
  expect colors_near(tab, goal + vec2(4.8, 0), 0).any(is_teal)
  expect [vec2(-2, 0), vec2(2, 0), vec2(0, 2)].any(step => shows_goat(tab, goal + step, :guernsey))
  expect not shows_goat(tab, guernsey.walker.at, :guernsey)
}

fn is_deep_in_thought(body: Body) -> Bool { (body.thought?.age else 0) > 0.5 }

test "a goat that's learning has a bubble over its head, and so does one that's very hungry" {
  set_time_limit(12m)
  tab = open_game()
  var twin = twin_at_opening()

  send_both(tab, edit twin, :saanen, beside_toggenburgs)
  while not twin.bodies.any(is_deep_in_thought) {
    twin.step(0.1)
    wait(100ms)
  }

  play_for(tab, 0s)
  for _ in 0..2 { twin.step(0.1) }
  pupil = twin.bodies.first_where(is_deep_in_thought) else panic("Nobody is thinking.")

  // The bubble is over the goat's head, and has a question mark on its right side.
  bubble = colors_near(tab, pupil.walker.at + vec2(pupil.walker.facing * 0.4 + 0.45, 0), 2.4)
  expect bubble.count(color => min(color.r, color.b) > 210) > 12 and bubble.any(is_blue)

  Device.mouse.press(tab, vec2(8, 24))
  twin.lead(:saanen, ground_under_mouse(tab, vec2(8, 24)))
  play_for(tab, 40s)
  run_for(edit twin, 40)
  for body in twin.bodies.filter(body => body.breed == :saanen) {
    expect colors_near(tab, body.walker.at, 2.1)
      .any(c => c.r > 215 and 160 < c.g < 205 and c.b < 125)
  }
}

test "the sky is blue, the verge is green and the lane is dusty, until night falls" {
  set_time_limit(12m)
  tab = open_game()
  sky = color_at(tab, vec2(30, -7.5))
  expect sky.b > 200 and sky.b > sky.r
  verge = color_above(tab, vec2(13, 28.8))
  expect verge.g > verge.r + 15 and verge.g > verge.b + 50
  lane = color_above(tab, vec2(13, 24))
  expect lane.r > lane.g > lane.b > 120

  // The wall.
  expect colors_near(tab, vec2(52.9, 10), 0.3).any(c => c.r > 120 and (c.r - c.b).abs() < 30)

  // The roof.
  expect colors_near(tab, vec2(39.5, -1.7), 1.7).any(c => c.r > 150 and c.r > c.g + 60)

  play_for(tab, 71s)
  lamplit = color_above(tab, vec2(13, 24))
  expect lamplit.r > 200 and lamplit.r > lamplit.b
  night = color_above(tab, vec2(2, 24))
  expect 60 < night.r < 140 and night.b > night.r
}

// The percentages of a bar that are filled as keen, curious and put off.
fn bar(tab: BrowserTab, breed: Breed, food: Food) -> List<Int> {
  ["keen", "curious", "wary"].map(part => {
    style = tab.attribute(css(".{breed.name} .opinion.{food.name} .{part}"), "style") else ""
    style.replace("width:", "").replace("%", "").replace(";", "").trim().to_int() else -1
  })
}

test "the cards say what each herd likes, and follow what it learns" {
  set_time_limit(12m)
  tab = open_game()
  expect cards(tab) == at_opening
  expect opinion(tab, :toggenburg, :ragwort) == "Ragwort: 4 put off"
  expect opinion(tab, :guernsey, :apple) == "Apple leaves: 6 keen"
  expect opinion(tab, :bagot, :bramble) == "Brambles: unfamiliar"

  tab.click("Bagots")
  expect chosen(tab) == "Bagots"
  Device.mouse.click(tab, beside_toggenburgs)
  wait(40s)
  expect card(tab, :bagot) == "5 on hire"
  expect opinion(tab, :bagot, :bramble) != "Brambles: unfamiliar"
}

test "a card's bar shows the shares of its goats that are keen, curious and put off" {
  set_time_limit(12m)
  tab = open_game()
  expect bar(tab, :toggenburg, :bramble) == [100, 0, 0]
  expect bar(tab, :toggenburg, :ragwort) == [0, 0, 100]
  expect bar(tab, :saanen, :bramble) == [0, 0, 0]

  // While the bucket is held, the Saanens can watch but not eat.
  Device.mouse.press(tab, beside_toggenburgs)
  expect becomes_true(30s, () => opinion(tab, :saanen, :bramble) == "Brambles: 8 curious")
  expect bar(tab, :saanen, :bramble) == [0, 100, 0]
}

test "the job's figures follow the work, at the pace that's chosen" {
  set_time_limit(12m)
  tab = open_game()
  expect figures(tab) == ["0% gone", "0% gone", "10 of 10", "£0"]

  tab.click("Pause")
  wait(10s)
  expect figures(tab) == ["0% gone", "0% gone", "10 of 10", "£0"]

  tab.click("Fast forward")
  wait(25s)
  var twin = twin_at_opening()
  run_for(edit twin, 100)
  percent = twin.job.brambles_cleared()
  expect percent > 3 and tab.texts(css(".day")) == ["Hill 1, day 2"]
  expect figures(tab) == ["{percent}% gone", "0% gone", "10 of 10", "£{percent * 6 - 12}"]
}

fn spoken_stars(tab: BrowserTab) -> List<Text> {
  [1, 2, 3].map(k => tab.name_of(css(".stars > :nth-child({k})")))
}

test "the Guernseys strip four trees, the landowner sends the bill, and the next hill is fresh" {
  set_time_limit(12m)
  tab = open_game()
  strip_four_trees(tab)
  day = tab.texts(css(".day"))
  wait(25s)
  expect tab.texts(css(".day")) == day

  // The bill comes without warning, so it may get a key or a press that was meant for the hill.
  tab.press("enter")
  tab.point_at(css(".bill"), -100, 50)
  tab.pointer_down()
  tab.pointer_up()
  expect tab.is_visible("The landowner has seen the orchard")
  expect tab.texts(css(".bill dt"))[2] == "4 trees lost"
    and tab.texts(css(".bill dd"))[2] == "−£320"
  expect tab.attribute(css(".stars"), "aria-label") == "0 of 3 stars"
  expect tab.count(css(".stars .earned")) == 0
  expect spoken_stars(tab).all(star => star.ends_with(": not earned"))

  tab.click("Stay and watch")
  play_for(tab, 0s)
  expect not colors_near(tab, trees()[0], 2.4).any(is_red)

  tab.click("Next hill")
  tab.click("Set off")
  expect tab.texts(css(".day")) == ["Hill 2, day 1"]
  expect figures(tab) == ["0% gone", "0% gone", "10 of 10", "£0"]

  // These are the same goats, who bring their mouthfuls with them.
  tab.click("Herd book")
  mouthfuls = tab.texts(css(".book tbody tr > :last-child")).filter_map(text => text.to_int())
  expect mouthfuls.sum() > 4 * 60
}

// Twelve seconds of fast forward are enough for a kid to be born, which shows on its herd's card.
fn does_time_pass(tab: BrowserTab) -> Bool {
  before = tab.texts(css(".day, .herd small"))
  wait(12s)
  tab.texts(css(".day, .herd small")) != before
}

test "the world waits behind every dialog, and goes on once it's closed" {
  set_time_limit(12m)
  tab = open_game()
  dialog = each("Herd book", "How to play", "The bill")
  if dialog == "The bill" {
    strip_four_trees(tab)
  } else {
    tab.click("Fast forward")
    tab.click(dialog)
  }

  expect tab.attribute(css("dialog"), "aria-label") == dialog and not does_time_pass(tab)
  tab.press("escape")
  expect tab.count(css("dialog")) == 0 and does_time_pass(tab)
}

test "a washed tree is painted blue, and the Guernseys who eat from it go off apple leaves" {
  set_time_limit(12m)
  tab = open_game()
  tree = trees().last() else panic("There are no trees.")
  expect not colors_near(tab, tree, 0.4).any(is_blue)

  tab.click("Bitter wash")
  Device.mouse.click(tab, tree, height: 2.4)
  expect wash_button(tab) == "Wash × 2"
  play_for(tab, 0s)
  expect colors_near(tab, tree, 0.4).any(is_blue)

  tab.click("Guernseys")
  tab.click("Fast forward")
  Device.mouse.click(tab, tree)
  expect becomes_true(15s, () => opinion(tab, :guernsey, :apple) == "Apple leaves: 6 put off")
}

test "the first advice works, and the news says so" {
  set_time_limit(12m)
  tab = open_game()
  expect advice(tab)
    .ends_with("Press the hill beside the Toggenburgs, and they'll learn by watching.")
  Device.mouse.click(tab, beside_toggenburgs)
  expect becomes_true(45s, () => tab.is_visible("The Saanens have taken to brambles."))
}

test "a raid on a tree sets off an alarm" {
  set_time_limit(12m)
  tab = open_game()
  tree = trees().last() else panic("There are no trees.")
  expect not colors_near(tab, tree, 4.3).any(is_red)

  tab.click("Guernseys")
  Device.mouse.click(tab, tree)
  play_for(tab, 9s)
  expect advice(tab) == "The Guernseys are eating a tree! Lead them away, or wash it."
  expect colors_near(tab, tree, 4.3).any(is_red)
}

test "zooming in enlarges the picture about its middle, and a press still lands where it seems to" {
  set_time_limit(12m)
  tab = open_game()
  tab.click("Zoom in")
  middle = vec2(26, 6.1)
  tree = trees().min_by(root => (slope.to_picture(root) - middle).length()) else panic("No trees.")
  enlarged = slope.to_ground(middle + (slope.to_picture(tree) - middle) * 2)

  tab.click("Bitter wash")
  Device.mouse.click(tab, enlarged)
  play_for(tab, 0s)
  expect colors_near(tab, enlarged, 0.8).any(is_blue)
    and not colors_near(tab, tree, 0.4).any(is_blue)
}

test "two fingers move the view without leading a herd, and one finger leads it" {
  set_time_limit(12m)
  tab = open_game(has_touch_screen: true)
  tab.finger_down(css("canvas"), 400, 200, finger: 1)
  wait(200ms)
  tab.finger_down(css("canvas"), 500, 200, finger: 2)
  wait(1s)
  tab.finger_move(css("canvas"), 600, 200, finger: 2)
  tab.finger_up(finger: 2)
  tab.finger_move(css("canvas"), 380, 200, finger: 1)
  tab.finger_up(finger: 1)
  wait(8s)
  expect card(tab, :saanen) == "8 waiting" and not tab.is_disabled("Zoom out")

  tab.finger_down(css("canvas"), 400, 200)
  tab.finger_up()
  wait(8s)
  expect card(tab, :saanen) == "8 on hire"
}

fn is_gray(c: TestColor) -> Bool { max(c.r, max(c.g, c.b)) - min(c.r, min(c.g, c.b)) < 25 }

test "as a herd sees it, only the plants that it likes keep their color" {
  set_time_limit(12m)
  tab = open_game()
  tab.click("Bagots")
  tab.click("See as the herd does")
  play_for(tab, 2s)
  expect colors_near(tab, vec2(32, 9), 0.5).all(is_gray)  // These brambles have no goats in them.
  expect colors_near(tab, trees()[0], 2.4).all(is_gray)
  expect colors_near(tab, heart_of_patch(:thistle), 0.8).any(c => c.b > 180 and c.r > c.g + 40)
}

test "the herd book has each goat's own likings and mouthfuls, and the world waits while it's open" {
  set_time_limit(12m)
  tab = open_game()
  tab.click("Fast forward")
  wait(12s)
  tab.click("Herd book")
  wait(5s)

  var twin = twin_at_opening()
  run_for(edit twin, 48)
  expect tab.attribute(css(".book table"), "aria-rowcount") == "25"  // That's with the heading.
  tab.click("Herd")
  mabel = twin.pasture.goats[0]
  (clover, bramble, ragwort) = (mabel.taste(:clover), mabel.taste(:bramble), mabel.taste(:ragwort))
  cells = tab.texts(css(".book tbody tr > *"))
  row = cells.find("Mabel") else panic("Mabel isn't in the book.")
  expect cells[row..row + 10].join("|")
    == "Mabel|Toggenburgs||{clover.liking()}|{bramble.liking()}|||{ragwort.liking()}||{mabel.mouthfuls()}"
}

test "the herd book puts every goat's liking for each food under that food's heading" {
  tab = open_tab("/")
  tab.click("Herd book")
  expect tab.texts(css(".book thead th")).join("|")
    == "Goat|Herd|Mother|Clover|Brambles|Thistles|Bracken|Ragwort|Apple leaves|Mouthfuls"

  world = World(1)
  rows = book_rows(tab).map(cells => cells.join("|"))
  expect rows.size == 23
  for body in world.bodies {
    likings = Food.all.map(food => {
      if world.pasture.goats[body.id].taste(food) is :tried(liking) { "{liking}" } else { "" }
    })

    expect rows.has("{body.name}|{body.breed.label}||{likings.join("|")}|0")
  }
}

test "the keys choose a herd, pause, and open the help" {
  tab = open_tab("/")
  tab.press("4")
  tab.press("p")
  expect chosen(tab) == "Guernseys"
  expect tab.attribute("Pause", "aria-pressed") == "true"

  tab.press("?")
  expect tab.has_text(css(".help"), "Lose 4 trees and you're sent home.")
  expect tab.has_text(
    css(".help"),
    "To rename a goat, press the pencil beside her in the herd book.",
  )
  expect tab.has_text(css(".help"), "A washed tree is safe: goats leave its last 6 mouthfuls")
  expect tab.has_text(css(".help"), "To move sideways, drag with two fingers")
  expect tab.has_text(css(".help"), "Reach £2,000 to earn a farm of your own.")
  expect tab.has_text(css(".help"), "A fresh goat is £20")
  expect tab.has_text(css(".help"), "A reload during a job restarts that hill")
  tab.click("Close")
  expect tab.count(css(".help")) == 0
}

test "a shortcut does no more when its key repeats" {
  key = commands.all[each(0..commands.all.size)].keys
  tab = open_tab("/")
  tab.key_down(key)
  after_one_press = tab.screen()
  tab.key_repeat(key)
  expect tab.screen() == after_one_press
}

// A card's bars are inside its button, so the herd book tells the keyboard what their tips say.
test "the keyboard can bring up every tip, apart from those on the cards' bars" {
  tab = open_tab("/")
  var tips = Set<Text>()
  for _ in 0..25 {
    tab.press("tab")
    wait(1s)
    for tip in tab.texts(css("[role=tooltip]")) { tips.add(tip) }
  }

  expect tips.has("Spare them all for a star")
  expect tips.size == tab.count(css("[data-tip]:not(.opinion, :disabled)"))
}

test "the herd book says which goats are curious about a food, as the tip on their card does" {
  set_time_limit(12m)
  tab = open_game()
  Device.mouse.press(tab, beside_toggenburgs)
  expect becomes_true(30s, () => opinion(tab, :saanen, :bramble) == "Brambles: 8 curious")
  tab.press("b")
  rows = book_rows(tab).map(cells => cells[1] + " " + cells[4])
  expect rows.count(row => row == "Saanens curious") == 8
  expect rows.count(row => row == "Bagots ") == 5
}

test "on a phone, the hill has most of the screen and every control fits" {
  set_time_limit(12m)
  tab = open_game()
  tab.resize(360, 740)
  expect tab.bounding_box(css("canvas")).height > 480
  for box in tab.bounding_boxes(css("button, .figure, .advice")) {
    expect box.x >= 0 and box.x + box.width <= 360 and box.y + box.height <= 740
  }
}

test "the job goes on from where it was after the GPU is lost" {
  set_time_limit(12m)
  tab = open_game()
  tree = trees().last() else panic("There are no trees.")
  tab.click("Bitter wash")
  Device.mouse.click(tab, tree)
  tab.lose_gpu(missing_for: 1s)
  play_for(tab, 5s)
  expect colors_near(tab, tree, 0.4).any(is_blue)
}

// Leads each working herd on if it has run out of its weed, in both the page and its twin, and then
// lets eight seconds pass in fast forward.
fn take_a_turn(tab: BrowserTab, edit twin: World, weed_for_bagots: Food = :bramble) {
  for breed in [Breed.toggenburg, :saanen, :bagot] {
    camp = twin.destination_of(breed).camp
    food = if breed == :bagot { weed_for_bagots } else { Food.bramble }
    weed = twin.plots_with(food).map(root_of).min_by(root => (root - camp).length()) else continue

    // A press on a goat would choose its herd.
    is_near_a_goat = goat_at(twin, slope.to_picture(weed)) is not none
    if (weed - camp).length() < 3 or is_near_a_goat { continue }
    tab.click(breed.label)
    send_both(tab, edit twin, breed, weed)
  }

  wait(2s)
  run_for(edit twin, 8)
  expect figures(tab)[..2]
    == ["{twin.job.brambles_cleared()}% gone", "{twin.job.thistles_cleared()}% gone"]
}

test "a whole job can be won with the bucket, and the last brambles are pointed out" {
  set_time_limit(20m)
  tab = open_game()
  var twin = twin_at_opening()
  tab.click("Fast forward")
  for breed in [Breed.saanen, :bagot] {
    tab.click(breed.label)
    send_both(tab, edit twin, breed, beside_toggenburgs)
  }

  while twin.plots_with(:bramble).size > 14 and twin.job.outcome() is none {
    take_a_turn(tab, edit twin)
  }

  tab.click("Pause")
  play_for(tab, 0s)
  expect twin.plots_with(:bramble).any(plot => {
    colors_near(tab, root_of(plot), 1.6).any(c => 100 < c.r < 135 and c.g < 45 and c.b > 70)
  })

  tab.click("Fast forward")
  while twin.job.outcome() is none { take_a_turn(tab, edit twin) }
  expect tab.is_visible("The brambles are gone")
  expect tab.texts(css(".bill dd"))[0] == "£600"
  expect tab.texts(css(".bill dd"))[4] == "£{twin.job.bill().total()}"
  expect tab.attribute(css(".stars"), "aria-label") == "{twin.job.stars()} of 3 stars"
  expect tab.count(css(".stars .earned")) == twin.job.stars()
  expect tab.texts(css(".stars .earned")) == ["Brambles cleared", "No tree lost"]

  (thistles, hire) = (twin.job.thistles_cleared(), twin.job.herd_seconds / 8)
  expect thistles > 0 and tab.texts(css(".bill dt"))[1] == "Thistles, {thistles}% gone"
  expect tab.texts(css(".bill dd"))[1] == "£{thistles * 2}"
  expect tab.texts(css(".bill dd"))[3] == "−£{hire}"
}

test "the bill lights the stars for brambles and thistles, and not the one for a lost tree" {
  set_time_limit(20m)
  tab = open_game()
  var twin = twin_at_opening()
  tab.click("Fast forward")
  for (breed, to) in [
    (Breed.saanen, beside_toggenburgs),
    (Breed.bagot, beside_toggenburgs),
    (Breed.guernsey, trees()[1]),
  ] {
    tab.click(breed.label)
    send_both(tab, edit twin, breed, to)
  }

  while twin.job.trees_lost() == 0 {
    wait(500ms)
    run_for(edit twin, 2)
  }

  send_both(tab, edit twin, :guernsey, vec2(50, 24))
  while twin.job.outcome() is none {
    weed = if twin.job.thistles_cleared() < 80 { Food.thistle } else { Food.bramble }
    take_a_turn(tab, edit twin, weed_for_bagots: weed)
  }

  expect (twin.job.trees_lost(), twin.job.thistles_cleared()) == (1, 80)
  expect tab.is_visible("The brambles are gone")
  expect tab.attribute(css(".stars"), "aria-label") == "2 of 3 stars"
  expect tab.texts(css(".stars > *"))
    == ["Brambles cleared", "75% of thistles gone", "No tree lost"]
  expect tab.texts(css(".stars .earned")) == ["Brambles cleared", "75% of thistles gone"]
  expect spoken_stars(tab)
    == ["Brambles cleared: earned", "75% of thistles gone: earned", "No tree lost: not earned"]

  // It's paid once, however long I watch and however often I reload.
  pay = "£{600 + 160 - 80 - twin.job.herd_seconds / 8}"
  expect tab.texts(css(".bill dd"))[4] == pay and purse(tab) == pay
  tab.click("Stay and watch")
  wait(15s)
  for _ in 0..2 { reload_when_painted(tab) }
  expect tab.is_visible("The market") and purse(tab) == pay
  expect ledger_lines(tab) == ["Hill 1|★★☆|{pay}"]
}

fn is_feeling_sick(body: Body) -> Bool {
  is_deep_in_thought(body) and body.thought?.idea is some(:queasy(_))
}

test "eaten brambles leave bare earth, a kid is drawn, and a goat with a stomachache shows it" {
  set_time_limit(12m)
  tab = open_game()
  var twin = twin_at_opening()
  tab.click("Fast forward")
  send_both(tab, edit twin, :saanen, beside_toggenburgs)
  wait(11s)
  run_for(edit twin, 44)

  // The Bagots are brought to the ragwort, which some of them still think is food.
  tab.click("Bagots")
  send_both(tab, edit twin, :bagot, heart_of_patch(:ragwort))
  tab.click("Fast forward")
  while not twin.bodies.any(is_feeling_sick) {
    twin.step(0.1)
    wait(100ms)
  }

  tab.click("Pause")
  play_for(tab, 1s)
  patient = twin.bodies.first_where(is_feeling_sick) else panic("Nobody is sick.")
  expect colors_near(tab, patient.walker.at + vec2(patient.walker.facing * 0.4, 0), 2.5)
    .any(c => c.g > 215 and c.g > c.r + 15 and c.r > c.b + 35 and c.b > 130)

  kid = twin.bodies.last_where(body => not body.is_grown()) else panic("There's no kid.")
  expect colors_near(tab, kid.walker.at, 0.4).any(color => is_coat_of(kid.breed, color))

  cleared = World(1).plots_with(:bramble).filter(plot => twin.pasture.plants[plot].is_bare())
  colors = cleared.map(plot => color_above(tab, root_of(plot), 0.3))
  expect cleared.size > 10 and colors.count(c => c.r > c.g > 130) > cleared.size / 3
  expect colors.count(c => c.r < 90 and c.g > c.r + 20) <= cleared.size / 10
}

test "the page doesn't panic or hang when it's used at random" {
  set_time_limit(12m)
  open_game().run_random_steps(80)
}

test "a browser without a GPU is told so" {
  expect open_tab("/").is_visible("This page needs WebGPU.")
}

test "with no herd on the hill to learn from, the advice is just to lead the Saanens there" {
  set_time_limit(12m)
  tab = open_game(width: 1280, height: 800)
  tab.press("1")
  Device.mouse.click_at(tab, 100, 665)
  tab.press("2")
  wait(10s)
  expect advice(tab)
    == "Dairy goats, raised on nothing but clover. Press the hill to lead them there."
}
