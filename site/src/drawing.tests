// These tests open the page in a tab that has a GPU, and look at what it draws.
import shading { vec2 }
import test_tabs { TestColor, becomes_true, css, wait }
import ./art/slope
import ./helpers/devices { Device, ground_under_mouse }
import ./helpers/looking {
  color_above, color_at, colors_near, is_blue, is_coat_of, is_red, pixel_of, shows_goat,
}
import ./helpers/opening { open_game, play_for, twin_at_opening }
import ./helpers/places { beside_toggenburgs, flank_of, heart_of_patch, trees }
import ./helpers/steps { send_both }
import ./helpers/texts { advice, opinion, wash_button }
import ./life/body { Body }
import ./life/breed { Breed }
import ./life/ground { root_of }
import ./life/world { World, run_for }

with test_tabs

test "each kind of plant is drawn where it grows" {
  set_time_limit(12m)
  tab = open_game()
  expect colors_near(tab, heart_of_patch(:bramble), 0.5).any(c => c.r < 60 and c.g > c.r + 30)
  expect colors_near(tab, heart_of_patch(:thistle), 0.8).any(c => c.b > 180 and c.r > c.g + 40)
  expect colors_near(tab, heart_of_patch(:bracken), 0.6).any(c => c.r > 170 and c.r > c.g + 50)
  expect colors_near(tab, heart_of_patch(:ragwort), 0.7)
    .any(c => c.r > 210 and c.g > 190 and c.b < 90)
  expect colors_near(tab, vec2(13, 27), 0.3).any(c => c.r < 110 and c.g > 120)

  // No grass shows.
  expect not colors_near(tab, heart_of_patch(:thistle), 0).any(c => c.g > c.b + 60)
  for tree in trees() { expect colors_near(tab, tree, 2.4).any(is_red) }
}

test "every goat is drawn where it stands, in its herd's coat" {
  set_time_limit(12m)
  tab = open_game()
  for body in twin_at_opening().bodies { expect shows_goat(tab, body.walker.at, body.who.breed) }

  for breed in Breed.all { expect not shows_goat(tab, vec2(5, 27), breed) }
}

// The Guernseys' flag and ring are this color.
fn is_teal(color: TestColor) -> Bool { color.g > color.r + 40 and color.b > color.r + 30 }

test "pressing a goat chooses its herd, and dragging brings it along behind the bucket" {
  set_time_limit(12m)
  tab = open_game()
  goal = vec2(31, 17)
  expect colors_near(tab, vec2(14, 24), 1.0).any(is_blue)  // These are the goatherd's dungarees.
  expect not colors_near(tab, goal, 1.0).any(is_blue)

  guernsey = twin_at_opening().bodies.last() else panic("There are no goats.")
  Device.mouse.press(tab, flank_of(guernsey))
  (x, y) = pixel_of(tab, slope.to_picture(goal))
  tab.point_at(css("canvas"), x - 50, y)
  tab.point_at(css("canvas"), x, y)
  play_for(tab, 9s)
  expect colors_near(tab, goal, 1.0).any(is_blue)
  expect colors_near(tab, goal - vec2(0.5, 0), 0.7).any(is_red)
  expect colors_near(tab, goal + vec2(0.4, 0), 2.1).any(is_teal)
  expect colors_near(tab, goal + vec2(4.8, 0), 0).any(is_teal)
  expect [vec2(-2, 0), vec2(2, 0), vec2(0, 2)].any(step => shows_goat(tab, goal + step, :guernsey))
  expect not shows_goat(tab, guernsey.walker.at, :guernsey)
}

fn is_deep_in_thought(body: Body) -> Bool { (body.thought?.age else 0) > 0.5 }

test "a goat that's learning has a bubble over its head, and so does one that's very hungry" {
  set_time_limit(12m)
  tab = open_game()
  var twin = twin_at_opening()

  send_both(tab, edit twin, :saanen, beside_toggenburgs)
  while not twin.bodies.any(is_deep_in_thought) {
    twin.step(0.1)
    wait(100ms)
  }

  play_for(tab, 0s)
  for _ in 0..2 { twin.step(0.1) }
  pupil = twin.bodies.first_where(is_deep_in_thought) else panic("Nobody is thinking.")

  // The bubble is over the goat's head, and has a question mark on its right side.
  bubble = colors_near(tab, pupil.walker.at + vec2(pupil.walker.facing * 0.4 + 0.45, 0), 2.4)
  expect bubble.count(color => min(color.r, color.b) > 210) > 12 and bubble.any(is_blue)

  Device.mouse.press(tab, vec2(8, 24))
  twin.lead(:saanen, ground_under_mouse(tab, vec2(8, 24)))
  play_for(tab, 40s)
  run_for(edit twin, 40)
  for body in twin.bodies.filter(body => body.who.breed == :saanen) {
    expect colors_near(tab, body.walker.at, 2.1)
      .any(c => c.r > 215 and 160 < c.g < 205 and c.b < 125)
  }
}

test "the sky is blue, the verge is green and the lane is dusty, until night falls" {
  set_time_limit(12m)
  tab = open_game()
  sky = color_at(tab, vec2(30, -7.5))
  expect sky.b > 200 and sky.b > sky.r
  verge = color_above(tab, vec2(13, 28.8))
  expect verge.g > verge.r + 15 and verge.g > verge.b + 50
  lane = color_above(tab, vec2(13, 24))
  expect lane.r > lane.g > lane.b > 120

  // The wall.
  expect colors_near(tab, vec2(52.9, 10), 0.3).any(c => c.r > 120 and (c.r - c.b).abs() < 30)

  // The roof.
  expect colors_near(tab, vec2(39.5, -1.7), 1.7).any(c => c.r > 150 and c.r > c.g + 60)

  play_for(tab, 71s)
  lamplit = color_above(tab, vec2(13, 24))
  expect lamplit.r > 200 and lamplit.r > lamplit.b
  night = color_above(tab, vec2(2, 24))
  expect 60 < night.r < 140 and night.b > night.r
}

test "a washed tree is painted blue, and the Guernseys who eat from it go off apple leaves" {
  set_time_limit(12m)
  tab = open_game()
  tree = trees().last() else panic("There are no trees.")
  expect not colors_near(tab, tree, 0.4).any(is_blue)

  tab.click("Bitter wash")
  Device.mouse.click(tab, tree, height: 2.4)
  expect wash_button(tab) == "Wash × 2"
  play_for(tab, 0s)
  expect colors_near(tab, tree, 0.4).any(is_blue)

  tab.click("Guernseys")
  tab.click("Fast forward")
  Device.mouse.click(tab, tree)
  expect becomes_true(15s, () => opinion(tab, :guernsey, :apple) == "Apple leaves: 6 put off")
}

test "a raid on a tree sets off an alarm" {
  set_time_limit(12m)
  tab = open_game()
  tree = trees().last() else panic("There are no trees.")
  expect not colors_near(tab, tree, 4.3).any(is_red)

  tab.click("Guernseys")
  Device.mouse.click(tab, tree)
  play_for(tab, 9s)
  expect advice(tab) == "The Guernseys are eating a tree! Lead them away, or wash it."
  expect colors_near(tab, tree, 4.3).any(is_red)
}

test "zooming in enlarges the picture about its middle, and a press still lands where it seems to" {
  set_time_limit(12m)
  tab = open_game()
  tab.click("Zoom in")
  middle = vec2(26, 6.1)
  tree = trees().min_by(root => (slope.to_picture(root) - middle).length()) else panic("No trees.")
  enlarged = slope.to_ground(middle + (slope.to_picture(tree) - middle) * 2)

  tab.click("Bitter wash")
  Device.mouse.click(tab, enlarged)
  play_for(tab, 0s)
  expect colors_near(tab, enlarged, 0.8).any(is_blue)
    and not colors_near(tab, tree, 0.4).any(is_blue)
}

fn is_gray(c: TestColor) -> Bool { max(c.r, max(c.g, c.b)) - min(c.r, min(c.g, c.b)) < 25 }

test "as a herd sees it, only the plants that it likes keep their color" {
  set_time_limit(12m)
  tab = open_game()
  tab.click("Bagots")
  tab.click("See as the herd does")
  play_for(tab, 2s)
  expect colors_near(tab, vec2(32, 9), 0.5).all(is_gray)  // These brambles have no goats in them.
  expect colors_near(tab, trees()[0], 2.4).all(is_gray)
  expect colors_near(tab, heart_of_patch(:thistle), 0.8).any(c => c.b > 180 and c.r > c.g + 40)
}

fn is_feeling_sick(body: Body) -> Bool {
  is_deep_in_thought(body) and body.thought?.idea is some(:queasy(_))
}

test "eaten brambles leave bare earth, a kid is drawn, and a goat with a stomachache shows it" {
  set_time_limit(12m)
  tab = open_game()
  var twin = twin_at_opening()
  tab.click("Fast forward")
  send_both(tab, edit twin, :saanen, beside_toggenburgs)
  wait(11s)
  run_for(edit twin, 44)

  // The Bagots are brought to the ragwort, which some of them still think is food.
  tab.click("Bagots")
  send_both(tab, edit twin, :bagot, heart_of_patch(:ragwort))
  tab.click("Fast forward")
  while not twin.bodies.any(is_feeling_sick) {
    twin.step(0.1)
    wait(100ms)
  }

  tab.click("Pause")
  play_for(tab, 1s)
  patient = twin.bodies.first_where(is_feeling_sick) else panic("Nobody is sick.")
  expect colors_near(tab, patient.walker.at + vec2(patient.walker.facing * 0.4, 0), 2.5)
    .any(c => c.g > 215 and c.g > c.r + 15 and c.r > c.b + 35 and c.b > 130)

  kid = twin.bodies.last_where(body => not body.who.is_grown()) else panic("There's no kid.")
  expect colors_near(tab, kid.walker.at, 0.4).any(color => is_coat_of(kid.who.breed, color))

  cleared = World(1).plots_with(:bramble).filter(plot => twin.pasture.plants[plot].is_bare())
  colors = cleared.map(plot => color_above(tab, root_of(plot), 0.3))
  expect cleared.size > 10 and colors.count(c => c.r > c.g > 130) > cleared.size / 3
  expect colors.count(c => c.r < 90 and c.g > c.r + 20) <= cleared.size / 10
}

test "the job goes on from where it was after the GPU is lost" {
  set_time_limit(12m)
  tab = open_game()
  tree = trees().last() else panic("There are no trees.")
  tab.click("Bitter wash")
  Device.mouse.click(tab, tree)
  tab.lose_gpu(missing_for: 1s)
  play_for(tab, 5s)
  expect colors_near(tab, tree, 0.4).any(is_blue)
}
