// These tests check which herd a press on the hill chooses, and which it leads.
import shading { Vec2, vec2 }
import test_tabs { BrowserTab, css, wait }
import ./art/camera { Camera }
import ./art/scene { goat_marks, shown_at }
import ./art/slope
import ./helpers/devices { Device }
import ./helpers/looking { colors_around, is_red, pixel_of, shows_goat }
import ./helpers/opening { open_game, open_with_guernseys, play_for, twin_at_opening }
import ./helpers/places { flank_of, goat_of, trees }
import ./helpers/steps { send_both }
import ./helpers/texts { at_opening, card, cards, chosen, wash_button }
import ./life/breed { Breed }
import ./life/world { World }

with test_tabs

test "a click on Mabel's eye chooses her herd, as one on her flank does, and one on the grass leads" {
  set_time_limit(12m)
  (x, y, herd, status) = each(
    (533.0, 512.0, "Toggenburgs", "6 waiting"),
    (518.0, 522.0, "Toggenburgs", "6 waiting"),
    (500.0, 450.0, "Guernseys", "6 on hire"),
  )

  tab = open_with_guernseys(:mouse)
  Device.mouse.click_at(tab, x, y)
  wait(10s)
  expect (chosen(tab), card(tab, :guernsey)) == (herd, status)
}

// The tips of each goat's horns, ears, tail and legs, and her eye and muzzle, with her herd. Those
// that have another goat within a few pixels are left out.
fn extremities(world: World) -> List<(Breed, Vec2)> {
  marks = goat_marks(world)
  var found = List<(Breed, Vec2)>()
  for body in world.bodies {
    others = marks.filter(((id, mark)) => {
      id != body.id and (mark.from - slope.to_picture(body.walker.at)).length() < 4
    })

    for (id, mark) in marks {
      is_slender = id == body.id and mark.to_radius < 0.08 and mark.color.r > 0.1
      if is_slender and others.all(((_, other)) => other.distance_to(mark.to) > 0.2) {
        found.push((body.who.breed, mark.to))
      }
    }
  }

  found
}

// Presses each place while another herd is chosen, for as long as there's a place like that left.
fn choose_in_turn(tab: BrowserTab, device: Device, take pixels: List<(Breed, F64, F64)>) -> Int {
  var count = 0
  loop {
    herd = chosen(tab)
    (breed, x, y) = pixels.remove(pixels.find_where(pixel => pixel.0.label != herd) else break)
    device.click_at(tab, x, y)
    expect (x, y, chosen(tab)) == (x, y, breed.label)
    count += 1
  }

  count
}

test "a mouse or a finger chooses a herd by any end of a goat, zoomed in or not, and leads nobody" {
  set_time_limit(12m)
  (device, zoom) = each((Device.mouse, 1), (:mouse, 2), (:finger, 1), (:finger, 2))
  tab = open_game(has_touch_screen: device == :finger)
  tab.press("p")
  box = tab.bounding_box(css("canvas"))
  var camera = Camera()
  camera.resize(F32(box.width / box.height))
  if zoom == 2 {
    tab.click("Zoom in")
    tab.press("3")
    camera.zoom_about(vec2(0.5, 0.5), 2)
    camera.bring_into_view(slope.to_picture(twin_at_opening().herd(:bagot).camp))
  }

  view = camera.view()
  var pixels = List<(Breed, F64, F64)>()
  for k, (breed, at) in extremities(twin_at_opening()) {
    uv = (at - view.top_left) / view.size
    if k % 5 == 0 and 0 < uv.x < 1 and 0 < uv.y < 1 {
      pixels.push((breed, F64(uv.x) * box.width, F64(uv.y) * box.height))
    }
  }

  expect choose_in_turn(tab, device, pixels) >= 12
  tab.press("p")
  wait(10s)
  expect cards(tab) == at_opening
}

test "the keyboard's mark chooses a herd by a goat's head or legs, and leads nobody" {
  set_time_limit(12m)
  tab = open_game()
  tab.press("p")
  twin = twin_at_opening()
  marks = goat_marks(twin)

  // The mark moves a plot at a time. Of its places, these are on a goat but far from her middle.
  var pixels = List<(Breed, F64, F64)>()
  for k in 0..52 * 10 {
    at = vec2(F32(k / 10), F32(k % 10) + 10.1)
    (id, _) = shown_at(marks, at) else continue
    body = twin.bodies[id]
    if (slope.to_picture(body.walker.at) - vec2(0, 0.6) - at).length() < 0.55 { continue }
    (x, y) = pixel_of(tab, at)
    pixels.push((body.who.breed, x, y))
  }

  expect choose_in_turn(tab, :keyboard, pixels) >= 4
  tab.press("p")
  wait(10s)
  expect cards(tab) == at_opening
}

test "a press on one of the chosen herd's own goats leads the herd to her" {
  set_time_limit(12m)
  tab = open_game(width: 1280, height: 800)
  tab.press("1")
  Device.mouse.press_at(tab, 533, 512)
  tab.press("f")
  wait(8s)
  expect card(tab, :toggenburg) == "4 of 4 very hungry"
}

test "a finger that slides from Mabel leads her herd, however long it rests first" {
  set_time_limit(12m)
  tab = open_with_guernseys(:finger, is_paused: true)
  tab.finger_down(css("canvas"), 518, 522)
  wait(each(0ms, 300ms, 500ms))
  tab.finger_move(css("canvas"), 780, 480)
  tab.finger_up()
  play_for(tab, 0s)
  expect colors_around(tab, 789, 431).any(is_red)  // This is their flag.
  tab.press("p")
  wait(10s)
  expect (chosen(tab), cards(tab)) == ("Toggenburgs", at_opening)
}

test "a finger that slides at once from a Saanen up the hill leads the Saanens" {
  set_time_limit(12m)
  tab = open_with_guernseys(:finger, is_paused: true)
  (x, y) = pixel_of(tab, slope.to_picture(goat_of(:saanen)))
  tab.finger_down(css("canvas"), x, y)
  tab.finger_move(css("canvas"), x, y - 240)
  tab.finger_up()
  tab.press("p")
  wait(10s)
  expect cards(tab) == ["4 on hire", "8 on hire", "5 waiting", "6 waiting"]
}

test "a finger that slides from the grass across the Bagots leads the herd that was chosen" {
  set_time_limit(12m)
  tab = open_with_guernseys(:finger, is_paused: true)
  tab.finger_down(css("canvas"), 880, 610)
  tab.finger_move(css("canvas"), 480, 610)
  tab.finger_up()
  tab.press("p")
  play_for(tab, 10s)
  expect (chosen(tab), cards(tab)) == ("Guernseys", at_opening)
  expect any k in 0..12 { shows_goat(tab, vec2(15 + F32(k), 27), :guernsey) }
}

test "a pinch that begins with one finger on Mabel chooses and leads nobody" {
  set_time_limit(12m)
  tab = open_with_guernseys(:finger, is_paused: true)
  tab.finger_down(css("canvas"), 518, 522, finger: 1)
  wait(100ms)
  tab.finger_down(css("canvas"), 600, 400, finger: 2)
  tab.finger_move(css("canvas"), 400, 450, finger: 1)
  tab.finger_move(css("canvas"), 800, 300, finger: 2)
  wait(1s)
  for finger in 1..=2 { tab.finger_up(finger: finger) }
  tab.press("p")
  wait(10s)
  expect (chosen(tab), cards(tab)) == ("Guernseys", at_opening) and tab.is_enabled("Zoom out")
}

type Landing = saanen | guernsey | grass | tree_with_brush | grass_with_brush

// The Guernseys were chosen, and the press ends up the hill. This is the herd that's then chosen,
// those that were led, and the brush's button.
table outcome(landing: Landing) -> (Str, Str, Str) {
  :saanen           => ("Saanens", "Saanens", "Wash × 3")
  :guernsey         => ("Guernseys", "Guernseys", "Wash × 3")
  :grass            => ("Guernseys", "Guernseys", "Wash × 3")
  :tree_with_brush  => ("Guernseys", "", "Wash × 2")
  :grass_with_brush => ("Guernseys", "", "Wash × 3")
}

test "what a press does depends on where it lands, and not on the device or on what it moves to" {
  set_time_limit(12m)
  landing = each(Landing.all)
  (device, rest, is_to_tree) =
    each((Device.mouse, 0ms, true), (Device.finger, 0ms, true), (Device.finger, 300ms, false))
  tab = open_game(has_touch_screen: device == :finger)
  for key in ["p", "4"] { tab.press(key) }
  if landing is :tree_with_brush | :grass_with_brush { tab.press("w") }

  device.press(tab, match landing {
    :saanen => goat_of(:saanen)
    :guernsey => goat_of(:guernsey)
    :tree_with_brush => trees()[0] + vec2(0, 0.8)
    :grass | :grass_with_brush => vec2(38, 27)
  })

  wait(rest)
  device.move(tab, if is_to_tree { trees()[9] } else { goat_of(:toggenburg) })
  device.lift(tab)
  tab.press("f")
  wait(3s)
  led = Breed.all[1..].filter(breed => card(tab, breed).ends_with(" on hire"))
  expect (chosen(tab), led.map(breed => breed.label).join(""), wash_button(tab)) == outcome(landing)
}

test "a finger chooses the goat that it landed on, though she has run on by the time it's judged" {
  set_time_limit(12m)
  tab = open_game(has_touch_screen: true)
  var twin = twin_at_opening()
  send_both(tab, edit twin, :saanen, vec2(4, 27))
  wait(1500ms)
  for _ in 0..15 { twin.step(0.1) }
  for key in ["4", "f"] { tab.press(key) }

  runner = twin.bodies.max_by(body => body.walker.velocity.length()) else panic("No goats.")
  expect runner.who.breed == :saanen and runner.walker.velocity.length() > 4
  Device.finger.press(tab, flank_of(runner))
  wait(each(300ms, 500ms))
  Device.finger.lift(tab)
  expect chosen(tab) == "Saanens"
}
