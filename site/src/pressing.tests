// These tests work the bucket and the brush, with each thing that a player may have to press with.
import shading { Vec2, vec2 }
import test_tabs { BrowserTab, css, wait }
import ./art/slope
import ./helpers/devices { Device }
import ./helpers/looking { shows_goat }
import ./helpers/opening { open_game, open_with_guernseys, play_for }
import ./helpers/places { goat_of, trees }
import ./helpers/texts { at_opening, card, cards, chosen, wash_button }
import ./life/breed { Breed }

with test_tabs

test "every device can lead a herd, hold it until it's very hungry, let it go, and wash a tree" {
  set_time_limit(12m)
  device = each(Device.mouse, :finger, :keyboard)
  tab = open_game(has_touch_screen: device == :finger)
  tab.click("Fast forward")
  device.click(tab, vec2(8, 20))
  wait(2s)
  expect card(tab, :saanen) == "8 on hire"

  device.press(tab, vec2(8, 27))
  wait(8s)
  expect card(tab, :saanen) == "8 of 8 very hungry"
  device.lift(tab)
  wait(10s)  // Clover takes the edge off their hunger by about 1 a second.
  expect card(tab, :saanen).ends_with(" waiting")

  // The herd stays where it is, since this press holds the brush.
  tab.click("Bitter wash")
  device.press(tab, trees()[0])
  wait(2s)
  device.lift(tab)
  wait(2s)
  expect wash_button(tab) == "Wash × 2" and card(tab, :saanen).ends_with(" waiting")
}

test "Enter on the hill leads the chosen herd there" {
  set_time_limit(12m)
  tab = open_game()
  tab.press_in(css("canvas"), "enter")
  wait(5s)
  expect card(tab, :saanen) == "8 on hire"
}

test "a held key carries the bucket where the arrows go, and drops it if the hill loses the focus" {
  set_time_limit(12m)
  tab = open_game()
  tab.click("Fast forward")
  expect not tab.is_visible(css(".aim"))
  Device.keyboard.press(tab, vec2(8, 21))
  wait(2s)
  expect card(tab, :saanen) == "8 on hire"

  for _ in 0..4 { tab.press("down") }
  wait(6s)
  expect card(tab, :saanen) == "8 of 8 very hungry"
  tab.press("tab")
  wait(10s)
  expect card(tab, :saanen).ends_with(" waiting")
}

fn shows_saanens_around(tab: BrowserTab, ground: Vec2) -> Bool {
  any k in 0..24 {
    shows_goat(tab, ground + shading.direction(F32(k) * 2.4) * (F32(k).sqrt() * 0.7), :saanen)
  }
}

test "choosing another herd puts the bucket down, and that herd waits for a new press" {
  set_time_limit(12m)
  device = each(Device.mouse, :finger, :keyboard)
  tab = open_game(has_touch_screen: device == :finger)
  (held_at, moved_to) = (vec2(14, 17), vec2(27, 12))
  device.press(tab, held_at)
  wait(1s)
  tab.press("4")
  device.move(tab, moved_to)
  wait(7s)
  device.lift(tab)
  play_for(tab, 0s)
  expect (chosen(tab), card(tab, :guernsey), card(tab, :saanen))
    == ("Guernseys", "6 waiting", "8 on hire")
  expect shows_saanens_around(tab, held_at) and not shows_saanens_around(tab, moved_to)

  device.click(tab, moved_to)
  wait(7s)
  expect card(tab, :guernsey) == "6 on hire"
}

// A mouse that's holding the bucket isn't free to press a card, so then the keyboard does.
fn choose_by_card(tab: BrowserTab, breed: Breed, holder: Device) {
  if holder == :mouse { tab.press_in(breed.label, "enter") } else { tab.click(breed.label) }
}

type Moment = at_once | after_resting | after_dragging
type Choice = by_key | by_card | away_and_back

test "no press that began before a herd was chosen ever leads it" {
  set_time_limit(12m)
  device = each(Device.mouse, :finger, :keyboard)
  tab = open_game(has_touch_screen: device == :finger)

  tab.press("p")
  for moment in Moment.all {
    for choice in Choice.all {
      // The Saanens are pressed up the hill, or the Guernseys along the lane.
      (key, start) = if choice == :away_and_back {
        ("4", vec2(26, 23.9))
      } else {
        ("2", vec2(26, 21))
      }

      tab.press(key)
      device.press(tab, start)
      if moment != :at_once { wait(500ms) }
      if moment == :after_dragging { device.move(tab, start - vec2(2, 0)) }

      if choice == :away_and_back { tab.press("2") }
      if choice == :by_card { choose_by_card(tab, :guernsey, device) } else { tab.press("4") }
      wait(500ms)
      device.move(tab, vec2(26, 19))
      wait(200ms)
      device.lift(tab)
      expect chosen(tab) == "Guernseys"

      tab.press("f")
      wait(3s)
      tab.press("p")
      expect (moment, choice, card(tab, :guernsey).ends_with(" waiting")) == (moment, choice, true)
    }
  }
}

test "a drag from a goat leads its herd, unless another herd is chosen first" {
  set_time_limit(12m)
  device = each(Device.mouse, :finger, :keyboard)
  tab = open_game(has_touch_screen: device == :finger)
  tab.press("p")
  for breed in [Breed.bagot, :saanen] {
    device.press(tab, goat_of(breed))
    wait(500ms)
    expect chosen(tab) == breed.label
    if breed == :bagot { tab.press("4") }
    device.move(tab, vec2(26, 20))
    device.lift(tab)
  }

  tab.press("f")
  wait(3s)
  expect cards(tab) == ["4 on hire", "8 on hire", "5 waiting", "6 waiting"]
}

test "a goat that's pressed while a key holds the bucket isn't fetched to it" {
  set_time_limit(12m)
  tab = open_game()
  tab.press("p")
  Device.keyboard.press(tab, vec2(26, 17))
  Device.mouse.press(tab, goat_of(:guernsey))
  tab.press("f")
  tab.press("up")
  wait(3s)
  expect (chosen(tab), card(tab, :guernsey), card(tab, :saanen))
    == ("Guernseys", "6 waiting", "8 on hire")
}

test "choosing the same herd leaves the bucket in hand, and where it was" {
  set_time_limit(12m)
  device = each(Device.mouse, :finger, :keyboard)
  tab = open_game(has_touch_screen: device == :finger)

  // The middle of the canvas is pressed. If the view moved to the Saanens, the verge would be
  // there.
  for _ in 0..2 { tab.click("Zoom in") }
  tab.press("p")
  device.press(tab, slope.to_ground(vec2(26, 6.1)))
  wait(500ms)
  tab.press("2")
  choose_by_card(tab, :saanen, device)
  tab.press("f")
  wait(4s)
  expect card(tab, :saanen) == "8 on hire"
  wait(6s)
  expect card(tab, :saanen) == "8 of 8 very hungry"
}

test "the right mouse button and the wheel move the view, and choose and lead nobody" {
  set_time_limit(12m)
  tab = open_with_guernseys(:mouse)

  // The first is on Mabel, and the second is on the grass.
  for (x, y) in [(518.0, 522.0), (500.0, 450.0)] {
    tab.point_at(css("canvas"), x, y)
    tab.right_click(css("canvas"))
  }

  tab.scroll_by(css("canvas"), 0, -200)
  expect tab.is_enabled("Zoom out")
  tab.scroll_by(css("canvas"), 0, 1000)
  expect tab.is_disabled("Zoom out")
  wait(10s)
  expect chosen(tab) == "Guernseys"
  expect cards(tab) == at_opening
}

test "holding the bucket at the edge of a phone scrolls the view, and in the middle it doesn't" {
  set_time_limit(12m)
  (held_at, herd_then_pressed) = each((385.0, "Guernseys"), (195.0, "Saanens"))
  tab = open_game(width: 390, height: 780)
  tab.press("p")
  Device.mouse.press_at(tab, held_at, 300)
  wait(5s)
  Device.mouse.lift(tab)
  Device.mouse.click_at(tab, 210, 508)
  expect chosen(tab) == herd_then_pressed
}

// Returns what the brush's button then says, and whether the brush is still in hand.
fn dab(tab: BrowserTab, x: F64, y: F64) -> (Text, Bool) {
  wait(1s)
  Device.mouse.click_at(tab, x, y)
  wait(1s)
  (wash_button(tab), tab.attribute("Bitter wash", "aria-pressed") == "true")
}

test "the brush stays in hand until it washes a tree, and can't be taken once the wash is gone" {
  set_time_limit(12m)
  tab = open_with_guernseys(:mouse)
  tab.click("Bitter wash")
  expect dab(tab, 500, 450) == ("Wash × 3", true)  // This is grass.
  expect dab(tab, 932, 445) == ("Wash × 2", false)
  tab.click("Bitter wash")
  expect dab(tab, 932, 445) == ("Wash × 2", true)
  expect dab(tab, 1147, 437) == ("Wash × 1", false)
  tab.click("Bitter wash")
  expect dab(tab, 720, 405) == ("Wash × 0", false)
  expect tab.is_disabled("Bitter wash") and card(tab, :guernsey) == "6 waiting"

  tab.press("w")
  Device.mouse.click_at(tab, 500, 450)
  wait(10s)
  expect card(tab, :guernsey) == "6 on hire"
}

test "two fingers move the view without leading a herd, and one finger leads it" {
  set_time_limit(12m)
  tab = open_game(has_touch_screen: true)
  tab.finger_down(css("canvas"), 400, 200, finger: 1)
  wait(200ms)
  tab.finger_down(css("canvas"), 500, 200, finger: 2)
  wait(1s)
  tab.finger_move(css("canvas"), 600, 200, finger: 2)
  tab.finger_up(finger: 2)
  tab.finger_move(css("canvas"), 380, 200, finger: 1)
  tab.finger_up(finger: 1)
  wait(8s)
  expect card(tab, :saanen) == "8 waiting" and not tab.is_disabled("Zoom out")

  tab.finger_down(css("canvas"), 400, 200)
  tab.finger_up()
  wait(8s)
  expect card(tab, :saanen) == "8 on hire"
}
