// These tests check that what a player needs is in sight, in windows of several sizes.
import shading { Vec2, vec2 }
import test_tabs { BoundingBox, BrowserTab, TestColor, css, open_tab, wait }
import ./art/slope
import ./helpers/looking { colors_around, is_blue, is_coat_of, is_red, is_within, right_of }
import ./helpers/opening {
  open_game, open_saved, open_saved_text, play_for, three_windows, twin_at_opening,
}
import ./helpers/steps { give_up, name_field, rename, strip_four_trees }
import ./helpers/texts { book_rows, ledger_lines, notices, purse, till, wash_button }
import ./life/breed { Breed }
import ./life/career { career_after, market_of }
import ./life/ground { root_of }
import ./life/market { flock_with, largest_flock, replace_one }
import ./life/world { World }
import ./page/saving { old_save }
import ./rules/ledger { cleared_job }

with test_tabs

fn shows_every_column(tab: BrowserTab) -> Bool {
  frame = tab.bounding_box(css(".book .data-table"))
  tab.bounding_boxes(css(".book thead th"))
    .all(box => { box.x >= frame.x and right_of(box) <= right_of(frame) + 0.5 })
}

test "at 1280×800 the herd book shows all ten columns, before and after kids are born" {
  set_time_limit(12m)
  tab = open_game(width: 1280, height: 800)
  tab.click("Fast forward")
  for goats in [23, 25] {
    tab.click("Herd book")
    expect tab.attribute(css(".book table"), "aria-rowcount") == "{goats + 1}"
    expect tab.count(css(".book thead th")) == 10 and shows_every_column(tab)
    expect not tab.overflows_horizontally(css(".book .data-table"))

    world = World(1)
    id = world.bodies.find_where(body => body.who.name == "Honey") else panic("There's no Honey.")
    honey =
      book_rows(tab).first_where(row => row[0] == "Honey") else panic("Honey isn't in the book.")
    expect honey[8] == "{world.pasture.goats[id].taste(:apple).liking()}"
    tab.click("Close")
    if goats == 23 { wait(23s) }
  }
}

test "in a window of any width, the herd book shows every column or says that there are more" {
  set_time_limit(12m)
  tab = open_tab("/")
  tab.click("Herd book")
  for width in 320..=1520 by 40 {
    tab.resize(width, 800)
    wait(100ms)
    has_hint = tab.is_visible("Scroll sideways for more columns")
    expect (width, has_hint) == (width, tab.overflows_horizontally(css(".book .data-table")))
    expect has_hint or shows_every_column(tab)
  }

  tab.resize(390, 780)
  tab.scroll_by(css(".book .data-table"), 2000, 0)
  last = tab.bounding_box(css(".book thead th:last-child"))
  expect right_of(last) <= right_of(tab.bounding_box(css(".book")))
}

// Where the canvas has a place that's this high above the ground, if it shows this many plots
// across with the one at `middle` in its middle. This doesn't ask the camera.
data Framing { canvas: BoundingBox, across: F64, middle: F64 }

fn Framing.pixel(self, ground: Vec2, height: F32 = 0) -> (F64, F64) {
  (place, scale) = (slope.to_picture(ground) - vec2(0, height), @canvas.width / @across)
  (
    @canvas.width / 2 + (F64(place.x) - @middle) * scale,
    @canvas.height - (20.2 - F64(place.y)) * scale,
  )
}

fn Framing.colors(self, tab: BrowserTab, ground: Vec2, height: F32) -> List<TestColor> {
  (x, y) = @pixel(ground, height: height)
  colors_around(tab, x, y)
}

fn whole_hill(tab: BrowserTab) -> Framing {
  canvas = tab.bounding_box(css("canvas"))
  Framing { canvas, across: max(55.0, 28.2 * canvas.width / canvas.height), middle: 26 }
}

fn is_stone(c: TestColor) -> Bool { c.r > 120 and (c.r - c.b).abs() < 30 }

// From this far off an apple is hardly more than a pixel, so every one of the crown's is looked at.
fn shows_apple(tab: BrowserTab, crown: (F64, F64)) -> Bool {
  any k in 0..121 {
    color = tab.color_at(css("canvas"), crown.0 + F64(k % 11 - 5), crown.1 + F64(k / 11 - 5))
    color.r > color.g + 60
  }
}

test "a phone opens on part of the hill, and its buttons or a pinch bring all of it into view" {
  set_time_limit(12m)
  way = each("Show all", "Zoom out", "a pinch")
  tab = open_game(has_touch_screen: true, width: 390, height: 780)
  tab.press("p")
  twin = twin_at_opening()
  trees = twin.plots_with(:apple).map(root_of)
  opening = Framing { canvas: tab.bounding_box(css("canvas")), across: 25, middle: 21 }
  for tree in trees.filter(tree => 10 < tree.x < 32) {
    expect opening.colors(tab, tree, 2.4).any(is_red)
  }

  expect tab.is_enabled("Show all") and tab.is_enabled("Zoom out")
  if way == "a pinch" {
    tab.finger_down(css("canvas"), 40, 400, finger: 1)
    tab.finger_down(css("canvas"), 340, 400, finger: 2)
    for x in [240.0, 140.0, 80.0] { tab.finger_move(css("canvas"), x, 400, finger: 2) }
    for finger in 1..=2 { tab.finger_up(finger: finger) }
  } else {
    for _ in 0..(if way == "Zoom out" { 2 } else { 1 }) { tab.click(way) }
  }

  play_for(tab, 0s)
  expect tab.is_disabled("Show all") and tab.is_disabled("Zoom out")
  whole = whole_hill(tab)
  for wall in [vec2(-0.9, 10), vec2(52.9, 10)] {
    (x, y) = whole.pixel(wall, height: 0.3)
    expect is_stone(tab.color_at(css("canvas"), x, y))
  }

  for tree in trees { expect shows_apple(tab, whole.pixel(tree, height: 2.4)) }
  for body in twin.bodies {
    expect whole.colors(tab, body.walker.at, 0.7).any(c => is_coat_of(body.who.breed, c))
  }

  tree = trees.max_by(tree => tree.x) else panic("There are no trees.")
  expect not whole.colors(tab, tree, 0.4).any(is_blue)
  tab.click("Bitter wash")
  (x, y) = whole.pixel(tree, height: 2.4)
  tab.finger_down(css("canvas"), x, y)
  tab.finger_up()
  play_for(tab, 0s)
  expect wash_button(tab) == "Wash × 2" and whole.colors(tab, tree, 0.4).any(is_blue)
}

// News comes and goes, so its buttons aren't counted.
const controls = "button:not(.toast button), .job"

// The hill runs from wall to wall, and from its skyline to the foot of the verge.
fn controls_over_hill(tab: BrowserTab) -> List<BoundingBox> {
  whole = whole_hill(tab)
  strips = List.filled_by(55, k => {
    (x, top) = whole.pixel(vec2(F32(k) - 1, slope.crest))
    (_, foot) = whole.pixel(vec2(F32(k) - 1, 29))
    width = whole.canvas.width / whole.across
    BoundingBox {
      x: whole.canvas.x + x - width / 2,
      y: whole.canvas.y + top,
      width,
      height: foot - top,
    }
  })

  tab.bounding_boxes(css(controls)).filter(box => strips.any(strip => strip.overlaps(box)))
}

test "no control covers the hill or the verge while all of it shows" {
  set_time_limit(12m)
  (width, height) = each(three_windows)
  tab = open_game(width: width, height: height)
  if width == 390 { tab.click("Show all") }
  play_for(tab, 0s)

  // The hill is drawn where this test takes it to be.
  expect tab.is_disabled("Show all")
  for tree in World(1).plots_with(:apple) {
    expect shows_apple(tab, whole_hill(tab).pixel(root_of(tree), height: 2.4))
  }

  expect controls_over_hill(tab) == []
}

test "on a phone, the hill has most of the screen and every control fits" {
  set_time_limit(12m)
  tab = open_game()
  tab.resize(360, 740)
  expect tab.bounding_box(css("canvas")).height > 480
  for box in tab.bounding_boxes(css("button, .figure, .advice")) {
    expect box.x >= 0 and box.x + box.width <= 360 and box.y + box.height <= 740
  }
}

// Phones held both ways, tablets and desktops.
const common_windows = [
  (360, 740), (390, 780), (430, 932), (640, 360), (667, 375), (736, 414), (740, 360), (780, 390),
  (844, 390), (932, 430), (768, 1024), (1024, 768), (1024, 500), (1024, 600), (1280, 600),
  (1280, 800), (1366, 650), (1920, 1080),
]

test "in any common window every control is on the screen, apart, and clear of the hill" {
  set_time_limit(12m)
  tab = open_game(has_touch_screen: each(false, true))

  // The end of a job adds a button.
  if each(false, true) {
    strip_four_trees(tab)
    tab.click("Stay and watch")
    expect tab.is_visible("Next hill")
  }

  tab.click("Pause")
  for (width, height) in common_windows { expect_controls_to_fit(tab, width, height) }
}

fn expect_controls_to_fit(tab: BrowserTab, width: Int, height: Int) {
  tab.resize(width, height)
  expect (width, height, controls_over_hill(tab)) == (width, height, [])
  boxes = tab.bounding_boxes(css("{controls}, .advice"))
  for k, box in boxes {
    expect box.x >= 0 and right_of(box) <= F64(width)
    expect box.y >= 0 and box.y + box.height <= F64(height)
    expect (width, height, boxes[..k].filter(other => other.overlaps(box))) == (width, height, [])
  }
}

fn are_at_least(tab: BrowserTab, selector: Str, width: F64, height: F64) -> Bool {
  tab.bounding_boxes(css(selector)).all(box => box.width >= width and box.height >= height)
}

test "on a sideways phone the controls fit at full size, round a hill that's 300 pixels or wider" {
  set_time_limit(12m)
  (has_touch_screen, is_over) = (each(false, true), each(false, true))
  tab = open_game(has_touch_screen: has_touch_screen)
  if is_over {
    give_up(tab)
    tab.click("Stay and watch")
  }

  tab.press("p")
  for (width, height) in sideways_phones[..] + [(700, 360), (700, 400), (701, 360), (844, 410)] {
    expect_controls_to_fit(tab, width, height)
    wait(200ms)
    whole = whole_hill(tab)
    expect tab.is_disabled("Show all") and whole.canvas.width / whole.across * 52 >= 300
    expect tab.bounding_boxes(css(".figure, .purse"))
      .all(box => is_within(box, tab.bounding_box(css(".job"))))

    side = if has_touch_screen { 44.0 } else { 32.0 }
    expect are_at_least(tab, ".controls .icon", side, side)
    expect are_at_least(tab, ".controls button:not(.icon)", 108, side)
    expect are_at_least(tab, ".zoomable-buttons button", 32, 32)
    card_width = if width > 700 { F64(width - 54) / 4 } else { F64(width - 32) / 2 }
    expect are_at_least(tab, "button.herd", card_width, 74)
  }
}

const sideways_phones = [(780, 390), (740, 360), (667, 375), (640, 360)]

test "a sideways phone shows the whole hill, and after a job a tap opens the help and the menu" {
  set_time_limit(12m)
  (width, height) = each(sideways_phones)
  tab = open_game(has_touch_screen: true, width: width, height: height)
  whole = whole_hill(tab)
  expect tab.is_disabled("Show all") and controls_over_hill(tab) == []
  for wall in [vec2(-0.9, 10), vec2(52.9, 10)] {
    (x, y) = whole.pixel(wall, height: 0.3)
    expect is_stone(tab.color_at(css("canvas"), x, y))
  }

  twin = twin_at_opening()
  for tree in twin.plots_with(:apple) {
    expect shows_apple(tab, whole.pixel(root_of(tree), height: 2.4))
  }

  // A goat is only a few pixels across here, so each herd is looked for, and not each goat.
  for breed in Breed.all {
    expect twin.bodies.any(body => {
      body.who.breed == breed
        and whole.colors(tab, body.walker.at, 0.7).any(c => is_coat_of(breed, c))
    })
  }

  give_up(tab)
  tab.click("Stay and watch")
  for (button, opened) in [("How to play", ".help"), ("Menu", "[role=menu]")] {
    box = tab.bounding_box(button)
    tab.finger_down(button, box.width / 2, box.height / 2)
    tab.finger_up()
    expect tab.is_visible(css(opened))
    tab.press("escape")
  }
}

test "the bill's stars and buttons are all in sight on a phone that's held sideways" {
  set_time_limit(12m)
  tab = open_game()
  strip_four_trees(tab)
  tab.resize(780, 390)
  bill = tab.bounding_box(css(".bill"))
  boxes = tab.bounding_boxes(css(".stars > *, .bill .row button"))
  expect boxes.size == 5
  for box in boxes {
    expect box.y >= bill.y and box.y + box.height <= bill.y + bill.height
  }
}

test "in any common window the market's till is in sight, and no goat's line is cut off" {
  set_time_limit(12m)
  tab = open_saved(career_after([cleared_job(-1230)], largest_flock()))

  // This gives it every reason to refuse.
  for breed in ["Toggenburg", "Saanen", "Bagot", "Guernsey"] { tab.click("One more fresh {breed}") }
  for (width, height) in common_windows {
    tab.resize(width, height)
    window = BoundingBox { x: 0, y: 0, width: F64(width), height: F64(height) }
    boxes = tab.bounding_boxes(
      css(".sign, .market nav button, .stalls, .till button, .till dl, #refusals")
    )
    for k, box in boxes {
      expect (width, height, k, is_within(box, window)) == (width, height, k, true)
      expect (width, height, boxes[..k].filter(other => other.overlaps(box))) == (width, height, [])
    }

    expect tab.bounding_box(css(".stalls")).height > 280
    expect not tab.overflows_horizontally(css(".stalls"))
    for breed in Breed.all {
      expect not tab.overflows_horizontally(css(".pen.{breed.name} .data-table"))
    }

    // The Guernseys all have an apple after their names.
    first_cell = tab.bounding_box(css(".pen.guernsey thead th:first-child"))
    for mark in tab.bounding_boxes(css(".pen.guernsey .raider")) {
      expect right_of(mark) <= right_of(first_cell) + 4 and mark.width > 12
    }
  }
}

test "a given-up job's bill and the ledger fit a desktop, and a phone that's held either way" {
  set_time_limit(12m)
  var career = career_after([cleared_job(560), cleared_job(560)], largest_flock())
  var market = market_of(career)
  for breed in Breed.all {
    for _ in 0..breed.head_count { replace_one(edit market, breed) }
  }

  market.buy_pots(5)
  expect career.set_off(market)
  for (width, height) in three_windows {
    tab = open_saved(career)
    tab.resize(width, height)
    give_up(tab)
    bill = tab.bounding_box(css(".bill"))
    expect tab.bounding_boxes(css(".bill > :not(.toasts)")).all(box => is_within(box, bill))
    tab.click("Stay and watch")

    tab.press("l")
    expect tab.is_visible("23 fresh goats, 5 pots")
    expect not tab.overflows_horizontally(css(".ledger .data-table"))
    expect is_within(tab.bounding_box(css(".ledger .data-table")), tab.bounding_box(css(".ledger")))
    tab.close()
  }
}

const widest_name = "WWWWWWWWWWWW"

// Every name keeps to its own cell.
fn are_names_in_cells(tab: BrowserTab, table: Str) -> Bool {
  cells = tab.bounding_boxes(css("{table} tr > :has(.name:not(:empty))"))
  names = tab.bounding_boxes(css("{table} .name:not(:empty)"))
  cells.size == names.size and every k, name in names { is_within(name, cells[k]) }
}

test "an older save opens as it was, and the widest name covers no liking in the book or market" {
  set_time_limit(12m)
  tab = open_saved_text(old_save.join(""))
  expect notices(tab) == [] and purse(tab) == "£440" and till(tab) == ["£0", "£440", "6"]
  expect ledger_lines(tab) == ["Hill 1|★★☆|£530", "1 pot||−£40", "Hill 2|☆☆☆|−£50"]
  expect tab.texts(css(".goat .name")) == World(1).bodies.map(body => body.who.name)

  tab.click("Set off")
  rename(tab, "Honey", widest_name)
  for (width, height) in three_windows {
    tab.resize(width, height)
    tab.press("b")
    expect are_names_in_cells(tab, ".book")

    // Her name stays put while each of her likings is scrolled out from under it.
    row = ".book tr:has([aria-label='Rename {widest_name}'])"
    expect tab.texts(css("{row} .badge")) == ["65", "55", "81"]
    for column in 4..=9 {
      (pinned, cell) = (css("{row} > :first-child"), css("{row} > :nth-child({column})"))
      distance = tab.bounding_box(cell).x - right_of(tab.bounding_box(pinned))
      tab.scroll_by(css(".book .data-table"), distance, 0)
      expect tab.bounding_box(cell).x >= right_of(tab.bounding_box(pinned)) - 1
      expect right_of(tab.bounding_box(cell))
        <= right_of(tab.bounding_box(css(".book .data-table")))
    }

    tab.click("Close")
  }

  give_up(tab)
  tab.click("Next hill")
  for (width, height) in three_windows {
    tab.resize(width, height)
    expect tab.is_visible(widest_name) and are_names_in_cells(tab, ".pen")
    expect not tab.overflows_horizontally(css(".stalls"))
    expect not tab.overflows_horizontally(css(".pen.guernsey .data-table"))
    pen = tab.bounding_box(css(".pen.guernsey"))
    cells = tab.bounding_boxes(css(".pen tr:has([aria-label='Take {widest_name}']) > *"))
    expect cells.size == 7 and cells.all(cell => is_within(cell, pen) and cell.width > 35)
    expect is_within(tab.bounding_boxes(css(".pen.guernsey .raider"))[0], cells[0])
  }
}

test "a mother's long name keeps to its column, and the renaming form comes wholly into sight" {
  set_time_limit(12m)
  tab = open_saved(career_after([cleared_job(530)], flock_with(2)))
  for name in ["Daisy", "Ivy"] { tab.click("Take {name}") }
  tab.click("Set off")
  rename(tab, "Daisy", widest_name)
  for (width, height) in three_windows {
    tab.resize(width, height)
    tab.press("b")
    expect tab.count(css(".book .name", text: widest_name)) == 2
      and are_names_in_cells(tab, ".book")

    // Hers is the last entry, so the form opens past the foot of the table.
    tab.click("Rename Truffle")
    for _ in 0..2 {
      for frame in tab.bounding_boxes(css(".book, .book .data-table")) {
        expect is_within(tab.bounding_box(css("#name-form")), frame)
      }

      tab.type(css(name_field), "Pearl")
      tab.press("enter")
    }

    tab.click("Close")
  }
}

test "each layout leaves the hill just this much of the window" {
  set_time_limit(12m)
  has_touch_screen = each(false, true)
  tab = open_game(has_touch_screen: has_touch_screen)
  for (window, with_finger, with_mouse) in [
    ((1280, 800), (1280.0, 680.0), (1280.0, 680.0)),
    ((390, 780), (390.0, 562.0), (390.0, 562.0)),
    ((1024, 600), (768.0, 480.0), (1024.0, 480.0)),
    ((780, 390), (488.0, 270.0), (524.0, 270.0)),
    ((740, 360), (448.0, 240.0), (484.0, 240.0)),
    ((667, 375), (375.0, 183.0), (375.0, 183.0)),
    ((640, 360), (348.0, 168.0), (348.0, 168.0)),
  ] {
    tab.resize(window.0, window.1)
    canvas = tab.bounding_box(css("canvas"))
    expected = if has_touch_screen { with_finger } else { with_mouse }
    expect (window, (canvas.width, canvas.height)) == (window, expected)
  }
}
