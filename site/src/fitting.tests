// These tests check that what a player needs is in sight, in windows of several sizes.
import test_tabs { BoundingBox, BrowserTab, css, open_tab, wait }
import ./life/world { World }
import ./looking { open_game }

with test_tabs

fn right_of(box: BoundingBox) -> F64 { box.x + box.width }

fn shows_every_column(tab: BrowserTab) -> Bool {
  frame = tab.bounding_box(css(".book .data-table"))
  tab.bounding_boxes(css(".book thead th"))
    .all(box => { box.x >= frame.x and right_of(box) <= right_of(frame) + 0.5 })
}

test "at 1280×800 the herd book shows all ten columns, before and after kids are born" {
  set_time_limit(12m)
  tab = open_game(width: 1280, height: 800)
  tab.click("Fast forward")
  for goats in [23, 25] {
    tab.click("Herd book")
    expect tab.attribute(css(".book table"), "aria-rowcount") == "{goats + 1}"
    expect tab.count(css(".book thead th")) == 10 and shows_every_column(tab)
    expect not tab.overflows_horizontally(css(".book .data-table"))

    world = World(1)
    id = world.bodies.find_where(body => body.name == "Honey") else panic("There's no Honey.")
    honey = tab.texts(css(".book tbody tr > *")).chunks(10).first_where(row => row[0] == "Honey")
      else panic("Honey isn't in the book.")
    expect honey[8] == "{world.pasture.goats[id].taste(:apple).liking()}"
    tab.click("Close")
    if goats == 23 { wait(23s) }
  }
}

test "in a window of any width, the herd book shows every column or says that there are more" {
  set_time_limit(12m)
  tab = open_tab("/")
  tab.click("Herd book")
  for width in 320..=1520 by 40 {
    tab.resize(width, 800)
    wait(100ms)
    has_hint = tab.is_visible("Scroll sideways for more columns")
    expect (width, has_hint) == (width, tab.overflows_horizontally(css(".book .data-table")))
    expect has_hint or shows_every_column(tab)
  }

  tab.resize(390, 780)
  tab.scroll_by(css(".book .data-table"), 2000, 0)
  last = tab.bounding_box(css(".book thead th:last-child"))
  expect right_of(last) <= right_of(tab.bounding_box(css(".book")))
}
