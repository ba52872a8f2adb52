// These tests rename goats in the herd book.
import test_tabs { BrowserTab, css, open_tab, wait }
import ./helpers/looking { colors_near }
import ./helpers/opening { open_game, open_saved, open_saved_text, play_for, twin_at_opening }
import ./helpers/steps { give_up, name_field, rename, tab_to }
import ./helpers/texts { herd_book, is_stopped, notices, purse }
import ./life/career { on_second_hill, world_of }
import ./life/world { World, run_for }
import ./page/saving { old_save }

with test_tabs

fn names(tab: BrowserTab) -> List<Text> { tab.texts(css(".goat-name")) }

fn refusal(tab: BrowserTab) -> Text { tab.texts(css("#name-refusal")).join("") }

test "renaming Mabel changes her name in the book, and nothing else there or on the hill" {
  set_time_limit(12m)
  tab = open_game()
  tab.press("p")
  play_for(tab, 2s)
  mabel = twin_at_opening().bodies[0].walker.at
  outline = [F32(0), 0.5, 1, 1.5].map(height => colors_near(tab, mabel, height))
  before = herd_book(tab)

  rename(tab, "Mabel", "Queenie")
  after = herd_book(tab)
  expect after.has("Queenie|Toggenburgs||52|82|||-83||0")
  expect after == before.map(line => line.replace("Mabel", "Queenie"))
  play_for(tab, 0s)
  expect [F32(0), 0.5, 1, 1.5].map(height => colors_near(tab, mabel, height)) == outline
}

test "a name is trimmed and shown as typed, or else refused with a reason and left to correct" {
  tab = open_tab("/")
  tab.click("Herd book")
  var present = "Hazel"
  for typed in ["  Old Meg ", "Zoë", "<b>Bo</b>", "Wilhelmina B", "Wilhelmina B"] {
    tab.click("Rename {present}")
    expect tab.value("New name for {present}") == present
    tab.type(css(name_field), typed)
    tab.press("enter")
    present = typed.trim()
    expect names(tab)[20] == present and tab.count(css("form")) == 0
  }

  before = names(tab)
  for (typed, reason) in [
    ("Wilhelmina II", "A name can have at most 12 characters."),
    ("", "She needs a name."),
    ("   ", "She needs a name."),
    ("Mabel", "Another goat has that name."),
  ] {
    tab.click("Rename Wilhelmina B")
    expect refusal(tab) == "" and tab.value(css(name_field)) == "Wilhelmina B"
    tab.type(css(name_field), typed)
    tab.click("Save")
    expect refusal(tab) == reason
      and tab.value(css(name_field)) == typed
      and tab.is_focused(css(name_field))
    tab.click("Cancel")
    expect names(tab) == before and tab.is_focused("Rename Wilhelmina B")
  }
}

fn press_keys(tab: BrowserTab, text: Str) {
  for key in text.chars {
    tab.press(if key == ' ' { "space" } else { "{key}" })
  }
}

test "the keyboard alone can rename a goat or cancel, and typing sets off no shortcut" {
  set_time_limit(12m)
  name = each("pebble flew?", "wep4+f")
  tab = open_game()
  before = (tab.screen(), herd_book(tab))
  tab.press("b")
  tab_to(tab, "Rename Daisy")
  for (last_key, her_name) in [("escape", "Daisy"), ("enter", name)] {
    tab.press("enter")
    press_keys(tab, name)
    expect tab.value(css(name_field)) == name
    tab.press(last_key)
    expect tab.count(css("dialog")) == 1 and tab.is_focused("Rename {her_name}")
  }

  tab.press("escape")
  expect tab.screen() == before.0
  expect herd_book(tab) == before.1.map(line => line.replace("Daisy", name))
}

test "a name that's typed is dropped by Escape anywhere in the book, by Close or by another pencil" {
  set_time_limit(12m)
  tab = open_tab("/")
  tab.resize(1280, 800)
  before = herd_book(tab)
  tab.press("b")
  for target in ["Save", "Cancel", "Rename Pearl", "Close"] {
    tab.click("Rename Daisy")
    tab.type(css(name_field), "Buttercup")
    tab.press_in(target, "escape")
    expect tab.is_focused("Rename Daisy")
  }

  for present in ["Daisy", "Pearl"] {
    tab.click("Rename {present}")
    expect tab.value(css(name_field)) == present
    tab.type(css(name_field), "Buttercup")
  }

  tab.click("Close")
  expect herd_book(tab) == before
}

test "in a book that's sorted by name, the focus follows a renamed goat to her new place" {
  tab = open_tab("/")
  tab.resize(780, 390)
  tab.click("Herd book")
  tab.click("Goat")
  tab.click("Rename Biscuit")
  tab.type(css(name_field), "Zelda")
  tab.press("enter")
  expect names(tab).last() == "Zelda" and tab.is_focused("Rename Zelda")
}

// That's in fast forward, rounded up to whole frames so that the page keeps in step with its twin.
const between_births = 11300ms

fn news(tab: BrowserTab) -> List<Text> { tab.texts(css(".toast > :first-child")) }

test "a renamed mother has her new name in her kid's entry and in later news, and that isn't news" {
  set_time_limit(12m)

  // The twin finds the first goat to bear twice, and the births at which she does.
  var twin = world_of(on_second_hill())
  run_for(edit twin, 600)
  kids = twin.bodies[23..]
  second = kids.find_where(
    kid => twin.bodies[23..kid.id].any(elder => elder.who.mother == kid.who.mother)
  ) else panic("No goat bears twice.")
  mother = kids[second].who.mother else panic("The kid has no mother.")
  first = kids.find_where(kid => kid.who.mother == mother) else panic("There's no first kid.")

  tab = open_game(saved: on_second_hill())
  tab.click("Fast forward")
  wait(between_births * (first + 1))
  told = news(tab)
  expect told.has("{kids[first].who.name} is born, with {mother}'s tastes.")
  rename(tab, mother, "Duchess")
  expect herd_book(tab).any(line => {
    line.starts_with("{kids[first].who.name}|{kids[first].who.breed.label}|Duchess|")
  })

  wait(500ms)
  expect news(tab).all(story => told.has(story))
  wait(between_births * (second - first))
  expect news(tab).has("{kids[second].who.name} is born, with Duchess's tastes.")
}

fn at_market(tab: BrowserTab) -> List<Text> { tab.texts(css(".goat .name")) }

test "names that are given during a job or after it reach the market and the next two hills" {
  set_time_limit(12m)
  tab = open_tab("/")
  rename(tab, "Mabel", "Queenie")
  give_up(tab)
  tab.click("Stay and watch")
  rename(tab, "Daisy", "Buttercup")
  expect purse(tab) == "−£50"

  for hill in 2..=3 {
    tab.click("Next hill")
    before = at_market(tab)
    tab.reload()
    expect at_market(tab) == before and (before[0], before[4]) == ("Queenie", "Buttercup")

    tab.click("Set off")
    book = herd_book(tab)
    expect book.has("Queenie|Toggenburgs||52|82|||-83||0")
    expect book.has("Buttercup|Saanens||42||||||0")

    career = saving.decode(tab.stored(:local, saving.key) else "") else panic("It isn't saved.")
    expect world_of(career).pasture.plants == World(hill).pasture.plants
    give_up(tab)
  }

  expect World(3).pasture.plants != World(2).pasture.plants
}

test "renaming isn't a save, so it stops no other tab, and a reload undoes it until the job ends" {
  set_time_limit(12m)
  tab = open_tab("/")
  rename(tab, "Mabel", "Queenie")
  give_up(tab)
  tab.click("Next hill")
  tab.click("Set off")

  (other, saved) = (open_tab("/"), tab.stored(:local, saving.key))
  rename(tab, "Queenie", "Bess")
  expect not is_stopped(other) and tab.stored(:local, saving.key) == saved

  tab.reload()
  rename(tab, "Queenie", "Bess")
  give_up(tab)
  expect is_stopped(other)
  tab.reload()
  expect at_market(tab)[0] == "Bess"
}

test "a retired mother keeps her name in her kid's entry, and no other goat can take it" {
  set_time_limit(12m)
  tab = open_saved(on_second_hill())
  tab.press("b")
  tab.click("Rename Button")
  tab.type(css(name_field), "Daisy")
  tab.press("enter")
  expect refusal(tab) == "A retired mother in this book has that name."
  tab.click("Close")
  expect herd_book(tab).any(line => line.starts_with("Button|Saanens|Daisy|"))
}

test "a name that would be invisible, or another goat's but for what's invisible, is refused" {
  tab = open_tab("/")
  tab.click("Herd book")
  before = names(tab)
  for (typed, reason) in [
    ("\u{200b}", "She needs a name."),
    ("\u{200b} \u{200b}", "She needs a name."),
    ("Mabel\u{200b}", "Another goat has that name."),
    ("Ma\u{2060}bel", "Another goat has that name."),
  ] {
    tab.click("Rename Hazel")
    tab.type(css(name_field), typed)
    tab.click("Save")
    expect refusal(tab) == reason
    tab.click("Cancel")
    expect names(tab) == before
  }

  farmer = "\u{1f469}\u{200d}\u{1f33e}"
  tab.click("Close")
  rename(tab, "Hazel", farmer)
  tab.press("b")
  expect names(tab)[20] == farmer
}

test "a game that was saved with such names opens with them, and either goat can be renamed" {
  set_time_limit(12m)
  (blank, double) = ("\u{200b}", "Mabel\u{200b}")
  tab = open_saved_text(old_save.join("").replace("Hazel", blank).replace("Nutmeg", double))
  expect notices(tab) == [] and at_market(tab)[..3] == ["Mabel", blank, double]

  tab.click("Set off")
  tab.press("b")
  for (id, name) in [(1, "Bess"), (2, "Nell")] {
    tab.click(css("#rename-{id}"))
    tab.type(css(name_field), name)
    tab.press("enter")
  }

  expect names(tab)[19..] == ["Mabel", "Bess", "Nell", "Truffle"]
}

test "a renamed goat is saved in just these words, and the market offers the same fresh goats" {
  tab = open_tab("/")
  rename(tab, "Mabel", "Queenie")
  give_up(tab)
  tab.click("Next hill")
  expect (tab.stored(:local, saving.key) else "").contains(
    `{"name":"Queenie","birth_name":"Mabel","breed":"toggenburg","growth":1,"goat":{"tastes":[{"tried":52},{"tried":82},"unknown","unknown",{"tried":-83},"unknown"],"eaten":[0,0,0,0,0,0],"recent_meals":[],"hunger":40,"caution":48}}`
  )

  for breed in ["Toggenburg", "Saanen", "Bagot", "Guernsey"] { tab.click("One more fresh {breed}") }
  expect tab.texts(css("tr:has(.fresh) > *")).chunks(7).map(cells => cells.join("|"))
    == ["Button|51|69|||-73|", "Fig|45|||||", "Olive|39||75|50|15|", "Willow|45|51||||70"]
}
