import ./body { Body }
import ./family
import ./flock { Flock }
import ./market { Market, flock_with, largest_flock }
import ./world { World, bear_kid, next_hillside, run_for }

pub fn id_of(world: World, name: Str) -> Size {
  world.bodies.find_where(body => body.who.name == name) else panic("There's no {name}.")
}

// Daisy has retired, but her kid Button is here, and so are Pearl and her kid Sprout.
fn second_hill() -> World {
  var market = Market(flock_with(2), 2)
  market.tick("Pearl", true)
  market.tick("Ivy", false)
  World.arrive(2, market.leavers())
}

test "a name loses the spaces at its ends, and is otherwise kept as it was typed" {
  (typed, name) = each(
    ("  Old Meg ", "Old Meg"),
    ("\u{a0}\tOld  Meg\u{3000}", "Old  Meg"),
    ("X", "X"),
    ("Zoë", "Zoë"),
    ("<b>Bo</b>", "<b>Bo</b>"),
    ("  Wilhelmina B  ", "Wilhelmina B"),
    ("mabel", "mabel"),
  )

  var world = World(1)
  expect world.rename(1, typed) is none and world.bodies[1].who.name == name
}

test "an accented letter or an emoji is one character, however it's typed" {
  character = each("W", "ë", "e\u{308}", "山", "🐐", "🇬🇬", "👩\u{200d}🌾")
  var world = World(1)
  expect world.rename(1, character.repeat(12)) is none
  expect world.rename(1, character.repeat(13)) == Refusal.too_long
  expect world.bodies[1].who.name == character.repeat(12)
}

test "a refused name changes nothing" {
  (typed, refusal) = each(
    ("", Refusal.empty),
    ("   ", :empty),
    ("Wilhelmina II", :too_long),
    (" Mabel ", :another_goats),
    ("Pearl", :another_goats),
    ("Zoe\u{308}", :another_goats),
    ("Daisy", :retired_mothers),
  )

  var world = second_hill()
  expect world.rename(id_of(world, "Hazel"), "Zoë") is none
  before = copy world.bodies
  expect world.rename(id_of(world, "Button"), typed) == refusal and world.bodies == before
}

test "a mother can be given her present name, however it's typed" {
  var world = second_hill()
  (pearl, before) = (id_of(world, "Pearl"), copy world.bodies)
  expect world.rename(pearl, " Pearl ") is none and world.bodies == before
  expect world.rename(pearl, "Zoë") is none and world.rename(pearl, "Zoe\u{308}") is none
}

test "a name is free once its goat has given it up, or has retired and left no kid" {
  var world = second_hill()
  (pearl, sprout) = (id_of(world, "Pearl"), id_of(world, "Sprout"))
  expect world.rename(pearl, "Ivy") is none and world.rename(sprout, "Pearl") is none
  expect (world.bodies[sprout].who.name, world.bodies[sprout].who.mother) == ("Pearl", "Ivy")
}

test "a kid keeps to her renamed mother until she's grown, on this hill and the next" {
  var world = World(1)
  run_for(edit world, 46)
  mother = id_of(world, world.bodies[23].who.mother else panic("The kid has no mother."))
  expect world.rename(mother, "Duchess") is none and world.bodies[23].who.mother == "Duchess"

  next = next_hillside(world, 2)
  expect family.guardian_of(next.bodies[id_of(next, "Button")], next.bodies)?.who.name == "Duchess"
  while not world.bodies[23].who.is_grown() {
    expect family.guardian_of(world.bodies[23], world.bodies)?.id == mother
    run_for(edit world, 1)
  }
}

test "no kid or fresh goat is given a name that I've used, or a renamed goat's birth name" {
  var world = World(1)
  expect world.rename(0, "Queenie") is none and world.rename(0, "Button") is none
  expect Market(world.flock(), 2).lots[23].member.who.name == "Sprout"
  run_for(edit world, 46)
  expect world.bodies[23].who.name == "Sprout"
}

test "there are names for all 23 fresh goats, even if I've used up as many as I can" {
  var members = copy largest_flock().members
  for k, edit member in members { member.who.birth_name = names[72 + k] }
  expect Set.of(Market(Flock(members, 0), 2).lots.map(lot => lot.member.who.name)).size == 36 + 23
}

// Its names are replaced by the numbers of the goats that they mean.
fn nameless(world: World) -> List<(Body, Size?)> {
  world.bodies.map(
    body => (
      Body { ..body, who: Identity { ..body.who, name: "", birth_name: none, mother: none } },
      world.bodies.find_where(other => body.who.mother == other.who.name),
    )
  )
}

// The names are from the game's own list, so that many clash with a goat's or with the next kid's.
test "whatever I call my goats, they do just what they would have, on this hill and the next" (
  renamings: [[(u8, u8); 8]; 3],
) {
  set_time_limit(120s)
  var plain = World(1), renamed = World(1)
  for turn, choices in renamings {
    for (goat, name) in choices {
      _ = renamed.rename(goat % renamed.bodies.size, names[name % 48])
    }

    if turn == 1 {
      (plain, renamed) = (next_hillside(plain, 2), next_hillside(renamed, 2))
    }

    for _ in 0..2 {
      bear_kid(edit plain)
      bear_kid(edit renamed)
    }

    run_for(edit plain, 1)
    run_for(edit renamed, 1)
    expect nameless(renamed) == nameless(plain) and renamed.pasture == plain.pasture
  }
}

const unseen = ['\u{200b}', '\u{200c}', '\u{200d}', '\u{2060}', '\u{feff}']

// Each of `places` puts one that can't be seen among the letters, or round a space at either end.
fn disguised(name: Str, places: [u8]) -> Text {
  var letters = List<Text>()
  for letter in " {name} ".chars { letters.push("{letter}") }
  for place in places {
    letters.insert(place / 5 % (letters.size + 1), "{unseen[place % 5]}")
  }

  letters.join("")
}

test "characters that can't be seen never make an empty or taken name usable" (places: [u8; 3]) {
  (name, refusal) = each(
    ("", Refusal.empty),
    ("Mabel", :another_goats),
    ("Zoe\u{308}", :another_goats),
    ("Daisy", :retired_mothers),
  )

  var world = second_hill()
  expect world.rename(id_of(world, "Hazel"), "Zoë") is none
  expect world.rename(id_of(world, "Button"), disguised(name, places)) == refusal
}

test "a name with such characters is kept as typed, and no other goat is then given it without" (
  places: [u8; 3],
) {
  // It's the name that the next kid or fresh goat would get.
  typed = disguised("Button", places)
  var world = World(1)
  expect world.rename(0, typed) is none and world.bodies[0].who.name == unicode.trim(typed)
  expect world.rename(1, "Button") == Refusal.another_goats
  expect Market(world.flock(), 2).lots[23].member.who.name == "Sprout"
  bear_kid(edit world)
  expect world.bodies[23].who.name == "Sprout"
}

test "nor is a newcomer given the name of a retired mother who had such characters in hers" {
  var members = copy second_hill().flock().members
  members[0].who.mother = "Pickle\u{200b}"
  expect Market(Flock(members, 0), 2).lots.all(lot => lot.member.who.name != "Pickle")
  var world = World.arrive(2, Flock(members, 0))
  for _ in 0..4 { bear_kid(edit world) }
  expect world.bodies.size == 27 and world.bodies.all(body => body.who.name != "Pickle")
}
