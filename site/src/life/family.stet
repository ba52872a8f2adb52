// Kids, their mothers and their names.
import random { Rng }
import ../rules/goat { Goat }
import ./body { Body }
import ./breed { Breed }
import ./naming { reading_of }

pub const most_goats = 36
pub const seconds_between_births = 45.0

pub const names: List<Text> = [
  "Mabel", "Hazel", "Nutmeg", "Truffle", "Daisy", "Pearl", "Snowdrop", "Blanche", "Ivy", "Dora",
  "Tilly", "Marge", "Magpie", "Domino", "Sloe", "Inky", "Juniper", "Honey", "Pippin", "Saffron",
  "Biscuit", "Marigold", "Toffee", "Button", "Sprout", "Pickle", "Midge", "Fig", "Bean", "Wren",
  "Pebble", "Moss", "Crumb", "Tansy", "Poppy", "Olive", "Nib", "Fern", "Dot", "Barley", "Willow",
  "Myrtle", "Sorrel", "Ginger", "Pansy", "Bonnie", "Maud", "Peggy", "Flossie", "Hattie", "Acorn",
  "Conker", "Damson", "Muffin", "Treacle", "Lark", "Linnet", "Posy", "Twig", "Winnie", "Agnes",
  "Bluebell", "Caraway", "Cherry", "Cobweb", "Comfrey", "Cowslip", "Crumpet", "Dimple", "Edith",
  "Elsie", "Fennel", "Freda", "Gertie", "Heather", "Holly", "Iris", "Jessie", "Kitty", "Lottie",
  "Mallow", "Maple", "Millie", "Minnow", "Nancy", "Nettle", "Parsley", "Plum", "Primrose", "Quince",
  "Rosie", "Rowan", "Sage", "Teasel", "Violet", "Yarrow", "Amber", "Aster", "Betsy", "Birdie",
  "Briar", "Bunty", "Campion", "Celia", "Clara", "Cocoa", "Custard", "Dolly", "Dulcie", "Effie",
  "Ember", "Enid", "Flora", "Fudge", "Greta", "Hetty", "Laurel", "Lilac", "Mavis", "Meadow",
  "Molly", "Nell", "Opal", "Patch", "Polly", "Robin", "Ruby", "Sukey", "Thimble", "Tulip", "Vera",
]

// Each goat at a market may have a birth name too, and a mother who isn't there, and every place
// may get a fresh goat.
expect Set.of(names).size >= 3 * most_goats + Breed.all.sum(breed => breed.head_count)

// A retired mother's name isn't given out while a daughter's entry still mentions her. Nor is
// a renamed goat's birth name, or renaming her would change what the next kid is called, and so its
// build.
pub fn unused_name(bodies: [Body]) -> Text {
  claim every body in bodies {
    reading_of(body.who.name) != reading_of(result)
      and body.who.birth_name != result
      and if body.who.mother is some(mother) { reading_of(mother) != reading_of(result) }
  }

  name_unlike(
    bodies.map(body => body.who.name)
      + bodies.map(body => body.who.birth_name else "")
      + bodies.map(body => body.who.mother else "")
  )
}

// The first on the list that doesn't read as any of these.
pub fn name_unlike(in_use: [Text]) -> Text {
  claim every name in in_use { reading_of(name) != reading_of(result) }

  readings = in_use.map(name => reading_of(name))
  names.first_where(name => not readings.has(reading_of(name))) else panic("No names are left.")
}

// A mother has to be grown, well fed, and not still looking after her last kid.
pub spec fn may_bear(body: Body, bodies: [Body], goats: [Goat]) -> Bool {
  body.who.growth >= 1 and goats[body.id].hunger < 50 and every kid in bodies {
    if kid.who.mother == body.who.name { kid.who.growth >= 1 }
  }
}

pub fn choose_mother(bodies: [Body], goats: [Goat], edit rng: Rng) -> Body? {
  proved require every body in bodies { body.id < goats.size }
  claim (result is none)
    == (bodies.size >= 36 or not bodies.any(body => may_bear(body, bodies, goats)))
  claim if result is some(mother) {
    may_bear(mother, bodies, goats) and any body in bodies { identical(body, mother) }
  }

  if bodies.size >= most_goats { return none }
  rng.choice(bodies.filter(body => {
    body.who.is_grown()
      and goats[body.id].hunger < 50
      and bodies.all(kid => kid.who.is_grown() or kid.who.mother != body.who.name)
  }))
}

// A kid stays by its mother until it's grown.
pub fn guardian_of(kid: Body, bodies: [Body]) -> read Body? {
  if kid.who.is_grown() {
    none
  } else {
    bodies.first_where(body => kid.who.mother == body.who.name)
  }
}
