// The rules for names: which the game gives to a newcomer, and what the player may call a goat.
import unicode
import ./breed { Breed }
import ./family { most_goats }
import ./identity { Identity }

// Names are compared by how they read. These characters have no width, and an accent can be typed
// with its letter or after it.
fn reading_of(name: Str) -> Text {
  var visible = ""
  for c in name.chars {
    if c is not '\u{200b}'..='\u{200d}' | '\u{2060}' | '\u{feff}' { visible.push_char(c) }
  }

  unicode.nfc(unicode.trim(visible))
}

// ## Newcomers

pub const names: List<Text> = [
  "Mabel", "Hazel", "Nutmeg", "Truffle", "Daisy", "Pearl", "Snowdrop", "Blanche", "Ivy", "Dora",
  "Tilly", "Marge", "Magpie", "Domino", "Sloe", "Inky", "Juniper", "Honey", "Pippin", "Saffron",
  "Biscuit", "Marigold", "Toffee", "Button", "Sprout", "Pickle", "Midge", "Fig", "Bean", "Wren",
  "Pebble", "Moss", "Crumb", "Tansy", "Poppy", "Olive", "Nib", "Fern", "Dot", "Barley", "Willow",
  "Myrtle", "Sorrel", "Ginger", "Pansy", "Bonnie", "Maud", "Peggy", "Flossie", "Hattie", "Acorn",
  "Conker", "Damson", "Muffin", "Treacle", "Lark", "Linnet", "Posy", "Twig", "Winnie", "Agnes",
  "Bluebell", "Caraway", "Cherry", "Cobweb", "Comfrey", "Cowslip", "Crumpet", "Dimple", "Edith",
  "Elsie", "Fennel", "Freda", "Gertie", "Heather", "Holly", "Iris", "Jessie", "Kitty", "Lottie",
  "Mallow", "Maple", "Millie", "Minnow", "Nancy", "Nettle", "Parsley", "Plum", "Primrose", "Quince",
  "Rosie", "Rowan", "Sage", "Teasel", "Violet", "Yarrow", "Amber", "Aster", "Betsy", "Birdie",
  "Briar", "Bunty", "Campion", "Celia", "Clara", "Cocoa", "Custard", "Dolly", "Dulcie", "Effie",
  "Ember", "Enid", "Flora", "Fudge", "Greta", "Hetty", "Laurel", "Lilac", "Mavis", "Meadow",
  "Molly", "Nell", "Opal", "Patch", "Polly", "Robin", "Ruby", "Sukey", "Thimble", "Tulip", "Vera",
]

// Each goat at a market may have a birth name too, and a mother who isn't there, and every place
// may get a fresh goat.
expect Set.of(names).size >= 3 * most_goats + Breed.all.sum(breed => breed.head_count)

// The first name on the list that none of these goats has any claim to. A retired mother's isn't
// given out while a daughter's entry still mentions her. Nor is a renamed goat's birth name, or
// renaming her would change what the next kid is called, and so its build.
pub fn unused_name(goats: [Identity]) -> Text {
  claim every who in goats {
    reading_of(who.name) != reading_of(result)
      and (if who.birth_name is some(name) { reading_of(name) != reading_of(result) })
      and (if who.mother is some(mother) { reading_of(mother) != reading_of(result) })
  }

  in_use = goats.map(who => who.name)
    + goats.filter_map(who => who.birth_name)
    + goats.filter_map(who => who.mother)
  readings = in_use.map(name => reading_of(name))
  names.first_where(name => not readings.has(reading_of(name))) else panic("No names are left.")
}

// ## Renaming

pub const most_characters = 12

pub type Refusal = empty | too_long | another_goats | retired_mothers

pub spec fn is_usable(name: Str, present: Str, goats: [Identity]) -> Bool {
  reading_of(name) != "" and unicode.grapheme_count(name) <= 12 and every who in goats {
    (who.name == present or reading_of(who.name) != reading_of(name))
      and if who.mother is some(mother) {
        mother == present or reading_of(mother) != reading_of(name)
      }
  }
}

// Why the goat that's now called `present` can't change it to `name`. A kid finds its mother by
// name, so no name in the herd book may come to mean two goats.
pub fn refusal_of(name: Str, present: Str, goats: [Identity]) -> Refusal? {
  claim (result is none) == is_usable(name, present, goats)

  if reading_of(name).is_empty() { return :empty }
  if unicode.grapheme_count(name) > most_characters { return :too_long }
  if goats.any(who => is_taken_by(who.name, name, present)) { return :another_goats }
  if goats.any(who => who.mother is some(mother) and is_taken_by(mother, name, present)) {
    return :retired_mothers
  }

  none
}

fn is_taken_by(listed: Str, name: Str, present: Str) -> Bool {
  listed != present and reading_of(listed) == reading_of(name)
}

// A goat's entry once `present` has become `name`, whether that's her own name or her mother's.
pub fn after_renaming(who: Identity, present: Str, name: Str) -> Identity {
  mother = if who.mother == present { some(Text(name)) } else { who.mother }
  if who.name != present { return Identity { ..who, mother } }
  Identity { ..who, name, birth_name: who.birth_name else who.name, mother }
}
