// What the player may call a goat.
import unicode
import ./body { Body }

pub const most_characters = 12

pub type Refusal = empty | too_long | another_goats | retired_mothers

// Names are compared by how they read. These characters have no width, and an accent can be typed
// with its letter or after it.
pub fn reading_of(name: Str) -> Text {
  var visible = ""
  for c in name.chars {
    if c is not '\u{200b}'..='\u{200d}' | '\u{2060}' | '\u{feff}' { visible.push_char(c) }
  }

  unicode.nfc(unicode.trim(visible))
}

pub spec fn is_usable(name: Str, present: Str, bodies: [Body]) -> Bool {
  reading_of(name) != "" and unicode.grapheme_count(name) <= 12 and every body in bodies {
    (body.who.name == present or reading_of(body.who.name) != reading_of(name))
      and if body.who.mother is some(mother) {
        mother == present or reading_of(mother) != reading_of(name)
      }
  }
}

// Why the goat that's now called `present` can't change it to `name`. A kid finds its mother by
// name, so no name in the herd book may come to mean two goats.
pub fn refusal_of(name: Str, present: Str, bodies: [Body]) -> Refusal? {
  claim (result is none) == is_usable(name, present, bodies)

  if reading_of(name).is_empty() { return :empty }
  if unicode.grapheme_count(name) > most_characters { return :too_long }
  if bodies.any(body => is_taken_by(body.who.name, name, present)) { return :another_goats }
  if bodies.any(body => body.who.mother is some(mother) and is_taken_by(mother, name, present)) {
    return :retired_mothers
  }

  none
}

fn is_taken_by(listed: Str, name: Str, present: Str) -> Bool {
  listed != present and reading_of(listed) == reading_of(name)
}
