// What the player may call a goat.
import unicode
import ./body { Body }

pub const most_characters = 12

pub type Refusal = empty | too_long | another_goats | retired_mothers

pub spec fn is_usable(name: Str, present: Str, bodies: [Body]) -> Bool {
  name != "" and unicode.grapheme_count(name) <= 12 and every body in bodies {
    (body.name == present or unicode.nfc(body.name) != unicode.nfc(name))
      and if body.mother is some(mother) {
        mother == present or unicode.nfc(mother) != unicode.nfc(name)
      }
  }
}

// Why the goat that's now called `present` can't change it to `name`. A kid finds its mother by
// name, so no name in the herd book may come to mean two goats.
pub fn refusal_of(name: Str, present: Str, bodies: [Body]) -> Refusal? {
  claim (result is none) == is_usable(name, present, bodies)

  if name.is_empty() { return :empty }
  if unicode.grapheme_count(name) > most_characters { return :too_long }
  if bodies.any(body => is_taken_by(body.name, name, present)) { return :another_goats }
  if bodies.any(body => body.mother is some(mother) and is_taken_by(mother, name, present)) {
    return :retired_mothers
  }

  none
}

// An accent can be typed with its letter or after it, and it's the same name either way.
fn is_taken_by(listed: Str, name: Str, present: Str) -> Bool {
  listed != present and unicode.nfc(listed) == unicode.nfc(name)
}
