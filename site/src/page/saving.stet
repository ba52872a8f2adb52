// Keeps the career in the browser.
import json { Json }
import ../life/career { Career }

pub const key = "goats-for-hire"

data SavedGame { career: Career }

SavedGame is Json { is_saved = true }

pub fn encode(career: Career) -> Text { json.encode(SavedGame { career }) }

// It's none if the text is damaged, or breaks a `where` or a claim of any type in a Career.
pub fn decode(text: Str) -> Career? { json.try_decode<SavedGame>(text)?.career }

// What this tab last read or wrote.
var known_text = Storage.get(:local, key)

// It's none if what's saved can't be used.
pub fn saved_career() -> Career? { decode(@known_text else return Career()) }

// Returns false if the browser wouldn't keep it.
pub fn save(career: Career) -> Bool {
  text = encode(career)
  if not Storage.set(:local, key, text) { return false }
  @known_text = text
  true
}
