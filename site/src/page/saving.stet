// Keeps the career in the browser.
import json { Json }
import page
import ../life/career { Career }

pub const key = "goats-for-hire"

// Other tabs hear only of a text that has changed, so each save has a `stamp` of its own.
data SavedGame { stamp: Text, career: Career }

SavedGame is Json { is_saved = true }

pub fn encode(career: Career, stamp: Str = "") -> Text { json.encode(SavedGame { stamp, career }) }

// It's none if the text is damaged, or breaks a `where` or a claim of any type in a Career.
pub fn decode(text: Str) -> Career? { json.try_decode<SavedGame>(text)?.career }

pub proof fn reads_back(career: Career, stamp: Text) {
  claim decode(encode(career, stamp: stamp)) == career
}

// What this tab last read or wrote.
var known_text = Storage.get(:local, key)

// It's none if what's saved can't be used.
pub fn saved_career() -> Career? { decode(@known_text else return Career()) }

// Whether another tab has saved or started over since then.
pub fn is_overtaken() -> Bool { Storage.get(:local, key) != @known_text }

pub fn catch_up() { @known_text = Storage.get(:local, key) }

// Returns false if the browser wouldn't keep it, or it would replace another tab's game.
pub fn save(career: Career) -> Bool {
  text = encode(career, stamp: page.uuid())
  if not Storage.set_if_unchanged(:local, key, @known_text, text) { return false }
  @known_text = text
  true
}

// It saves a new game where it can, since other tabs wouldn't hear of nothing being removed.
pub fn erase() -> Bool {
  if save(Career()) { return true }
  if is_overtaken() or not Storage.set(:local, key, none) { return false }
  @known_text = none
  true
}
