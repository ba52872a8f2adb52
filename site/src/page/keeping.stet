// Keeps this tab in step with the saved game. It reports what can't be saved or read, and stops the
// tab when another has saved.
import storage
import ../life/career { Career }
import ./game
import ./journey
import ./notices
import ./saving

// Another tab has saved, so this one's game is out of date.
pub var is_stopped = false

task check_saved_game { report_if_unreadable() }

live other_tabs = storage.watch(saving.key, on.outside_change: stop_if_overtaken())

pub fn save() {
  if saving.save(game.career) { return notices.withdraw_report() }
  notices.report("The game couldn't be saved. You can play on, but a reload would lose this.")

  // A tab that was asleep may not have heard of another's save.
  stop_if_overtaken()
}

pub fn erase() {
  if saving.erase() { return notices.withdraw_report() }
  notices.report("The saved game couldn't be erased, so a reload may bring it back.")
  stop_if_overtaken()
}

// Takes up the game that another tab has saved.
pub fn load() {
  saving.catch_up()
  @is_stopped = false
  journey.begin(saving.saved_career() else Career())
  report_if_unreadable()
}

fn stop_if_overtaken() {
  if not saving.is_overtaken() { return }
  @is_stopped = true
  journey.stop_asking()
  notices.withdraw_report()
}

fn report_if_unreadable() {
  if saving.saved_career() is none {
    notices.report("The saved game couldn't be read, so a new one has begun.")
  }
}
