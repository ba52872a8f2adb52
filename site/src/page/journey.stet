// The steps from hill to market to hill, and what the page does at each.
import widgets/dialog
import ../life/career { Career }
import ../life/market { Market }
import ../rules/job { forfeit }
import ./game
import ./keeping
import ./press
import ./settings

// Takes a census, and first brings the bill if the job has just ended.
pub fn take_stock() {
  if game.has_job_just_ended() {
    game.end_job()
    keeping.save()
    settings.open(:bill)
  }

  game.take_census()
}

pub fn go_to_market() {
  game.end_job()
  arrive()
  keeping.save()
}

pub fn set_off(choices: Market) {
  if not game.set_off(choices) { return }
  arrive()
  keeping.save()
}

// All is as it would be if the page had just opened on this career.
pub fn begin(career: Career) {
  game.replace_career(career)
  settings.reset_outlook()
  arrive()
}

fn arrive() {
  game.arrive()
  settings.reset_switches()
  press.end()
}

// ## Steps that need a yes

pub action ask_to_give_up() {
  skip if running

  is_sure = await dialog.confirm(
    "Give up this job?",
    detail: "It's billed as the books stand, less a £{forfeit} forfeit, and earns no stars.",
    accept: "Give up",
    is_destructive: true,
  )
  if not is_sure { return }
  game.give_up()
  take_stock()
}

pub action ask_to_start_over() {
  skip if running

  is_sure = await dialog.confirm(
    "Start over?",
    detail: "This erases your purse, your ledger and all that your goats have learned.",
    accept: "Erase it all",
    is_destructive: true,
  )
  if not is_sure { return }
  begin(Career())
  keeping.erase()
}

pub fn is_asking() -> Bool { ask_to_give_up.running or ask_to_start_over.running }

pub fn stop_asking() {
  ask_to_give_up.stop()
  ask_to_start_over.stop()
}
