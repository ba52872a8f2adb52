// The state of the page, and all that a player can do to it.
import shading { Vec2 }
import storage
import widgets/dialog
import widgets/toasts
import ../art/camera { Camera }
import ../art/scene { goat_at }
import ../art/slope
import ../life/breed { Breed }
import ../life/career { Career }
import ../life/market { Market }
import ../life/naming
import ../life/world { World }
import ../rules/job { forfeit }
import ./census { Census }
import ./news { Reporter }
import ./saving

pub table Pace | steps_per_frame: Int {
  paused       | 0
  steady       | 1
  fast         | 4
}

// The page's dialogs. No herd can be led while one is open, so the world waits.
pub type Reading = herd_book | ledger | help | bill

pub type Device = pointer | keyboard

// What a press is for, which is settled by what's under it as it lands.
type Intent = wash(ground: Vec2) | choose(Breed) | lead(uv: Vec2)

// It keeps its `intent` until it takes hold. `bucket_at` is where it's holding the bucket, from
// (0, 0) to (1, 1) across the canvas. That's none until then, and until a press on a goat is
// dragged.
data Press { device: Device, intent: Intent? = none, bucket_at: Vec2? = none }

pub var career = saving.saved_career() else Career()

// The market as it opened, for as long as the player is there. The world is then out of use.
pub var market = @career.market()

// It counts the times that a hill or a market has been entered.
pub var arrivals = 0
pub var world = @career.world() else World(1)
pub var census = Census(@world)
var reporter = Reporter(@census)
pub var camera = Camera()
pub var chosen_herd = Breed.saanen
pub var is_washing = false
pub var is_seeing_as_herd = false
pub var reading: Reading? = none
pub var pace = Pace.steady

// Another tab has saved, so this one's game is out of date.
pub var is_stopped = false

// Only the press that's under way can lead a herd. The game may end it before its device is lifted.
var held: Press? = none

// Moves the game on by one frame.
pub fn advance(seconds: F32, aspect: F32) {
  @camera.resize(aspect)

  // A dialog can open in the middle of a press, and then the canvas may never hear it end.
  if is_waiting() { return release() }
  if @held?.bucket_at is some(uv) {
    @camera.drag(uv.map(edge_push) * seconds)
    lead_to(uv)
  }

  before = @world.time
  for _ in 0..@pace.steps_per_frame { @world.step(seconds) }
  if @world.has_chimed(before, 0.5) { take_census() }
}

fn is_waiting() -> Bool {
  @reading is not none or @is_stopped or ask_to_give_up.running or ask_to_start_over.running
}

// Holding the bucket near an edge of the canvas scrolls the view.
fn edge_push(along: F32) -> F32 {
  (max(0.1 - along, 0) - max(along - 0.9, 0)).clamp(-0.1, 0.1) * 5
}

fn take_census() {
  if @census.job.outcome() is none and @world.job.outcome() is not none {
    @career.end_job(@world)
    save()
    open(:bill)
  }

  @census = Census(@world)
  for story in @reporter.read(@census) {
    toasts.show(story.text, kind: if story.is_bad { :warning } else { :success })
  }
}

pub fn toggle_pace(pace_wanted: Pace) {
  @pace = if @pace == pace_wanted { :steady } else { pace_wanted }
}

pub fn toggle_wash() { @is_washing = not @is_washing and @world.pots_of_wash > 0 }

pub fn toggle_herd_view() { @is_seeing_as_herd = not @is_seeing_as_herd }

pub fn open(pages: Reading?) { @reading = pages }

// It isn't a save. Returns the reason if the name is refused.
pub fn rename(id: Size, typed: Str) -> naming.Refusal? {
  claim never uses Storage

  @world.rename(id, typed)
}

pub action ask_to_give_up() {
  skip if running

  is_sure = await dialog.confirm(
    "Give up this job?",
    detail: "It's billed as the books stand, less a £{forfeit} forfeit, and earns no stars.",
    accept: "Give up",
    is_destructive: true,
  )
  if not is_sure { return }
  @world.give_up()
  take_census()
}

pub fn go_to_market() {
  @career.end_job(@world)
  arrive()
  save()
}

pub fn set_off(choices: Market) {
  if not @career.set_off(choices) { return }
  arrive()
  save()
}

// Opens the career's market, or starts its job.
fn arrive() {
  @arrivals += 1
  @market = @career.market()
  if @career.world() is some(start) { @world = start }
  @census = Census(@world)
  @reporter = Reporter(@census)
  (@pace, @reading, @is_washing) = (Pace.steady, none, false)
  release()
}

pub fn choose_herd(breed: Breed) {
  // Choosing a herd never moves it. A press leads the chosen herd to whatever is under it, so
  // either the press is over, or the herd and that place are as they were.
  claim @chosen_herd == breed and World.lead never called
  claim if breed == old @chosen_herd { identical(@held, old @held) } else { @held is none }
  claim @held is none or identical(@camera, old @camera)

  if breed != @chosen_herd { release() }
  @chosen_herd = breed
  if @held is none {
    @camera.bring_into_view(slope.to_picture(@world.herd(breed).camp))
  }
}

pub fn move_view(about: Vec2, drag_by: Vec2, zoom_by: F32) {
  @camera.drag(drag_by)
  @camera.zoom_about(about, zoom_by)
}

pub fn track(uv: Vec2, step: Vec2) -> Vec2 { @camera.track(uv, step) }

// It takes over from any press that's under way, but does nothing more until it takes hold.
pub fn begin_press(device: Device, uv: Vec2) {
  claim @held?.device == device and @held?.bucket_at is none
  claim @chosen_herd == old @chosen_herd and World.lead never called

  release()
  @held = Press { device, intent: intent_at(uv) }
}

// Pressing another herd's goat chooses that herd, and pressing anywhere else leads the chosen herd
// there.
fn intent_at(uv: Vec2) -> Intent {
  at = @camera.place_of(uv)
  if @is_washing { return :wash(slope.to_ground(at)) }
  breed = goat_at(@world, at)?.breed else @chosen_herd
  if breed == @chosen_herd { :lead(uv) } else { :choose(breed) }
}

pub fn is_pressing(device: Device) -> Bool { @held?.device == device }

// Does what the press landed to do, unless that's been done.
pub fn take_hold(device: Device) {
  claim @held?.device != device or @held?.intent is none
  claim if old @held?.device == device and old @held?.intent is some(:choose(hers)) {
    @chosen_herd == hers and @held?.bucket_at is none
  }

  if not is_pressing(device) { return }
  intent = @held?.intent else return
  @held = Press { device }
  match intent {
    :wash(at) => wash_tree(at)
    :choose(breed) => @chosen_herd = breed
    :lead(uv) => hold_bucket_at(device, uv)
  }
}

// A miss leaves the brush in hand, for another try.
fn wash_tree(at: Vec2) {
  if @world.wash_tree(at) { @is_washing = false }
  take_census()
  release()
}

pub fn carry_bucket_to(device: Device, uv: Vec2) {
  take_hold(device)
  if is_pressing(device) { hold_bucket_at(device, uv) }
}

fn hold_bucket_at(device: Device, uv: Vec2) {
  // However soon a press moves, it leads no herd before it has chosen the one that it landed on.
  proved require @held?.intent is none

  @held = Press { device, bucket_at: uv }
  lead_to(uv)
}

fn lead_to(uv: Vec2) {
  @world.lead(@chosen_herd, slope.to_ground(@camera.place_of(uv)))
}

pub fn end_press(device: Device) {
  if is_pressing(device) { release() }
}

// Ends any press, and puts the bucket down. A herd that was being led goes on to where it was.
pub fn release() {
  @held = none
  @world.put_down_bucket()
}

// ## Saving

task check_saved_game { report_if_unreadable() }

live other_tabs = storage.watch(saving.key, on.outside_change: stop_if_overtaken())

fn save() {
  if saving.save(@career) { return report.stop() }
  report("The game couldn't be saved. You can play on, but a reload would lose this.")

  // A tab that was asleep may not have heard of another's save.
  stop_if_overtaken()
}

fn stop_if_overtaken() {
  if not saving.is_overtaken() { return }
  @is_stopped = true
  ask_to_give_up.stop()
  ask_to_start_over.stop()
  report.stop()
}

pub fn load() {
  saving.catch_up()
  begin(saving.saved_career() else Career())
  report_if_unreadable()
}

pub action ask_to_start_over() {
  skip if running

  is_sure = await dialog.confirm(
    "Start over?",
    detail: "This erases your purse, your ledger and all that your goats have learned.",
    accept: "Erase it all",
    is_destructive: true,
  )
  if not is_sure { return }
  begin(Career())
  if saving.erase() { return report.stop() }
  report("The saved game couldn't be erased, so a reload may bring it back.")
  stop_if_overtaken()
}

// All is as it would be if the page had just opened on this career.
fn begin(career_to_play: Career) {
  (@career, @is_stopped) = (career_to_play, false)
  (@camera, @chosen_herd, @is_seeing_as_herd) = (Camera(), Breed.saanen, false)
  arrive()
}

fn report_if_unreadable() {
  if saving.saved_career() is none {
    report("The saved game couldn't be read, so a new one has begun.")
  }
}

// Unlike news, it stays until it's dismissed or out of date.
action report(trouble: Text) {
  restart if running

  _ = await toasts.show_with_button(trouble, "OK", kind: :error, duration: 0s)
}
