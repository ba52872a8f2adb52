// The game that's being played: the career, and the hill or the market that it has come to.
import shading { Vec2 }
import ../life/breed { Breed }
import ../life/career { Career }
import ../life/market { Market }
import ../life/naming
import ../life/world { World }
import ../rules/plots { Plot }
import ./census { Census }
import ./news { Reporter }
import ./notices
import ./saving

// What the page keeps for one stay on a hill or at a market. `market` is as it opened.
data Visit { market: Market?, census: Census, reporter: Reporter }

fn Visit.new(career: Career, world: World) -> Visit {
  first_census = Census(world)
  Visit { market: career.market(), census: first_census, reporter: Reporter(first_census) }
}

pub var career = saving.saved_career() else Career()

// It's out of use while the player is at the market.
pub var world = @career.world() else World(1)
var visit = Visit(@career, @world)

// It counts the times that a hill or a market has been entered.
pub var arrivals = 0

pub live market = @visit.market
pub live census = @visit.census

// ## The career

pub fn replace_career(other: Career) { @career = other }

pub fn end_job() { @career.end_job(@world) }

pub fn set_off(choices: Market) -> Bool { @career.set_off(choices) }

// Opens the career's market, or starts its job.
pub fn arrive() {
  @arrivals += 1
  if @career.world() is some(start) { @world = start }
  @visit = Visit(@career, @world)
}

// ## The hill

// Brings the page's text up to date with the world, and tells any news.
pub fn take_census() {
  counted = Census(@world)
  @visit.census = counted
  for story in @visit.reporter.read(counted) { notices.tell(story) }
}

// The job is over in the world, but not yet in the census.
pub fn has_job_just_ended() -> Bool {
  @census.job.outcome() is none and @world.job.outcome() is not none
}

pub fn step(seconds: F32) { @world.step(seconds) }

pub fn lead(breed: Breed, to: Vec2) { @world.lead(breed, to) }

pub fn put_down_bucket() { @world.put_down_bucket() }

pub fn wash_tree(tree: Plot) -> Bool { @world.wash_tree(tree) }

pub fn give_up() { @world.give_up() }

// It isn't a save. Returns the reason if the name is refused.
pub fn rename(id: Size, typed: Str) -> naming.Refusal? {
  claim never uses Storage

  @world.rename(id, typed)
}
