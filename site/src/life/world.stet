// Everything that lives on the hillside, and the passing of time.
import random { Rng }
import shading { Vec2, vec2 }
import unicode
import ../rules/food { Food }
import ../rules/goat { Goat }
import ../rules/job { Job, Survey }
import ../rules/pasture { Pasture }
import ../rules/plant { Plant }
import ../rules/plots { Plot, plot_count }
import ./body { Body }
import ./breed { Breed }
import ./crowd
import ./family
import ./flock { Flock, Member, Pots, first_pots }
import ./goatherd { Errand, Goatherd }
import ./ground { inside_walls, plot_under, root_of, somewhere_near }
import ./herd { Herd }
import ./hillside
import ./identity { Identity }
import ./naming
import ./thought
import ./walker { Walker }

pub const day_seconds = 90.0
const ache_seconds: F32 = 5

// There's a Body for each of the pasture's goats, and a Herd for each Breed. The plots take turns
// to grow, and `growth_turns` counts the turns that have been taken.
pub type World {
  pub readonly pasture: Pasture,
  pub readonly bodies: List<Body> = [],
  pub readonly herds: List<Herd>,
  pub readonly goatherd: Goatherd = Goatherd(),
  pub readonly job: Job,
  pub readonly pots_of_wash: Pots,
  pots_brought: Pots,
  pub readonly time: F64 = 0.0,
  growth_turns: Int = 0,
  rng: Rng,
}
  // A body's `id` finds its own goat, and its name is its own, so a kid's `mother` is never in
  // doubt.
  claim @bodies.size == @pasture.goats.size and every id, body in @bodies { body.id == id }
  claim every id, body in @bodies {
    every earlier in 0..id { @bodies[earlier].who.name != body.who.name }
  }
  // A goat keeps her names, and her mother's, until the player renames one of them.
  claim every pub method except [rename] {
    @bodies.size >= old @bodies.size and every id, was in old @bodies {
      @bodies[id].who.name == was.who.name
        and @bodies[id].who.birth_name == was.who.birth_name
        and @bodies[id].who.mother == was.who.mother
    }
  }
  // Each pot of wash is either in hand or on a tree.
  claim @pots_of_wash + @pasture.plants.count(plant => plant.is_washed) == @pots_brought
  claim every method { @pots_brought == old @pots_brought }
  claim every pub method except [wash_tree] { @pots_of_wash == old @pots_of_wash }
  // The books only ever record what was really standing, and stay closed once the job is over.
  claim every method { @job.at_start == old @job.at_start }
  claim every method {
    @job.now == old @job.now or is_survey_of(@job.now, old @pasture.plants)
  }
  claim every method { (old @job).outcome() is none or @job == old @job }
  claim every method except [give_up] { @job.is_given_up == old @job.is_given_up }
  // Whatever the player does, only the passing of time changes a goat or a plant's size.
  claim every pub method except [step] {
    @pasture.goats == old @pasture.goats and every plot, was in old @pasture.plants {
      @pasture.plants[plot].food == was.food and @pasture.plants[plot].size == was.size
    }
  }

spec fn is_survey_of(found: Survey, plants: [Plant]) -> Bool {
  found.brambles == plants.sum(plant => plant.mouthfuls_of(:bramble))
    and found.thistles == plants.sum(plant => plant.mouthfuls_of(:thistle))
    and found.trees == plants.count(plant => plant.food == :apple and plant.size > 0)
}

// Nothing has been cleared, lost or spent yet.
spec fn World.is_new_job(self) -> Bool {
  is_survey_of(@job.at_start, @pasture.plants)
    and @job.now == @job.at_start
    and @job.herd_seconds == 0
    and not @job.is_given_up
}

pub fn World.new(seed: Int) -> World {
  claim result.is_new_job() and result.pots_of_wash == 3

  // No goat starts out with a reason to sample anything.
  claim every goat in result.pasture.goats {
    goat.is_fresh() and every food: Food { goat.taste(food) is not :seen(_) }
  }

  var world = World.without_goats(seed)
  for breed in Breed.all {
    for _ in 0..breed.head_count {
      goat = breed.raise_goat(edit world.rng)
      world.line_up(Identity { name: naming.unused_name(world.identities()), breed }, goat)
    }
  }

  world
}

// The hill is laid out by its seed alone, whoever arrives.
pub fn World.arrive(seed: Int, flock: Flock) -> World {
  claim result.is_new_job() and result.pots_of_wash == flock.pots

  // The goats that arrive are just as they were when they left.
  claim result.bodies.size == flock.members.size
  claim every id, member in flock.members { result.has_goat(id, member) }

  var world = World.without_goats(seed, pots: flock.pots)
  for done, member in flock.members {
    invariant world.is_new_job() and world.bodies.size == done
    invariant every id in 0..done { world.has_goat(id, flock.members[id]) }

    world.line_up(member.who, member.goat)
  }

  world
}

// Every goat, and the wash that's left.
pub fn World.flock(self) -> Flock {
  claim result.pots == @pots_of_wash and result.members.size == @bodies.size
  claim every id, member in result.members { @has_goat(id, member) }

  members = @bodies.map(body => Member { who: body.who, goat: @pasture.goats[body.id] })
  Flock(members, @pots_of_wash)
}

// It compares whole bodies, so that a field that's added to them can't be left behind.
pub spec fn World.has_goat(self, id: Int, member: Member) -> Bool {
  spec body = Body { id: 0, who: member.who, walker: @bodies[id].walker }
  is_same_goat(@bodies[id], body) and @pasture.goats[id] == member.goat
}

// They differ only in their number, where they stand and what they're doing.
spec fn is_same_goat(a: Body, b: Body) -> Bool {
  spec b_in_place_of_a = Body {
    ..b,
    id: a.id,
    walker: a.walker,
    activity: a.activity,
    patience: a.patience,
    stoop: a.stoop,
    slump: a.slump,
    thought: a.thought,
  }

  identical(a, b_in_place_of_a)
}

fn World.without_goats(seed: Int, pots: Pots = first_pots) -> World {
  claim result.is_new_job() and result.bodies.is_empty() and result.pots_of_wash == pots

  var rng = random.new(seed)
  pasture = Pasture(hillside.overgrown(edit rng))
  job = Job { at_start: survey(pasture), now: survey(pasture) }
  herds = Breed.all.map(Herd.waiting)
  var world = World { pasture, job, herds, pots_of_wash: pots, pots_brought: pots, rng }

  // The first herd has already been brought to the nearest brambles.
  world.herds[0].camp = world.nearest_bramble(vec2(22, 22)) else world.herds[0].camp
  world
}

fn survey(pasture: Pasture) -> Survey {
  Survey {
    brambles: pasture.standing(:bramble),
    thistles: pasture.standing(:thistle),
    trees: pasture.living_plants(:apple),
  }
}

// A new herd stands in two staggered lines.
fn World.line_up(edit self, who: Identity, goat: Goat) {
  proved require every body in @bodies { body.who.name != who.name }
  spec id = old @bodies.size

  claim @pasture.goats == old @pasture.goats + [goat] and @pasture.plants == old @pasture.plants
  claim @job == old @job and every other, was in old @bodies { is_same_goat(@bodies[other], was) }
  claim identical(@bodies[id].who, who)

  breed = who.breed
  k = @goats_of(breed).size
  offset = vec2(F32(k) - F32(breed.head_count) / 2, F32(k % 2) * 2 - 0.8)
  at = inside_walls(somewhere_near(edit @rng, @herd(breed).camp + offset, 0.3))
  walker = Walker { at, facing: if @rng.chance(0.5) { 1 } else { -1 } }
  @admit(goat, Body { id: @bodies.size, who, walker })
}

fn World.admit(edit self, goat: Goat, body: Body) {
  proved require body.id == @bodies.size
    and every other in @bodies { other.who.name != body.who.name }

  @pasture.admit(goat, plot_under(body.walker.at))
  @bodies.push(body)
}

// ## Questions

pub fn World.herd(self, breed: Breed) -> Herd { @herds[Int(breed)] }

// The herd as it will be once the goatherd has finished leading it.
pub fn World.destination_of(self, breed: Breed) -> Herd {
  var herd = @herd(breed)
  if @goatherd.errands.first_where(errand => errand.breed == breed) is some(errand) {
    herd.settle_at(errand.goal)
  }

  herd
}

fn World.identities(self) -> List<Identity> { @bodies.map(body => body.who) }

pub fn World.goats_of(self, breed: Breed) -> List<Goat> {
  @bodies.filter(body => body.who.breed == breed).map(body => @pasture.goats[body.id])
}

pub fn World.plots_with(self, food: Food) -> List<Plot> {
  var found = List<Plot>()
  for plot, plant in @pasture.plants {
    if plant.mouthfuls_of(food) > 0 { found.push(plot) }
  }

  found
}

pub fn World.nearest_bramble(self, to: Vec2) -> Vec2? {
  @plots_with(:bramble).map(root_of).min_by(root => (root - to).length())
}

pub fn World.tree_being_eaten_by(self, body: Body) -> Plot? {
  :eating(plot, _) = body.activity else return none
  if @pasture.plants[plot].is_tree() { plot } else { none }
}

// ## The player

// The goatherd fetches a herd and leads it to a place. She keeps it at her heels until she's told
// to put down the bucket.
pub fn World.lead(edit self, breed: Breed, to: Vec2) {
  @goatherd.send(Errand { breed, goal: inside_walls(to) })
}

pub fn World.put_down_bucket(edit self) { @goatherd.put_down_bucket() }

// Returns false if there's no wash left, or no tree on this plot that needs it.
pub fn World.wash_tree(edit self, tree: Plot) -> Bool {
  claim @pots_of_wash == old @pots_of_wash - (if result { 1 } else { 0 })

  if @pots_of_wash == 0 or not @pasture.wash(tree) { return false }
  @pots_of_wash -= 1
  true
}

// Her kids call her by the new name too. Returns the reason if it's refused.
pub fn World.rename(edit self, id: Size, typed: Str) -> naming.Refusal? {
  spec wanted = unicode.trim(typed)
  spec was_called = old @bodies[id].who.name

  claim (result is none)
    == (wanted == was_called
      or naming.is_usable(wanted, was_called, (old @bodies).map(body => body.who)))
  claim if result is not none or wanted == was_called { identical(self, old self) }
  claim if result is none { @bodies[id].who.name == wanted }

  // Nothing changes but her name, wherever it's written.
  claim identical(self, World { ..old self, bodies: @bodies }) and @bodies.size == old @bodies.size
  claim every k, was in old @bodies {
    identical(@bodies[k], Body {
      ..was,
      who: Identity {
        ..was.who,
        name: if k == id { @bodies[id].who.name } else { was.who.name },
        birth_name: @bodies[k].who.birth_name,
        mother: if was.who.mother == was_called { @bodies[id].who.name } else { was.who.mother },
      },
    })
  }

  // No goat changes her build, and no kid loses its mother or gains another.
  claim every k, was in old @bodies {
    (@bodies[k].who.birth_name else @bodies[k].who.name) == (was.who.birth_name else was.who.name)
  }

  claim every kid, was in old @bodies {
    every k, other in old @bodies {
      (@bodies[kid].who.mother == @bodies[k].who.name) == (was.who.mother == other.who.name)
    }
  }

  name = unicode.trim(typed)
  present = copy @bodies[id].who.name
  if name == present { return none }
  if naming.refusal_of(name, present, @identities()) is some(refusal) { return refusal }
  for edit body in @bodies { body.who = naming.after_renaming(body.who, present, name) }
  none
}

// Closes the books as they stand, unless the job is already over.
pub fn World.give_up(edit self) {
  claim if (old @job).outcome() is none { @job == Job { ..old @job, is_given_up: true } }

  if @job.outcome() is none { @job.is_given_up = true }
}

// ## Time

pub fn World.day(self) -> Int { (@time / day_seconds).floor().to_int_clamped() + 1 }

// This runs from 0.0 to 1.0 between one morning and the next.
pub fn World.time_of_day(self) -> F32 { shading.fract(F32(@time / day_seconds)) }

// Moves the world on by a step, which should be a tenth of a second or less.
pub fn World.step(edit self, seconds: F32) {
  claim if seconds > 0 { identical(@time, old @time + F64(seconds)) }

  // Digestion, the books, births and sleep each keep to their own clock.
  claim World.digest.calls.size == once_if_past(old @time, @time, 1.0)
  claim World.keep_accounts.calls.size == once_if_past(old @time, @time, 1.0)
  claim World.give_birth.calls.size == once_if_past(old @time, @time, 45.0)
  claim World.wake_up.calls.size == once_if_past(old @time, @time, 90.0)
  claim never uses Pasture.digest except [World.digest]
  claim never uses Pasture.sleep except [World.wake_up]
  claim never uses Pasture.admit except [World.give_birth]
  claim never uses Pasture.grow except [World.grow_plants]
  claim never uses Pasture.sow except [World.grow_plants]

  // A new pasture would owe nothing to the old one, and so would get round its claims.
  claim never uses Pasture.new

  // The rules judge reach and sight from where the goats are drawn.
  claim if seconds > 0 {
    every id, body in @bodies { @pasture.stands[id] == plot_under(body.walker.at) }
  }

  // A browser can give two frames the same time, and nothing should happen between them.
  if seconds <= 0 { return }

  before = @time
  @time += seconds
  if @has_chimed(before, 1.0) {
    @digest()
    @keep_accounts()
  }

  if @has_chimed(before, 3.0) { @look_for_grazing() }
  if @has_chimed(before, family.seconds_between_births) { @give_birth() }
  if @has_chimed(before, day_seconds) { @wake_up() }

  @grow_plants()
  @goatherd.step(edit @herds, seconds)
  for edit herd in @herds { herd.drift(@pasture.plants, seconds) }
  for id in 0..@bodies.size { @step_goat(id, seconds) }
  crowd.make_room(edit @bodies, seconds)
  for body in @bodies { @pasture.move(body.id, plot_under(body.walker.at)) }
}

spec fn once_if_past(from: F64, to: F64, interval: F64) -> Int {
  if (to / interval).floor() > (from / interval).floor() { 1 } else { 0 }
}

// Whether a clock that chimes at this interval has done so since an earlier time.
pub fn World.has_chimed(self, since: F64, interval: F64) -> Bool {
  (@time / interval).floor() > (since / interval).floor()
}

fn World.grow_plants(edit self) {
  while F64(@growth_turns) < @time * plot_count {
    hillside.grow_for_a_second(edit @pasture, edit @rng, @growth_turns % plot_count)
    @growth_turns += 1
  }
}

fn World.digest(edit self) {
  claim @pasture.plants == old @pasture.plants

  // Each goat digests for one second, and is seen to suffer if that brings a stomachache.
  claim every id, was in old @pasture.goats { has_digested(was, @pasture.goats[id], @bodies[id]) }

  for done, edit body in @bodies {
    invariant every id, was in old @pasture.goats {
      if id < done {
        has_digested(was, @pasture.goats[id], @bodies[id])
      } else {
        @pasture.goats[id] == was
      }
    }

    before = copy @pasture.goats[body.id]
    if @pasture.digest(body.id) { body.begin(:aching, ache_seconds) }
    body.think(thought.after_digesting(before, @pasture.goats[body.id]))
  }
}

spec fn has_digested(was: Goat, now: Goat, body: Body) -> Bool {
  spec aches = was.recent_meals.any(meal => meal.is_bitter and meal.age == 4)
  now.hunger == min(was.hunger + 2, 100) and (not aches or body.activity == :aching)
}

// The books are closed once the job is over, though the goats go on eating.
fn World.keep_accounts(edit self) {
  claim if (old @job).outcome() is none {
    is_survey_of(@job.now, @pasture.plants)
      and @job.herd_seconds == old @job.herd_seconds + @herds.count(herd => herd.camp.y < 23)
  }

  if @job.outcome() is not none { return }
  @job.now = survey(@pasture)
  @job.herd_seconds += @herds.count(herd => herd.is_on_hill())
}

fn World.give_birth(edit self) {
  spec id = old @bodies.size
  spec is_due = id < 36
    and any body in old @bodies { family.may_bear(body, old @bodies, old @pasture.goats) }

  claim @bodies.size == id + (if is_due { 1 } else { 0 })
  claim @pasture.goats[..id] == old @pasture.goats

  // A kid joins the herd of the mother that it's named for, and has exactly her likes and dislikes.
  claim if @bodies.size > id {
    any parent in old @bodies {
      @bodies[id].who.mother == parent.who.name
        and @bodies[id].who.breed == parent.who.breed
        and @pasture.goats[id].takes_after(@pasture.goats[parent.id])
    }
  }

  mother = family.choose_mother(@bodies, @pasture.goats, edit @rng) else return
  name = naming.unused_name(@identities())
  kid = Body {
    id: @bodies.size,
    who: Identity { name, breed: mother.who.breed, mother: mother.who.name, growth: 0 },
    walker: Walker { at: inside_walls(mother.walker.at + vec2(0, 0.6)) },
  }

  @admit(@pasture.goats[mother.id].kid(), kid)
}

fn World.wake_up(edit self) {
  claim every id, was in old @pasture.goats {
    every food: Food {
      if was.taste(food) is :tried(liking) and liking < 0 {
        @pasture.goats[id].taste(food).liking() > liking
      }
    }
  }

  for body in @bodies { @pasture.sleep(body.id) }
}

// ## Moving about

fn World.look_for_grazing(edit self) {
  for breed in Breed.all {
    goats = @goats_of(breed)
    @herds[Int(breed)].look_ahead(goats, @pasture.plants, edit @rng)
  }
}

fn World.step_goat(edit self, id: Size, seconds: F32) {
  herd = @herd(@bodies[id].who.breed)
  if @goatherd.is_followed_by(herd.breed) {
    @bodies[id].hurry_to(@goatherd.walker.at - @goatherd.walker.velocity * 0.25)
  } else if @bodies[id].is_undecided() {
    taken = @bodies.filter_map(body => body.plot_in_mind())
    near = (family.guardian_of(@bodies[id], @bodies) else @bodies[id]).walker.at
    @bodies[id].decide(herd, near, taken, @pasture, edit @rng)
  }

  food = @bodies[id].act(edit @pasture, edit @rng, seconds) else return
  for edit watcher in @bodies {
    if @pasture.can_see(watcher.id, id) {
      watcher.think(thought.after_watching(@pasture.goats[watcher.id], food, id))
    }
  }
}
