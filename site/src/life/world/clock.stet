// The passing of time.
part of world

pub const day_seconds = 90.0
const ache_seconds: F32 = 5

pub fn World.day(self) -> Int { (@time / day_seconds).floor().to_int_clamped() + 1 }

// This runs from 0.0 to 1.0 between one morning and the next.
pub fn World.time_of_day(self) -> F32 { shading.fract(F32(@time / day_seconds)) }

// Moves the world on by a step, which should be a tenth of a second or less.
pub fn World.step(edit self, seconds: F32) {
  claim if seconds > 0 { identical(@time, old @time + F64(seconds)) }

  // Digestion, the books, births and sleep each keep to their own clock.
  claim World.digest.calls.size == once_if_past(old @time, @time, 1.0)
  claim World.keep_accounts.calls.size == once_if_past(old @time, @time, 1.0)
  claim World.give_birth.calls.size == once_if_past(old @time, @time, 45.0)
  claim World.wake_up.calls.size == once_if_past(old @time, @time, 90.0)
  claim never uses Pasture.digest except [World.digest]
  claim never uses Pasture.sleep except [World.wake_up]
  claim never uses Pasture.admit except [World.give_birth]
  claim never uses Pasture.grow except [World.grow_plants]
  claim never uses Pasture.sow except [World.grow_plants]

  // A new pasture would owe nothing to the old one, and so would get round its claims.
  claim never uses Pasture.new

  // The rules judge reach and sight from where the goats are drawn.
  claim if seconds > 0 {
    every id, body in @bodies { @pasture.stands[id] == plot_under(body.walker.at) }
  }

  // A browser can give two frames the same time, and nothing should happen between them.
  if seconds <= 0 { return }

  before = @time
  @time += seconds
  if @has_chimed(before, 1.0) {
    @digest()
    @keep_accounts()
  }

  if @has_chimed(before, 3.0) { @look_for_grazing() }
  if @has_chimed(before, family.seconds_between_births) { @give_birth() }
  if @has_chimed(before, day_seconds) { @wake_up() }

  @grow_plants()
  @goatherd.step(edit @herds, seconds)
  for edit herd in @herds { herd.drift(@pasture.plants, seconds) }
  for id in 0..@bodies.size { @step_goat(id, seconds) }
  crowd.make_room(edit @bodies, seconds)
  for body in @bodies { @pasture.move(body.id, plot_under(body.walker.at)) }
}

spec fn once_if_past(from: F64, to: F64, interval: F64) -> Int {
  if (to / interval).floor() > (from / interval).floor() { 1 } else { 0 }
}

// Whether a clock that chimes at this interval has done so since an earlier time.
pub fn World.has_chimed(self, since: F64, interval: F64) -> Bool {
  (@time / interval).floor() > (since / interval).floor()
}

fn World.grow_plants(edit self) {
  while F64(@growth_turns) < @time * plot_count {
    hillside.grow_for_a_second(edit @pasture, edit @rng, @growth_turns % plot_count)
    @growth_turns += 1
  }
}

fn World.digest(edit self) {
  claim @pasture.plants == old @pasture.plants

  // Each goat digests for one second, and is seen to suffer if that brings a stomachache.
  claim every id, was in old @pasture.goats { has_digested(was, @pasture.goats[id], @bodies[id]) }

  for done, edit body in @bodies {
    invariant every id, was in old @pasture.goats {
      if id < done {
        has_digested(was, @pasture.goats[id], @bodies[id])
      } else {
        @pasture.goats[id] == was
      }
    }

    before = copy @pasture.goats[body.id]
    if @pasture.digest(body.id) { body.begin(:aching, ache_seconds) }
    body.think(thought.after_digesting(before, @pasture.goats[body.id]))
  }
}

spec fn has_digested(was: Goat, now: Goat, body: Body) -> Bool {
  spec aches = was.recent_meals.any(meal => meal.is_bitter and meal.age == 4)
  now.hunger == min(was.hunger + 2, 100) and (not aches or body.activity == :aching)
}

// The books are closed once the job is over, though the goats go on eating.
fn World.keep_accounts(edit self) {
  claim if (old @job).outcome() is none {
    is_survey_of(@job.now, @pasture.plants)
      and @job.herd_seconds == old @job.herd_seconds + @herds.count(herd => herd.camp.y < 23)
  }

  if @job.outcome() is not none { return }
  @job.now = survey(@pasture)
  @job.herd_seconds += @herds.count(herd => herd.is_on_hill())
}

fn World.give_birth(edit self) {
  spec id = old @bodies.size
  spec is_due = id < 36
    and any body in old @bodies { family.may_bear(body, old @bodies, old @pasture.goats) }

  claim @bodies.size == id + (if is_due { 1 } else { 0 })
  claim @pasture.goats[..id] == old @pasture.goats

  // A kid joins the herd of the mother that it's named for, and has exactly her likes and dislikes.
  claim if @bodies.size > id {
    any parent in old @bodies {
      @bodies[id].who.mother == parent.who.name
        and @bodies[id].who.breed == parent.who.breed
        and @pasture.goats[id].takes_after(@pasture.goats[parent.id])
    }
  }

  mother = family.choose_mother(@bodies, @pasture.goats, edit @rng) else return
  name = naming.unused_name(@identities())
  kid = Body {
    id: @bodies.size,
    who: Identity { name, breed: mother.who.breed, mother: mother.who.name, growth: 0 },
    walker: Walker { at: inside_walls(mother.walker.at + vec2(0, 0.6)) },
  }

  @admit(@pasture.goats[mother.id].kid(), kid)
}

fn World.wake_up(edit self) {
  claim every id, was in old @pasture.goats {
    every food: Food {
      if was.taste(food) is :tried(liking) and liking < 0 {
        @pasture.goats[id].taste(food).liking() > liking
      }
    }
  }

  for body in @bodies { @pasture.sleep(body.id) }
}

// ## Moving about

fn World.look_for_grazing(edit self) {
  for breed in Breed.all {
    goats = @goats_of(breed)
    @herds[Int(breed)].look_ahead(goats, @pasture.plants, edit @rng)
  }
}

fn World.step_goat(edit self, id: Size, seconds: F32) {
  herd = @herd(@bodies[id].who.breed)
  if @goatherd.is_followed_by(herd.breed) {
    @bodies[id].hurry_to(@goatherd.walker.at - @goatherd.walker.velocity * 0.25)
  } else if @bodies[id].is_undecided() {
    taken = @bodies.filter_map(body => body.plot_in_mind())
    near = (family.guardian_of(@bodies[id], @bodies) else @bodies[id]).walker.at
    @bodies[id].decide(herd, near, taken, @pasture, edit @rng)
  }

  food = @bodies[id].act(edit @pasture, edit @rng, seconds) else return
  for edit watcher in @bodies {
    if @pasture.can_see(watcher.id, id) {
      watcher.think(thought.after_watching(@pasture.goats[watcher.id], food, id))
    }
  }
}
