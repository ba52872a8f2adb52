// Lays out a hill, and lines up the goats for the start of a job.
part of world

// Nothing has been cleared, lost or spent yet.
spec fn World.is_new_job(self) -> Bool {
  is_survey_of(@job.at_start, @pasture.plants)
    and @job.now == @job.at_start
    and @job.herd_seconds == 0
    and not @job.is_given_up
}

pub fn World.new(seed: Int) -> World {
  claim result.is_new_job() and result.pots_of_wash == 3

  // No goat starts out with a reason to sample anything.
  claim every goat in result.pasture.goats {
    goat.is_fresh() and every food: Food { goat.taste(food) is not :seen(_) }
  }

  var world = World.without_goats(seed)
  for breed in Breed.all {
    for _ in 0..breed.head_count {
      goat = breed.raise_goat(edit world.rng)
      world.line_up(Identity { name: naming.unused_name(world.identities()), breed }, goat)
    }
  }

  world
}

fn World.without_goats(seed: Int, pots: Pots = first_pots) -> World {
  claim result.is_new_job() and result.bodies.is_empty() and result.pots_of_wash == pots

  var rng = random.new(seed)
  pasture = Pasture(hillside.overgrown(edit rng))
  job = Job { at_start: survey(pasture), now: survey(pasture) }
  herds = Breed.all.map(Herd.waiting)
  var world = World { pasture, job, herds, pots_of_wash: pots, pots_brought: pots, rng }

  // The Toggenburgs have already been brought to the nearest brambles.
  if world.nearest_bramble(vec2(22, 22)) is some(bramble) {
    world.herds[Int(Breed.toggenburg)].camp = bramble
  }

  world
}

// A new herd stands in two staggered lines.
fn World.line_up(edit self, who: Identity, goat: Goat) {
  proved require every body in @bodies { body.who.name != who.name }
  spec id = old @bodies.size

  claim @pasture.goats == old @pasture.goats + [goat] and @pasture.plants == old @pasture.plants
  claim @job == old @job and every other, was in old @bodies { is_same_goat(@bodies[other], was) }
  claim identical(@bodies[id].who, who)

  breed = who.breed
  k = @goats_of(breed).size
  offset = vec2(F32(k) - F32(breed.head_count) / 2, F32(k % 2) * 2 - 0.8)
  at = inside_walls(somewhere_near(edit @rng, @herd(breed).camp + offset, 0.3))
  walker = Walker { at, facing: if @rng.chance(0.5) { 1 } else { -1 } }
  @admit(goat, Body { id: @bodies.size, who, walker })
}
