// Carries the goats and the wash from one hill to the next.
part of world

// Every goat, and the wash that's left.
pub fn World.flock(self) -> Flock {
  claim result.pots == @pots_of_wash and result.members.size == @bodies.size
  claim every id, member in result.members { @has_goat(id, member) }

  members = @bodies.map(body => Member { who: body.who, goat: @pasture.goats[body.id] })
  Flock(members, @pots_of_wash)
}

// The hill is laid out by its seed alone, whoever arrives.
pub fn World.arrive(seed: Int, flock: Flock) -> World {
  claim result.is_new_job() and result.pots_of_wash == flock.pots

  // The goats that arrive are just as they were when they left.
  claim result.bodies.size == flock.members.size
  claim every id, member in flock.members { result.has_goat(id, member) }

  var world = World.without_goats(seed, pots: flock.pots)
  for done, member in flock.members {
    invariant world.is_new_job() and world.bodies.size == done
    invariant every id in 0..done { world.has_goat(id, flock.members[id]) }

    world.line_up(member.who, member.goat)
  }

  world
}

// It compares whole bodies, so that a field that's added to them can't be left behind.
pub spec fn World.has_goat(self, id: Int, member: Member) -> Bool {
  spec body = Body { id: 0, who: member.who, walker: @bodies[id].walker }
  is_same_goat(@bodies[id], body) and @pasture.goats[id] == member.goat
}

// They differ only in their number, where they stand and what they're doing.
spec fn is_same_goat(a: Body, b: Body) -> Bool {
  spec b_in_place_of_a = Body {
    ..b,
    id: a.id,
    walker: a.walker,
    activity: a.activity,
    patience: a.patience,
    stoop: a.stoop,
    slump: a.slump,
    thought: a.thought,
  }

  identical(a, b_in_place_of_a)
}
