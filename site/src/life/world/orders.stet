// All that the player can do to the world.
part of world

// The goatherd fetches a herd and leads it to a place. She keeps it at her heels until she's told
// to put down the bucket.
pub fn World.lead(edit self, breed: Breed, to: Vec2) {
  @goatherd.send(Errand { breed, goal: inside_walls(to) })
}

pub fn World.put_down_bucket(edit self) { @goatherd.put_down_bucket() }

// Returns false if there's no wash left, or no tree on this plot that needs it.
pub fn World.wash_tree(edit self, tree: Plot) -> Bool {
  claim @pots_of_wash == old @pots_of_wash - (if result { 1 } else { 0 })

  if @pots_of_wash == 0 or not @pasture.wash(tree) { return false }
  @pots_of_wash -= 1
  true
}

// Her kids call her by the new name too. Returns the reason if it's refused.
pub fn World.rename(edit self, id: Size, typed: Str) -> naming.Refusal? {
  spec wanted = unicode.trim(typed)
  spec was_called = old @bodies[id].who.name

  claim (result is none)
    == (wanted == was_called
      or naming.is_usable(wanted, was_called, (old @bodies).map(body => body.who)))
  claim if result is not none or wanted == was_called { identical(self, old self) }
  claim if result is none { @bodies[id].who.name == wanted }

  // Nothing changes but her name, wherever it's written.
  claim identical(self, World { ..old self, bodies: @bodies }) and @bodies.size == old @bodies.size
  claim every k, was in old @bodies {
    identical(@bodies[k], Body {
      ..was,
      who: Identity {
        ..was.who,
        name: if k == id { @bodies[id].who.name } else { was.who.name },
        birth_name: @bodies[k].who.birth_name,
        mother: if was.who.mother == was_called { @bodies[id].who.name } else { was.who.mother },
      },
    })
  }

  // No goat changes her build, and no kid loses its mother or gains another.
  claim every k, was in old @bodies {
    (@bodies[k].who.birth_name else @bodies[k].who.name) == (was.who.birth_name else was.who.name)
  }

  claim every kid, was in old @bodies {
    every k, other in old @bodies {
      (@bodies[kid].who.mother == @bodies[k].who.name) == (was.who.mother == other.who.name)
    }
  }

  name = unicode.trim(typed)
  present = copy @bodies[id].who.name
  if name == present { return none }
  if naming.refusal_of(name, present, @identities()) is some(refusal) { return refusal }
  for edit body in @bodies { body.who = naming.after_renaming(body.who, present, name) }
  none
}

// Closes the books as they stand, unless the job is already over.
pub fn World.give_up(edit self) {
  claim if (old @job).outcome() is none { @job == Job { ..old @job, is_given_up: true } }

  if @job.outcome() is none { @job.is_given_up = true }
}
