// Everything that lives on the hillside, and what always holds of it. The parts in world/ start a
// job, carry goats between hills, take the player's orders and run the clock.
import random { Rng }
import shading { Vec2, vec2 }
import unicode
import ../rules/food { Food }
import ../rules/goat { Goat }
import ../rules/job { Job, Survey }
import ../rules/pasture { Pasture }
import ../rules/plant { Plant }
import ../rules/plots { Plot, plot_count }
import ./body { Body }
import ./breed { Breed }
import ./crowd
import ./family
import ./flock { Flock, Member, Pots, first_pots }
import ./goatherd { Errand, Goatherd }
import ./ground { inside_walls, plot_under, root_of, somewhere_near }
import ./herd { Herd }
import ./hillside
import ./identity { Identity }
import ./naming
import ./thought
import ./walker { Walker }

part world/carrying, world/clock, world/orders, world/starting

// There's a Body for each of the pasture's goats, and a Herd for each Breed. The plots take turns
// to grow, and `growth_turns` counts the turns that have been taken.
pub type World {
  pub readonly pasture: Pasture,
  pub readonly bodies: List<Body> = [],
  pub readonly herds: List<Herd>,
  pub readonly goatherd: Goatherd = Goatherd(),
  pub readonly job: Job,
  pub readonly pots_of_wash: Pots,
  pots_brought: Pots,
  pub readonly time: F64 = 0.0,
  growth_turns: Int = 0,
  rng: Rng,
}
  // A body's `id` finds its own goat, and its name is its own, so a kid's `mother` is never in
  // doubt.
  claim @bodies.size == @pasture.goats.size and every id, body in @bodies { body.id == id }
  claim every id, body in @bodies {
    every earlier in 0..id { @bodies[earlier].who.name != body.who.name }
  }
  // A goat keeps her names, and her mother's, until the player renames one of them.
  claim every pub method except [rename] {
    @bodies.size >= old @bodies.size and every id, was in old @bodies {
      @bodies[id].who.name == was.who.name
        and @bodies[id].who.birth_name == was.who.birth_name
        and @bodies[id].who.mother == was.who.mother
    }
  }
  // Each pot of wash is either in hand or on a tree.
  claim @pots_of_wash + @pasture.plants.count(plant => plant.is_washed) == @pots_brought
  claim every method { @pots_brought == old @pots_brought }
  claim every pub method except [wash_tree] { @pots_of_wash == old @pots_of_wash }
  // The books only ever record what was really standing, and stay closed once the job is over.
  claim every method { @job.at_start == old @job.at_start }
  claim every method {
    @job.now == old @job.now or is_survey_of(@job.now, old @pasture.plants)
  }
  claim every method { (old @job).outcome() is none or @job == old @job }
  claim every method except [give_up] { @job.is_given_up == old @job.is_given_up }
  // Whatever the player does, only the passing of time changes a goat or a plant's size.
  claim every pub method except [step] {
    @pasture.goats == old @pasture.goats and every plot, was in old @pasture.plants {
      @pasture.plants[plot].food == was.food and @pasture.plants[plot].size == was.size
    }
  }

fn survey(pasture: Pasture) -> Survey {
  Survey {
    brambles: pasture.standing(:bramble),
    thistles: pasture.standing(:thistle),
    trees: pasture.living_plants(:apple),
  }
}

spec fn is_survey_of(found: Survey, plants: [Plant]) -> Bool {
  found.brambles == plants.sum(plant => plant.mouthfuls_of(:bramble))
    and found.thistles == plants.sum(plant => plant.mouthfuls_of(:thistle))
    and found.trees == plants.count(plant => plant.food == :apple and plant.size > 0)
}

fn World.admit(edit self, goat: Goat, body: Body) {
  proved require body.id == @bodies.size
    and every other in @bodies { other.who.name != body.who.name }

  @pasture.admit(goat, plot_under(body.walker.at))
  @bodies.push(body)
}

// ## Questions

pub fn World.herd(self, breed: Breed) -> Herd { @herds[Int(breed)] }

// The herd as it will be once the goatherd has finished leading it.
pub fn World.destination_of(self, breed: Breed) -> Herd {
  var herd = @herd(breed)
  if @goatherd.errands.first_where(errand => errand.breed == breed) is some(errand) {
    herd.settle_at(errand.goal)
  }

  herd
}

fn World.identities(self) -> List<Identity> { @bodies.map(body => body.who) }

pub fn World.goats_of(self, breed: Breed) -> List<Goat> {
  @bodies.filter(body => body.who.breed == breed).map(body => @pasture.goats[body.id])
}

pub fn World.plots_with(self, food: Food) -> List<Plot> {
  var found = List<Plot>()
  for plot, plant in @pasture.plants {
    if plant.mouthfuls_of(food) > 0 { found.push(plot) }
  }

  found
}

pub fn World.nearest_bramble(self, to: Vec2) -> Vec2? {
  @plots_with(:bramble).map(root_of).min_by(root => (root - to).length())
}

pub fn World.tree_being_eaten_by(self, body: Body) -> Plot? {
  :eating(plot, _) = body.activity else return none
  if @pasture.plants[plot].is_tree() { plot } else { none }
}
