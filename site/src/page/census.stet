// A summary of the world, for the page's text. It changes far less often than the world does.
import ../life/body { Body }
import ../life/breed { Breed }
import ../life/world { World }
import ../rules/food { Food }
import ../rules/goat { Goat }
import ../rules/job { Job }

// How many of a herd's goats like a food, have only seen it eaten, and have gone off it.
pub data Opinion { key food: Food, fans: Int, curious: Int, wary: Int }

pub data HerdCensus {
  key breed: Breed,
  head_count: Int,
  very_hungry: Int,
  is_short_of_food: Bool,
  is_on_hill: Bool,
  opinions: List<Opinion>,
}

// `births` has the names of each kid and its mother. `tree_raiders` is a herd that's after a tree
// that hasn't been washed.
pub data Census {
  day: Int,
  job: Job,
  pots_of_wash: Int,
  herds: List<HerdCensus>,
  births: List<(Text, Text)>,
  tree_raiders: Breed?,
}

pub fn Census.new(world: World) -> Census {
  Census {
    day: world.day(),
    job: world.job,
    pots_of_wash: world.pots_of_wash,
    herds: Breed.all.map(breed => count_herd(world, breed)),
    births: world.bodies.filter_map(body => (body.who.name, try body.who.mother)),
    tree_raiders: world.bodies.first_where(body => is_raiding(world, body))?.who.breed,
  }
}

pub fn Census.herd(self, breed: Breed) -> read HerdCensus { @herds[Int(breed)] }

fn is_raiding(world: World, body: Body) -> Bool {
  plant = world.pasture.plants[body.plot_in_mind() else return false]
  plant.is_tree() and not plant.is_washed
}

fn count_herd(world: World, breed: Breed) -> HerdCensus {
  goats = world.goats_of(breed)
  HerdCensus {
    breed,
    head_count: goats.size,
    very_hungry: goats.count(goat => goat.is_very_hungry()),
    is_short_of_food: world.herd(breed).is_short_of_food,
    is_on_hill: world.herd(breed).is_on_hill(),
    opinions: Food.all.map(food => poll(goats, food)),
  }
}

fn poll(goats: [Goat], food: Food) -> Opinion {
  claim result.food == food
  claim result.fans == goats.count(goat => goat.taste(food) is :tried(liking) and liking > 0)
  claim result.wary == goats.count(goat => goat.taste(food) is :tried(liking) and liking <= 0)
  claim result.curious == goats.count(goat => goat.taste(food) is :seen(_))

  tastes = goats.map(goat => goat.taste(food))
  Opinion {
    food,
    fans: tastes.count(taste => taste.is_liked()),
    curious: tastes.count(taste => taste is :seen(_)),
    wary: tastes.count(taste => taste.is_familiar() and not taste.is_liked()),
  }
}

pub fn HerdCensus.fans_of(self, food: Food) -> Int { @opinions[Int(food)].fans }

pub fn HerdCensus.status(self) -> Text {
  if @very_hungry > 0 { return "{@very_hungry} of {@head_count} very hungry" }
  "{@head_count} {if @is_on_hill { "on hire" } else { "waiting" }}"
}

pub fn Opinion.summary(self) -> Text {
  parts = [(@fans, "keen"), (@curious, "curious"), (@wary, "put off")]
    .filter(((count, _)) => count > 0)
    .map(((count, word)) => "{count} {word}")
  "{@food.title()}: {if parts.is_empty() { "unfamiliar" } else { parts.join(", ") }}"
}

expect Opinion { food: :apple, fans: 2, curious: 0, wary: 1 }.summary()
  == "Apple leaves: 2 keen, 1 put off"

expect Opinion { food: :clover, fans: 0, curious: 0, wary: 0 }.summary() == "Clover: unfamiliar"
