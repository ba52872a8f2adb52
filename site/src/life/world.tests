import ../rules/food { Food }

pub fn run_for(edit world: World, seconds: Int) {
  for _ in 0..seconds * 10 { world.step(0.1) }
}

pub fn eaten_by(world: World, breed: Breed, food: Food) -> Int {
  world.goats_of(breed).sum(goat => goat.mouthfuls_of(food))
}

pub fn fans_of(world: World, breed: Breed, food: Food) -> Int {
  world.goats_of(breed).count(goat => goat.taste(food).is_liked())
}

test "the first herd gets to work on the brambles" {
  var world = World(1)
  before = world.pasture.standing(:bramble)
  run_for(edit world, 60)
  expect eaten_by(world, :toggenburg, :bramble) > 80
  expect world.pasture.standing(:bramble) < before
}

test "herds that wait on the verge stay fed, eat only clover and learn nothing" {
  // Nobody is on the hill, since a herd that works beside the lane can be seen from the verge.
  var world = World(2)
  world.herds[0] = Herd.waiting(:toggenburg)
  for edit body in world.bodies { body.walker.at = world.herds[Int(body.breed)].camp }
  for _ in 0..20 {
    run_for(edit world, 10)
    for breed in Breed.all {
      for goat in world.goats_of(breed) {
        expect not goat.is_very_hungry() and goat.mouthfuls() == goat.mouthfuls_of(:clover)
        expect Food.all.all(food => goat.taste(food) is not :seen(_))
      }
    }
  }
}

test "the Saanens learn to eat brambles in the Toggenburgs' company" {
  var world = World(1)
  world.herds[Int(Breed.saanen)].camp = world.herd(:toggenburg).camp
  run_for(edit world, 60)
  expect fans_of(world, :saanen, :bramble) >= 6
  expect eaten_by(world, :saanen, :apple) == 0
}
