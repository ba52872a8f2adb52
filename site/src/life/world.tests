import ../rules/food { Food }

pub fn run_for(edit world: World, seconds: Int) {
  for _ in 0..seconds * 10 { world.step(0.1) }
}

pub fn send(edit world: World, breed: Breed, to: Vec2) {
  world.lead(breed, to)
  world.put_down_bucket()
}

fn is_gathered(world: World, breed: Breed, at: Vec2) -> Bool {
  world.bodies.all(body => body.breed != breed or body.walker.distance_to(at) < 7)
}

pub fn eaten_by(world: World, breed: Breed, food: Food) -> Int {
  world.goats_of(breed).sum(goat => goat.mouthfuls_of(food))
}

pub fn fans_of(world: World, breed: Breed, food: Food) -> Int {
  world.goats_of(breed).count(goat => goat.taste(food).is_liked())
}

test "the first herd gets to work on the brambles" {
  var world = World(1)
  before = world.pasture.standing(:bramble)
  run_for(edit world, 60)
  expect eaten_by(world, :toggenburg, :bramble) > 80
  expect world.pasture.standing(:bramble) < before
}

test "herds that wait on the verge stay fed, eat only clover and learn nothing" {
  // Nobody is on the hill, since a herd that works beside the lane can be seen from the verge.
  var world = World(2)
  world.herds[0] = Herd.waiting(:toggenburg)
  for edit body in world.bodies { body.walker.at = world.herds[Int(body.breed)].camp }
  for _ in 0..20 {
    run_for(edit world, 10)
    for breed in Breed.all {
      for goat in world.goats_of(breed) {
        expect not goat.is_very_hungry() and goat.mouthfuls() == goat.mouthfuls_of(:clover)
        expect Food.all.all(food => goat.taste(food) is not :seen(_))
      }
    }
  }
}

test "the Saanens learn to eat brambles in the Toggenburgs' company" {
  var world = World(1)
  send(edit world, :saanen, world.herd(:toggenburg).camp)
  run_for(edit world, 60)
  expect fans_of(world, :saanen, :bramble) >= 6
  expect eaten_by(world, :saanen, :apple) == 0
}

test "two herds that are sent off at once both arrive, and the others stay behind" {
  var world = World(1)
  send(edit world, :saanen, vec2(5, 5))
  send(edit world, :bagot, vec2(45, 10))
  run_for(edit world, 15)
  expect is_gathered(world, :saanen, vec2(5, 5)) and is_gathered(world, :bagot, vec2(45, 10))
  expect is_gathered(world, :guernsey, Herd.waiting(:guernsey).camp)
  expect world.goatherd.errands.is_empty()
}

test "a herd that's kept at the bucket goes hungry, and then samples what it's standing in" {
  var world = World(1)
  thistles = vec2(42, 20)
  world.lead(:saanen, thistles)
  run_for(edit world, 45)
  expect world.goats_of(:saanen).all(goat => goat.is_very_hungry())
  expect eaten_by(world, :saanen, :thistle) == 0

  world.put_down_bucket()
  run_for(edit world, 20)
  expect fans_of(world, :saanen, :thistle) > 0
}

test "a herd that's led to the lane, or over the wall, waits on the verge" {
  var world = World(1)
  send(edit world, :toggenburg, vec2(-30, 23.5))
  run_for(edit world, 15)
  expect not world.herd(:toggenburg).is_on_hill() and is_gathered(world, :toggenburg, vec2(0, 27))
}
