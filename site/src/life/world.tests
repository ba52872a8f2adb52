import ./market { Market }

// The youngest goats move on, with enough wash bought to make three pots.
pub fn next_hillside(world: World, seed: Int) -> World {
  var market = Market(world.flock(), seed)
  market.buy_pots(max(2 - world.pots_of_wash, 0))
  World.arrive(seed, market.leavers())
}

// It's as if the job had gone as these books say.
pub fn with_books(world: World, job: Job) -> World { World { ..world, job } }

// Its goats stand, and hold themselves, as these bodies do.
pub fn with_bodies(world: World, bodies: [Body]) -> World { World { ..world, bodies } }

pub fn run_for(edit world: World, seconds: Int) {
  for _ in 0..seconds * 10 { world.step(0.1) }
}

pub fn bear_kid(edit world: World) { world.give_birth() }

pub fn send(edit world: World, breed: Breed, to: Vec2) {
  world.lead(breed, to)
  world.put_down_bucket()
}

fn is_gathered(world: World, breed: Breed, at: Vec2) -> Bool {
  world.bodies.all(body => body.who.breed != breed or body.walker.distance_to(at) < 7)
}

pub fn eaten_by(world: World, breed: Breed, food: Food) -> Int {
  world.goats_of(breed).sum(goat => goat.mouthfuls_of(food))
}

pub fn fans_of(world: World, breed: Breed, food: Food) -> Int {
  world.goats_of(breed).count(goat => goat.taste(food).is_liked())
}

test "the first herd gets to work on the brambles" {
  var world = World(1)
  before = world.pasture.standing(:bramble)
  run_for(edit world, 60)
  expect eaten_by(world, :toggenburg, :bramble) > 80
  expect world.pasture.standing(:bramble) < before
}

test "herds that wait on the verge stay fed, eat only clover and learn nothing" {
  // Nobody is on the hill, since a herd that works beside the lane can be seen from the verge.
  var world = World(2)
  world.herds[Int(Breed.toggenburg)] = Herd.waiting(:toggenburg)
  for edit body in world.bodies { body.walker.at = world.herds[Int(body.who.breed)].camp }
  for _ in 0..20 {
    run_for(edit world, 10)
    for breed in Breed.all {
      for goat in world.goats_of(breed) {
        expect not goat.is_very_hungry() and goat.mouthfuls() == goat.mouthfuls_of(:clover)
        expect Food.all.all(food => goat.taste(food) is not :seen(_))
      }
    }
  }
}

test "the Saanens learn to eat brambles in the Toggenburgs' company" {
  var world = World(1)
  send(edit world, :saanen, world.herd(:toggenburg).camp)
  run_for(edit world, 60)
  expect fans_of(world, :saanen, :bramble) >= 6
  expect eaten_by(world, :saanen, :apple) == 0
}

test "two herds that are sent off at once both arrive, and the others stay behind" {
  var world = World(1)
  send(edit world, :saanen, vec2(5, 5))
  send(edit world, :bagot, vec2(45, 10))
  run_for(edit world, 15)
  expect is_gathered(world, :saanen, vec2(5, 5)) and is_gathered(world, :bagot, vec2(45, 10))
  expect is_gathered(world, :guernsey, Herd.waiting(:guernsey).camp)
  expect world.goatherd.errands.is_empty()
}

test "a herd that's kept at the bucket goes hungry, and then samples what it's standing in" {
  var world = World(1)
  thistles = vec2(42, 20)
  world.lead(:saanen, thistles)
  run_for(edit world, 45)
  expect world.goats_of(:saanen).all(goat => goat.is_very_hungry())
  expect eaten_by(world, :saanen, :thistle) == 0

  world.put_down_bucket()
  run_for(edit world, 20)
  expect fans_of(world, :saanen, :thistle) > 0
}

test "a herd that's led to the lane, or over the wall, waits on the verge" {
  var world = World(1)
  send(edit world, :toggenburg, vec2(-30, 23.5))
  run_for(edit world, 15)
  expect not world.herd(:toggenburg).is_on_hill() and is_gathered(world, :toggenburg, vec2(0, 27))
}

test "a kid is born with its mother's likings, and keeps close to her" {
  var world = World(1)
  while world.bodies.size == 23 { world.step(0.1) }
  kid = copy world.bodies[23]
  mother = copy family.guardian_of(kid, world.bodies) else panic("The kid has no mother.")
  expect kid.who.breed == mother.who.breed
  for food in Food.all {
    expect world.pasture.goats[23].taste(food).liking()
      == world.pasture.goats[mother.id].taste(food).liking()
  }

  var apart: F32 = 0
  for _ in 0..100 {
    run_for(edit world, 1)
    apart += world.bodies[23].walker.distance_to(world.bodies[mother.id].walker.at) / 100
  }

  expect apart < 2.5
}

// Each goat has a different liking for brambles, so a kid can only be like one of them.
fn world_of_individuals(seed: Int) -> World {
  var world = World.without_goats(seed)
  for id, body in World(seed).bodies {
    goat = Goat([:tried(50), :tried(id * 8 - 90), :seen(2), :unknown, :unknown, :unknown])
    world.line_up(body.who, goat)
  }

  world
}

test "a kid takes after the mother that it's named for, and not the rest of her herd" {
  var world = world_of_individuals(each(1..=3))
  for id in 23..36 {
    world.give_birth()
    mother = world.bodies.find_where(body => world.bodies[id].who.mother == body.who.name)
      else panic("The kid has no mother.")
    kid = world.pasture.goats[id]
    expect kid.taste(:bramble) == :tried(mother * 8 - 90) and kid.taste(:thistle) == :unknown
    expect kid.hunger == 40 and world.bodies[id].who.breed == world.bodies[mother].who.breed
  }
}

test "the herds stop growing, and take their youngest goats and their tastes to the next hillside" {
  var world = World(1)
  send(edit world, :saanen, world.herd(:toggenburg).camp)
  run_for(edit world, 700)
  expect world.bodies.size == family.most_goats

  next = next_hillside(world, 2)
  expect next.bodies.size == 23 and Set.of(next.bodies.map(body => body.who.name)).size == 23
  expect next.bodies.count(body => body.who.mother is not none) > 8
  expect fans_of(next, :saanen, :bramble) >= 6
  expect next.job.brambles_cleared() == 0
  expect Breed.all.map(breed => next.goats_of(breed).size) == [4, 8, 5, 6]

  // What a goat has only seen, and the mouthfuls that it has taken, go with it too.
  expect next.pasture.goats.any(goat => Food.all.any(food => goat.taste(food) is :seen(_)))
  for body in next.bodies {
    id = world.bodies.find_where(was => was.who.name == body.who.name)
      else panic("It's a stranger.")
    expect next.pasture.goats[body.id] == world.pasture.goats[id]
  }
}

test "a newborn is still a kid at its mother's heel on the next hillside" {
  var world = World(1)
  run_for(edit world, 46)
  next = next_hillside(world, 2)
  kid = next.bodies.first_where(body => body.who.mother is not none) else panic("There's no kid.")
  expect kid.who.growth == world.bodies[23].who.growth and not kid.who.is_grown()
  expect family.guardian_of(kid, next.bodies)?.who.name == kid.who.mother
}

test "however the herds are led, the rules' view of each goat matches the one that's drawn" (
  orders: [(Breed, i8, i8); 6],
) {
  var world = World(3)
  for (breed, x, y) in orders {
    send(edit world, breed, vec2(F32(x), F32(y)))
    run_for(edit world, 2)
    for body in world.bodies {
      expect inside_walls(body.walker.at) == body.walker.at
      expect world.pasture.stands[body.id] == plot_under(body.walker.at)
    }
  }
}

test "a washed tree survives the Guernseys, and puts most of them off apple leaves" {
  var world = World(each(1..=8))
  tree = world.plots_with(:apple).last() else panic("There are no trees.")
  expect world.wash_tree(tree) and not world.wash_tree(tree)
  send(edit world, :guernsey, root_of(tree))
  run_for(edit world, 40)
  expect eaten_by(world, :guernsey, :apple) > 10
  expect world.job.trees_lost() == 0 and fans_of(world, :guernsey, :apple) <= 1
}

// The Guernseys are led to a tree, which is washed this long after their first bite.
fn raid(edit world: World, tree: Plot, seconds_to_wash: Int) {
  send(edit world, :guernsey, root_of(tree))
  while eaten_by(world, :guernsey, :apple) == 0 { world.step(0.1) }
  run_for(edit world, seconds_to_wash)
  expect world.wash_tree(tree)
}

test "a tree that's washed in the middle of a raid keeps its last 6 mouthfuls" {
  (hill, seconds_to_wash) = each((1, 5), (1, 3), (2, 3), (3, 3))
  for tree in World(hill).plots_with(:apple) {
    var world = World(hill)
    raid(edit world, tree, seconds_to_wash)
    for _ in 0..300 {
      before = world.pasture.plants[tree].size
      world.step(0.1)
      expect world.pasture.plants[tree].size >= min(before, 6)
    }

    expect world.pasture.plants[tree].size > 0
  }
}

test "any tree that's washed before the Guernseys come lives, and puts them off apple leaves" {
  var world = World(1), sufferers = Set<Text>()
  tree = world.plots_with(:apple)[each(0..10)]
  expect world.wash_tree(tree)
  send(edit world, :guernsey, root_of(tree))
  for _ in 0..400 {
    world.step(0.1)
    expect world.pasture.plants[tree].size >= 6
    for body in world.bodies {
      if body.who.breed == :guernsey and body.activity == :aching { sufferers.add(body.who.name) }
    }
  }

  expect (sufferers.size, fans_of(world, :guernsey, :apple)) == (6, 0)
}

test "keen goats graze around a tree that's washed at 3 mouthfuls, until it has grown to 7" {
  var world = World(1)
  tree = world.plots_with(:apple)[0]
  var plants = copy world.pasture.plants
  plants[tree].size = 3
  (world.pasture, world.bodies) = (Pasture(plants), [])
  world.herds[Int(Breed.guernsey)].camp = root_of(tree)
  for name in ["Honey", "Pippin"] {
    world.line_up(Identity { name, breed: :guernsey }, Breed.guernsey.raise_goat(edit world.rng))
  }

  expect world.wash_tree(tree)
  expect world.pots_of_wash == 2 and world.pasture.plants[tree].size == 3
  while world.pasture.plants[tree].size < 7 and world.time < 300 {
    expect world.bodies.all(body => body.plot_in_mind() != tree)
    expect eaten_by(world, :guernsey, :apple) == 0

    // They'd otherwise drift off to another tree.
    world.herds[Int(Breed.guernsey)].settle_at(root_of(tree))
    world.step(0.1)
  }

  expect eaten_by(world, :guernsey, :clover) + eaten_by(world, :guernsey, :bramble) > 10
  run_for(edit world, 8)
  expect eaten_by(world, :guernsey, :apple) > 0
  expect world.pasture.plants[tree].is_washed and world.pasture.plants[tree].size >= 6
}

test "there's wash for three trees, and a miss wastes none" {
  var world = World(1), washed = 0
  expect not world.wash_tree(world.plots_with(:clover)[0])
  for tree in world.plots_with(:apple) {
    if world.wash_tree(tree) { washed += 1 }
  }

  expect washed == 3 and world.pasture.plants.count(plant => plant.is_washed) == 3
}

test "the survey counts the mouthfuls of brambles and of thistles, and the living trees" {
  var plants = List.filled(plot_count, Plant.grown(:bracken))
  for plot, food in [Food.bramble, :bramble, :thistle, :ragwort, :clover, :apple, :apple] {
    plants[plot] = Plant { food, size: 3 }
  }

  plants[7] = Plant { food: :apple, size: 0 }
  expect survey(Pasture(plants)) == Survey { brambles: 6, thistles: 3, trees: 2 }
}

test "a dislike fades once each morning, however quickly the frames come" {
  frames_a_second = each(10, 60, 144)
  var world = World.without_goats(1)
  world.line_up(Identity { name: "Mabel", breed: :saanen }, Goat([
    :tried(50), :unknown, :unknown, :unknown, :tried(-80), :unknown,
  ]))
  for (time, day, liking) in [(89.9, 1, -80), (90.0, 2, -68), (179.9, 2, -68), (180.0, 3, -56)] {
    while world.time < time { world.step(1 / F32(frames_a_second)) }
    expect world.day() == day and world.pasture.goats[0].taste(:ragwort) == :tried(liking)
  }
}

test "giving up closes the books, and a job that's over can't be given up" {
  var world = World(1)
  run_for(edit world, 30)
  books = copy world.job
  world.give_up()
  run_for(edit world, 30)
  expect world.job == Job { ..books, is_given_up: true }

  world.job = books
  world.job.now.brambles = 0
  world.give_up()
  expect world.job.bill().forfeit == 0 and world.job.stars() > 0
}

test "a hill that's left alone for 200 seconds always goes the same way" {
  var world = World(1)
  run_for(edit world, 200)
  expect (world.day(), world.job.brambles_cleared(), world.job.bill().total()) == (3, 12, 47)
  expect world.bodies[23..].map(kid => (kid.who.name, kid.who.mother else ""))
    == [("Button", "Tilly"), ("Sprout", "Pippin"), ("Pickle", "Snowdrop"), ("Midge", "Domino")]
}
