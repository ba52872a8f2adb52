// An onlooker keeps her own notes on each goat, from where it's drawn and what it's drawn eating.
// After every step, she checks the world against the brief. She calls none of the code in rules/
// that decides anything, so keep her apart from it.
import shading { Vec2, vec2 }
import ../rules/food { Food }
import ../rules/goat { Goat }
import ../rules/plots { Plot }
import ./breed { Breed }
import ./ground { plot_under, root_of }
import ./thought { Idea }
import ./world { World, send }

// `second` is the whole second in which it was swallowed.
data Mouthful { food: Food, is_bitter: Bool, second: Int }

data Notes { hunger: Int = 40, sightings: [Int; 6] = [0; 6], stomach: List<Mouthful> = [] }

// The counts show that a test has met each rule.
data Onlooker {
  notes: List<Notes> = [],
  sampled_in_hunger: Int = 0,
  sampled_by_example: Int = 0,
  ragwort_aches: Int = 0,
  wash_aches: Int = 0,
  innocents_blamed: Int = 0,
  curious_bubbles: Int = 0,
  steps_with_a_spent_tree: Int = 0,
}

fn whole_seconds(world: World) -> Int { world.time.floor().to_int_clamped() }

fn plots_apart(a: Vec2, b: Vec2) -> F32 {
  max((a.x.floor() - b.x.floor()).abs(), (a.y.floor() - b.y.floor()).abs())
}

fn Onlooker.watch(edit self, edit world: World, seconds: Int, frame: F32 = 0.1) {
  until = world.time + F64(seconds)
  while world.time < until { @watch_step(edit world, frame) }
}

fn Onlooker.watch_step(edit self, edit world: World, frame: F32) {
  before = copy world
  world.step(frame)
  while @notes.size < world.bodies.size { @notes.push(Notes {}) }
  for id in 0..before.bodies.size { @check_digestion(before, world, id) }
  @check_eating(before, world)
  for id, goat in world.pasture.goats { @check_notes(goat, id) }
  for id in 0..before.bodies.size { @check_bubble(before, world, id) }
}

// A liking falls just when a bitter mouthful is five seconds old, for just the last twelve seconds'
// foods.
fn Onlooker.check_digestion(edit self, before: World, after: World, id: Int) {
  now = whole_seconds(after)
  var blamed = List<Food>()
  if now > whole_seconds(before) {
    edit notes = @notes[id]
    notes.hunger = min(notes.hunger + 2, 100)
    notes.stomach.retain(meal => now - meal.second <= 12)
    culprit = copy notes.stomach.first_where(meal => meal.is_bitter and now - meal.second >= 5)
    if culprit is some(bitter) {
      blamed = Food.all.filter(food => notes.stomach.any(meal => meal.food == food))
      notes.stomach.clear()
      if bitter.food == :apple { @wash_aches += 1 } else { @ragwort_aches += 1 }
      @innocents_blamed += blamed.size - 1
      expect after.bodies[id].activity == :aching
      expect after.bodies[id].thought?.idea == some(:queasy(blamed))
    }
  }

  (was, goat) = (before.pasture.goats[id], after.pasture.goats[id])
  expect Food.all.filter(food => goat.taste(food).liking() < was.taste(food).liking()) == blamed
}

fn Onlooker.check_eating(edit self, before: World, after: World) {
  var sizes = before.pasture.plants.map(plant => plant.size)
  for id, was in before.pasture.goats {
    goat = after.pasture.goats[id]
    if goat.mouthfuls() == was.mouthfuls() { continue }

    eater = before.bodies[id]
    :eating(plot, _) = eater.activity else panic("{eater.who.name} wasn't drawn eating.")
    plant = after.pasture.plants[plot]
    food = plant.food
    expect plots_apart(eater.walker.at, root_of(plot)) <= 1
    expect goat.mouthfuls() == was.mouthfuls() + 1
    expect goat.mouthfuls_of(food) == was.mouthfuls_of(food) + 1
    sizes[plot] -= 1

    if was.taste(food) is not :tried(_) {
      has_seen_it = @notes[id].sightings[Int(food)] > 0
      expect has_seen_it or @notes[id].hunger >= 80
      if has_seen_it { @sampled_by_example += 1 } else { @sampled_in_hunger += 1 }
    }

    is_bitter = food == :ragwort or plant.is_washed
    @notes[id].stomach.push(Mouthful { food, is_bitter, second: whole_seconds(after) })
    @notes[id].hunger = max(@notes[id].hunger - 3, 0)
    for other in 0..after.bodies.size {
      // A kid that's born in this step appears just below its mother.
      at = before.bodies.get(other)?.walker.at else birthplace(before, after, other)
      if other != id and plots_apart(at, eater.walker.at) <= 3 {
        @notes[other].sightings[Int(food)] += 1
      }
    }
  }

  // A plant may also have grown by a mouthful.
  expect every plot in 0..sizes.size { 0 <= after.pasture.plants[plot].size - sizes[plot] <= 1 }
  for plot, plant in before.pasture.plants {
    if not plant.is_washed { continue }
    expect after.pasture.plants[plot].size >= min(plant.size, 6)
    growth = after.pasture.plants[plot].size - sizes[plot]
    if plant.size + growth <= 6 { @check_left_alone(after, plot) }
  }
}

// No goat is eating from the tree or walking to it, and no herd is drifting toward it.
fn Onlooker.check_left_alone(edit self, world: World, tree: Plot) {
  expect world.bodies.all(body => body.plot_in_mind() != tree)
  expect world.herds.all(herd => herd.heading_for != root_of(tree))
  @steps_with_a_spent_tree += 1
}

fn birthplace(before: World, after: World, kid: Int) -> Vec2 {
  mother = before.bodies.first_where(body => after.bodies[kid].who.mother == body.who.name)
    else panic("The kid has no mother.")
  vec2(mother.walker.at.x, min(mother.walker.at.y + 0.6, 28.7))
}

fn Onlooker.check_notes(self, goat: Goat, id: Int) {
  expect goat.hunger == @notes[id].hunger
  for food in Food.all {
    times = min(@notes[id].sightings[Int(food)], 60)
    match goat.taste(food) {
      :unknown => expect times == 0
      :seen(count) => expect count == times
      :tried(_) => {}
    }
  }
}

fn has_eaten(before: World, after: World, id: Int, food: Food) -> Bool {
  after.pasture.goats[id].mouthfuls_of(food) > before.pasture.goats[id].mouthfuls_of(food)
}

// A first taste gets a bubble, and a curious one points to a goat in sight that's eating the food.
fn Onlooker.check_bubble(edit self, before: World, after: World, id: Int) {
  (was, thought) = (before.bodies[id].thought, after.bodies[id].thought)
  is_new = thought?.idea != was?.idea or (thought?.age else 0) < (was?.age else 0)
  if is_new and thought?.idea is some(:curious(food, teacher)) {
    expect teacher != id and has_eaten(before, after, teacher, food)
    expect plots_apart(before.bodies[id].walker.at, before.bodies[teacher].walker.at) <= 3
    @curious_bubbles += 1
    return
  }

  for food in Food.all {
    if has_eaten(before, after, id, food)
        and before.pasture.goats[id].taste(food) is not :tried(_) {
      expect thought?.idea == Idea.sampling(food)
    }
  }
}

fn middle_of(world: World, food: Food) -> Vec2 {
  plots = world.plots_with(food)
  root_of(plots[plots.size / 2])
}

test "the brief's rules hold through mixing, starving, ragwort and a washed tree" {
  set_time_limit(120s)
  (seed, frame) = each((1, F32(0.1)), (2, F32(0.1)), (3, F32(1) / 60))
  var world = World(seed), onlooker = Onlooker {}
  tree = middle_of(world, :apple)
  expect world.wash_tree(plot_under(tree))
  send(edit world, :guernsey, tree)
  send(edit world, :bagot, middle_of(world, :ragwort))
  world.lead(:saanen, middle_of(world, :thistle))
  onlooker.watch(edit world, 50, frame: frame)
  world.put_down_bucket()
  onlooker.watch(edit world, 30, frame: frame)

  for breed in Breed.all { send(edit world, breed, middle_of(world, :bramble)) }
  onlooker.watch(edit world, 110, frame: frame)
  expect onlooker.sampled_in_hunger > 0 and onlooker.sampled_by_example > 0
  expect onlooker.ragwort_aches > 0 and onlooker.wash_aches > 0 and onlooker.innocents_blamed > 0
  expect onlooker.curious_bubbles > 0 and world.bodies.size == 27
}

test "goats and herds turn away from a washed tree as soon as it's down to 6 mouthfuls" {
  set_time_limit(120s)
  var world = World(1), onlooker = Onlooker {}
  tree = world.plots_with(:apple)[each(0..10)]
  leaves_when_washed = each(3, 12)

  // They're left a little way off, so that their camp is still drifting toward it.
  send(edit world, :guernsey, root_of(tree) + vec2(0, 3))
  while world.pasture.plants[tree].size > leaves_when_washed and world.time < 90 {
    onlooker.watch_step(edit world, 0.1)
  }

  expect world.wash_tree(tree)
  onlooker.watch(edit world, 15)
  expect onlooker.steps_with_a_spent_tree > 0
}

type Order = lead(Breed, u8, u8) | hold(Breed, u8, u8) | wash(u8)

fn watch_orders(seed: Int, orders: [Order]) {
  var world = World(seed), onlooker = Onlooker {}
  for order in orders {
    match order {
      :lead(breed, x, y) => send(edit world, breed, vec2(F32(x % 53), F32(y % 30)))
      :hold(breed, x, y) => world.lead(breed, vec2(F32(x % 53), F32(y % 30)))
      :wash(k) => if world.plots_with(:apple).get(k % 10) is some(tree) {
        _ = world.wash_tree(tree)
      }
    }

    onlooker.watch(edit world, 10)
  }
}

test "the brief's rules hold whatever the player does" (seed: u8, orders: [Order; 6]) {
  set_time_limit(120s)
  watch_orders(seed, orders)
}

test "a goat that grows curious in the same step as its stomachache still shows the stomachache" {
  watch_orders(
    3,
    List.filled(4, Order.lead(:saanen, 6, 3)) + List.filled(2, Order.lead(:toggenburg, 0, 0)),
  )
}
