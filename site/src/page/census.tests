import ../life/ground { root_of }
import ../life/world { run_for, send }
import ../rules/taste { Taste }

test "a poll counts each goat once, as keen, curious or put off, unless it knows nothing" {
  tastes = [
    Taste.tried(1), :seen(1), :seen(60), :tried(0), :tried(-1), :tried(-100), :unknown, :unknown,
    :unknown, :unknown,
  ]
  goats = tastes.map(taste => Goat([:tried(50), :unknown, taste, :unknown, :unknown, :unknown]))
  expect poll(goats, :thistle).summary() == "Thistles: 1 keen, 2 curious, 3 put off"
}

test "a herd's count follows its own goats, as they watch, go hungry and give birth" {
  var world = World(1)
  world.lead(:saanen, world.herd(:toggenburg).camp)
  run_for(edit world, 50)

  // They've been kept at the bucket, so they've seen brambles eaten but haven't tried any.
  census = Census(world)
  expect census.herd(:saanen).opinions[Int(Food.bramble)].summary() == "Brambles: 8 curious"
  expect census.herd(:bagot).opinions[Int(Food.bramble)].summary() == "Brambles: unfamiliar"

  heads = Breed.all.map(breed => world.bodies.count(body => body.who.breed == breed))
  expect census.herds.map(herd => herd.status())
    == ["{heads[0]} on hire", "8 of 8 very hungry", "{heads[2]} waiting", "{heads[3]} waiting"]
  expect census.herds.map(herd => herd.is_short_of_food) == [false, true, false, false]

  mother = world.bodies[23].who.mother else panic("The kid has no mother.")
  expect heads.sum() == 24 and census.births == [("Button", mother)]
}

test "a herd that's after a tree is reported, unless the tree is washed" {
  is_washed = each(false, true)
  var world = World(1)
  tree = world.plots_with(:apple).last() else panic("There are no trees.")
  if is_washed { expect world.wash_tree(tree) }
  send(edit world, :guernsey, root_of(tree))
  for _ in 0..300 {
    if world.bodies.any(body => world.tree_being_eaten_by(body) is not none) { break }
    world.step(0.1)
  }

  expect world.time < 29
  expect Census(world).tree_raiders == (if is_washed { none } else { some(Breed.guernsey) })
}
