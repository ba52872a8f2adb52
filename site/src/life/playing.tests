// These tests play whole jobs, as a person might.
import shading { vec2 }
import ../rules/job { Outcome }
import ./breed { Breed }
import ./career { Career, market_of, world_of }
import ./ground { root_of }
import ./naming { id_of }
import ./world { World, fans_of, next_hillside, run_for, send }

// Every few seconds, each herd that has run out of brambles is led to some more. A careful player
// also washes any tree that's being eaten.
fn work(edit world: World, herds: [Breed], seconds: Int, is_careful: Bool) {
  for _ in 0..seconds / 5 {
    if world.job.outcome() is not none { return }
    for breed in herds {
      camp = world.destination_of(breed).camp
      bramble = world.nearest_bramble(camp) else continue
      if (bramble - camp).length() > 3 { send(edit world, breed, bramble) }
    }

    for tree in world.bodies.filter_map(body => world.tree_being_eaten_by(body)) {
      if is_careful { _ = world.wash_tree(tree) }
    }

    run_for(edit world, 5)
  }
}

// The herds begin in the Toggenburgs' company, where they can learn about brambles.
fn play(take world: World, herds: [Breed], seconds: Int, is_careful: Bool = false) -> World {
  for breed in herds { send(edit world, breed, world.herd(:toggenburg).camp) }
  work(edit world, herds, seconds, is_careful)
  world
}

test "the Toggenburgs can't clear a hill in ten minutes alone" {
  expect play(World(2), [:toggenburg], 600).job.brambles_cleared() < 60
}

test "a careful player can clear each of the first eight hills in ten minutes" {
  world = play(World(each(1..=8)), [:toggenburg, :saanen, :bagot], 600, is_careful: true)
  expect world.job.outcome() == Outcome.cleared
}

// The herd book finds a mother by her name, so that must never come to mean a younger goat.
fn are_mothers_elders(world: World) -> Bool {
  world.bodies.all(
    body => world.bodies[body.id..].all(younger => body.who.mother != younger.who.name)
  )
}

test "a careful player can clear the first eight hills in a row, with the herds from the hill before" {
  set_time_limit(120s)
  var career = Career()
  for hill in 1..=8 {
    world = play(world_of(career), [:toggenburg, :saanen, :bagot], 600, is_careful: true)
    expect (hill, world.job.outcome()) == (hill, some(Outcome.cleared))
    expect (hill, are_mothers_elders(world)) == (hill, true)

    // She pays for enough wash to have three pots again.
    career.end_job(world)
    var market = market_of(career)
    market.buy_pots(max(2 - market.pots_left, 0))
    expect career.set_off(market)
  }

  expect career.ledger.farm_entry() is not none
}

test "a careful player can clear the two most overgrown hills in ten minutes" {
  start = World(each(2832, 53975))
  expect start.pasture.living_plants(:bramble) > 450
  world = play(start, [:toggenburg, :saanen, :bagot], 600, is_careful: true)
  expect world.job.outcome() == Outcome.cleared
}

test "Bagots that are led from thistle to thistle earn the bonus for them" {
  var world = World(1)
  for _ in 0..30 {
    camp = world.destination_of(:bagot).camp
    thistle = world.plots_with(:thistle).map(root_of).min_by(root => (root - camp).length())
    send(edit world, :bagot, thistle else break)
    run_for(edit world, 10)
  }

  (at_start, left) = (World(1).pasture.standing(:thistle), world.pasture.standing(:thistle))
  percent = (at_start - left) * 100 / at_start
  expect percent > 30 and world.job.bill().thistles == percent * 2
}

test "the Guernseys teach the others to eat apple leaves, and the job is lost" {
  world = play(World(2), [:toggenburg, :saanen, :bagot, :guernsey], 600)
  expect world.job.outcome() == Outcome.dismissed
  expect fans_of(world, :saanen, :apple) > 0
}

test "hire is charged only for herds on the hill, and only until the job is over" {
  var world = World(1)
  run_for(edit world, 80)
  expect world.job.bill().hire == 10

  // Two more herds come up, and one stops just short of the hill.
  for (breed, y) in [(Breed.saanen, F32(10)), (:bagot, 22), (:guernsey, 23.5)] {
    send(edit world, breed, vec2(40, y))
  }

  run_for(edit world, 16)
  hire = world.job.bill().hire
  run_for(edit world, 16)
  expect world.job.bill().hire == hire + 6

  world = play(World(2), [:toggenburg, :saanen, :bagot, :guernsey], 600)
  closed = copy world.job
  run_for(edit world, 30)
  expect world.job == closed
}

test "a herd that waits on the verge for eight nights doesn't take to the ragwort that it disliked" {
  var world = World(1)
  send(edit world, :toggenburg, vec2(5, 26))
  run_for(edit world, 8 * 90 + 1)
  expect fans_of(world, :toggenburg, :ragwort) == 0
}

test "a careful player can cure herds that learned to eat apple leaves, and clear the next four hills" {
  set_time_limit(120s)
  var world = play(World(2), [:toggenburg, :saanen, :bagot, :guernsey], 600)
  expect world.job.outcome() == Outcome.dismissed
  for hill in 3..=6 {
    world = play(next_hillside(world, hill), [:toggenburg, :saanen, :bagot], 600, is_careful: true)
    expect (hill, world.job.outcome()) == (hill, some(Outcome.cleared))
  }

  for breed in [Breed.toggenburg, :saanen, :bagot] { expect fans_of(world, breed, :apple) == 0 }
}

test "a job ends at the same moment with the same bill, if I rename a mother and her newborn kid" {
  set_time_limit(120s)
  herds = [Breed.toggenburg, :saanen, :bagot]
  var plain = play(World(1), herds, 40, is_careful: true)
  while plain.bodies.size == 23 { plain.step(0.1) }

  var renamed = copy plain
  mother = id_of(renamed, renamed.bodies[23].who.mother else panic("The kid has no mother."))
  expect renamed.rename(mother, "Duchess") is none and renamed.rename(23, "Little Miss") is none
  work(edit plain, herds, 600, true)
  work(edit renamed, herds, 600, true)

  // The books count the seconds of hire, and stop when the job ends.
  expect plain.job.outcome() == Outcome.cleared and renamed.job == plain.job
  expect renamed.time == plain.time and renamed.pasture == plain.pasture
  expect renamed.bodies[24..].map(kid => kid.who.name)
    == plain.bodies[24..].map(kid => kid.who.name)
}
