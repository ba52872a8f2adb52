// These tests play whole jobs, as a person might.
import ../rules/job { Outcome }
import ./breed { Breed }
import ./world { World, fans_of, run_for, send }

// Every few seconds, each herd that has run out of brambles is led to some more.
fn work(edit world: World, herds: [Breed], seconds: Int) {
  for _ in 0..seconds / 5 {
    if world.job.outcome() is not none { return }
    for breed in herds {
      camp = world.destination_of(breed).camp
      bramble = world.nearest_bramble(camp) else continue
      if (bramble - camp).length() > 3 { send(edit world, breed, bramble) }
    }

    run_for(edit world, 5)
  }
}

// The herds begin in the Toggenburgs' company, where they can learn about brambles.
fn play(seed: Int, herds: [Breed], seconds: Int) -> World {
  var world = World(seed)
  for breed in herds { send(edit world, breed, world.herd(:toggenburg).camp) }
  work(edit world, herds, seconds)
  world
}

test "the Toggenburgs can't clear a hill in ten minutes alone, but can with two herds of pupils" {
  expect play(2, [:toggenburg], 600).job.brambles_cleared() < 60
  expect play(2, [:toggenburg, :saanen, :bagot], 600).job.outcome() == Outcome.cleared
}

test "the Guernseys teach the others to eat apple leaves, and the job is lost" {
  world = play(2, [:toggenburg, :saanen, :bagot, :guernsey], 600)
  expect world.job.outcome() == Outcome.dismissed
  expect fans_of(world, :saanen, :apple) > 0
}

test "hire is charged only for herds on the hill, and only until the job is over" {
  var world = World(1)
  run_for(edit world, 80)
  expect world.job.bill().hire == 10

  world = play(2, [:toggenburg, :saanen, :bagot, :guernsey], 600)
  closed = copy world.job
  run_for(edit world, 30)
  expect world.job == closed
}
