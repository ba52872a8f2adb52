import ../life/world { World, next_hillside, run_for }

// The farthest that any of a goat's marks reaches, to the right of its feet and above them.
fn reach_of(body: Body) -> Vec2 {
  feet = slope.to_picture(body.walker.at)
  var reach = Vec2.zero()
  for mark in paint(body, false, 0).filter(mark => mark.shape != :haze) {
    reach = reach.max((mark.to - feet) * vec2(1, -1))
  }

  reach
}

fn nanny(growth: F32 = 1) -> Body {
  Body {
    id: 0,
    who: Identity { name: "", breed: :saanen, growth },
    walker: Walker { at: vec2(9, 9) },
  }
}

test "a goat's head is at the end that it's facing, and goes down when it eats or rests" {
  turned = Body { ..nanny(), walker: Walker { at: vec2(9, 9), facing: -1 } }
  expect reach_of(nanny()).x > reach_of(turned).x + 0.1
  expect reach_of(Body { ..nanny(), stoop: 1 }).y < reach_of(nanny()).y - 0.2
  expect reach_of(Body { ..nanny(), slump: 1 }).y < reach_of(nanny()).y - 0.2
}

test "a newborn kid is about half its mother's height" {
  expect 0.4 < reach_of(nanny(growth: 0)).y / reach_of(nanny()).y < 0.6
}

test "a goat is drawn the same size on the next hill, where she has another number" {
  // The first mark is her shadow, which doesn't move as she breathes.
  expect paint(Body { ..nanny(), id: each(1..36) }, false, 0)[0] == paint(nanny(), false, 0)[0]
}

fn portraits(world: World) -> List<List<Mark>> { world.bodies.map(body => paint(body, false, 0)) }

test "renamed goats are drawn as they would have been, and so are later kids, on the next hill too" {
  var plain = World(1), renamed = World(1)
  var born_queenie = copy plain.bodies[0]
  born_queenie.who.name = "Queenie"
  expect paint(born_queenie, false, 0) != portraits(plain)[0]
  for name in ["Queenie", "Bess"] {
    for id in 0..23 { expect renamed.rename(id, "{name} {id}") is none }
    expect portraits(renamed) == portraits(plain)
  }

  run_for(edit plain, 91)
  run_for(edit renamed, 91)
  expect plain.bodies.size == 25 and portraits(renamed) == portraits(plain)
  expect portraits(next_hillside(renamed, 2)) == portraits(next_hillside(plain, 2))
}
