// The farthest that any of a goat's marks reaches, to the right of its feet and above them.
fn reach_of(body: Body) -> Vec2 {
  feet = slope.to_picture(body.walker.at)
  var reach = Vec2.zero()
  for mark in paint(body, false, 0).filter(mark => mark.shape != :haze) {
    reach = reach.max((mark.to - feet) * vec2(1, -1))
  }

  reach
}

fn nanny() -> Body {
  Body { id: 0, name: "", breed: :saanen, walker: Walker { at: vec2(9, 9) } }
}

test "a goat's head is at the end that it's facing, and goes down when it eats or rests" {
  turned = Body { ..nanny(), walker: Walker { at: vec2(9, 9), facing: -1 } }
  expect reach_of(nanny()).x > reach_of(turned).x + 0.1
  expect reach_of(Body { ..nanny(), stoop: 1 }).y < reach_of(nanny()).y - 0.2
  expect reach_of(Body { ..nanny(), slump: 1 }).y < reach_of(nanny()).y - 0.2
}

test "a newborn kid is about half its mother's height" {
  expect 0.4 < reach_of(Body { ..nanny(), growth: 0 }).y / reach_of(nanny()).y < 0.6
}

test "a goat is drawn the same size on the next hill, where she has another number" {
  // The first mark is her shadow, which doesn't move as she breathes.
  expect paint(Body { ..nanny(), id: each(1..36) }, false, 0)[0] == paint(nanny(), false, 0)[0]
}
