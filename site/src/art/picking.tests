import shading { vec2 }
import ../life/body { Activity }
import ../life/walker { Walker }
import ../life/world { with_bodies }
import ./marks { Mark }
import ./scene { goat_marks, shown_at }

fn is_near(mark: Mark, at: Vec2) -> Bool {
  quad = mark.quad(0.3)
  [quad.across, quad.down].all(side => (at - quad.center).dot(side).abs() <= side.length_squared())
}

type Posture = standing | running | grazing | lying | aching | rearing
data Stance { posture: Posture, across: u8, down: u8, facing: i8, growth: u8 }

// One goat of each herd is crowded round a tree, and the rest are out of the way.
fn crowd_at_tree(stances: [Stance; 4]) -> (World, Vec2) {
  world = World(1)
  tree = world.plots_with(:apple)[0]
  var bodies = copy world.bodies
  for k, stance in stances {
    edit body = bodies[[0, 4, 12, 17][k]]
    body.who.growth = min(F32(stance.growth) / 128, 1)
    body.walker = Walker {
      at: root_of(tree) + vec2(F32(stance.across) / 100, F32(stance.down) / 150),
      facing: (F32(stance.facing) / 32).clamp(-1, 1),
      stride: F32(stance.across),
    }

    match stance.posture {
      :standing => {}
      :running => body.walker.velocity = vec2(5, 0)
      :grazing => body.stoop = 1
      :lying => (body.activity, body.slump) = (Activity.resting, 1)
      :aching => (body.activity, body.slump) = (Activity.aching, 1)
      :rearing => (body.activity, body.stoop) = (Activity.eating(tree, 3), 1)
    }
  }

  (with_bodies(world, bodies), slope.to_picture(root_of(tree)))
}

test "a press finds the goat that's drawn on top there, and finds none that isn't near" (
  stances: [Stance; 4],
) {
  set_time_limit(120s)
  (world, root) = crowd_at_tree(stances)
  marks = goat_marks(world).filter(((_, mark)) => (mark.from - root).length() < 6)

  // These are the ends of her horns, ears, muzzle, tail and legs, and then all that's around.
  places = marks.map(((_, mark)) => mark.from.mix(mark.to, 0.9))
    + List.filled_by(100, k => root + vec2(F32(k % 10) * 0.6 - 1.5, F32(k / 10) * 0.4 - 2.4))
  for at in places {
    found = goat_at(world, at)?.id
    if shown_at(marks, at) is some((id, coverage)) and coverage == 1 { expect found == id }
    expect found is none or marks.any(((id, mark)) => found == id and is_near(mark, at))
  }
}
