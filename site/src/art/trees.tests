import ../life/world { World }
import ./picking { tree_at }

test "a press on a tree's trunk or crown washes that tree" (seed: u16) {
  world = World(seed)
  for plot in world.plots_with(:apple) {
    for part in [
      Vec2.zero(),
      fork,
      crown,
      crown + vec2(1.2, 0),
      crown - vec2(1.2, 0),
      vec2(0, 3.4),
    ] {
      tree = tree_at(world, slope.to_picture(root_of(plot)) - part) else panic("It's missed.")
      var washed = copy world
      expect washed.wash_tree(tree) and washed.pasture.plants[plot].is_washed
    }
  }
}

test "a press on the verge, or just in front of a tree, finds no tree" {
  world = World(1)
  for ground in [vec2(20, 27), root_of(world.plots_with(:apple)[0]) + vec2(0, 1.5)] {
    expect tree_at(world, slope.to_picture(ground)) is none
  }
}
