import ../life/world { World }

test "a press on a tree's trunk or crown washes that tree" (seed: u16) {
  world = World(seed)
  for plot in world.plots_with(:apple) {
    for part in [
      Vec2.zero(),
      fork,
      crown,
      crown + vec2(1.2, 0),
      crown - vec2(1.2, 0),
      vec2(0, 3.4),
    ] {
      var washed = copy world
      expect washed.wash_tree(slope.to_ground(slope.to_picture(root_of(plot)) - part))
      expect washed.pasture.plants[plot].is_washed
    }
  }
}
