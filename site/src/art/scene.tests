// These say what the scene draws, for the tests of what a press finds.

// Every mark of every goat but her shadow, with her number, in the order that they're drawn.
pub fn goat_marks(world: World) -> List<(Size, Mark)> {
  painted = world.bodies.map(body => {
    goats.paint(body, world.tree_being_eaten_by(body) is not none, F32(world.time))
  })

  figures_by_row(world, Lens()).flat_map(row => row).filter_map(mark => {
    if mark.shape == :haze { return none }
    (try painted.find_where(marks => marks.has(mark)), mark)
  })
}

// The goat that the shader leaves on top here, and how much of this very small pixel she covers.
pub fn shown_at(marks: [(Size, Mark)], at: Vec2) -> (Size, F32)? {
  (id, mark) = try marks.last_where(((_, mark)) => mark.color_at(at, 0.001).a > 0)
  (id, mark.color_at(at, 0.001).a)
}
