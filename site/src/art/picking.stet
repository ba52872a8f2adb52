// Finds the goat or the tree that's drawn at a place in the picture, for a press that lands there.
import shading { Vec2 }
import ../life/body { Body }
import ../life/ground { root_of }
import ../life/world { World }
import ../rules/plots { Plot }
import ./scene { from_back_to_front, paint_goat }
import ./slope
import ./trees

// It's in plots, and is enough to fill the gaps between her legs.
const margin_round_goat: F32 = 0.25

// The goat that's drawn here, or the one in front if there are several.
// Where there's none, it's the nearest that's within the margin.
pub fn goat_at(world: World, at: Vec2) -> Body? {
  var found: Body? = none, least_gap = margin_round_goat
  for body in from_back_to_front(world) {
    for mark in paint_goat(body, world) {
      gap = max(mark.distance_to(at), 0)
      if mark.shape != :haze and gap <= least_gap { (found, least_gap) = (some(body), gap) }
    }
  }

  found
}

// The living tree whose trunk or crown is drawn here, or the nearest if there are several.
pub fn tree_at(world: World, at: Vec2) -> Plot? {
  likeliest_root = slope.to_ground(at) + trees.target_to_root
  tree = try world.plots_with(:apple).min_by(plot => (root_of(plot) - likeliest_root).length())
  if (root_of(tree) - likeliest_root).length() > trees.target_radius { none } else { tree }
}
