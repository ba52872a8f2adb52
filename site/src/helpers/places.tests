// Places on the first hill.
import shading { Vec2, vec2 }
import ../art/goats
import ../art/slope
import ../life/body { Body }
import ../life/breed { Breed }
import ../life/ground { root_of }
import ../life/world { World }
import ../rules/food { Food }
import ../rules/plant { Plant }
import ../rules/plots { plot_count, plots_around }
import ./opening { twin_at_opening }

// It's among them as a new game opens, but not so near to one that a press would choose her.
pub const beside_toggenburgs = vec2(24.6, 20)

// The root of a grown plant that has only its own kind around it, on the first hillside.
pub fn heart_of_patch(food: Food) -> Vec2 {
  plants = World(1).pasture.plants
  for plot in reverse 0..plot_count {
    is_surrounded = plots_around(plot, 1).all(other => plants[other] == Plant.grown(food))
    if is_surrounded { return root_of(plot) }
  }

  panic("There's no patch of {food.label}.")
}

pub fn trees() -> List<Vec2> { World(1).plots_with(:apple).map(root_of) }

// The ground that's behind the thickest part of a goat, as she's drawn on all fours.
pub fn flank_of(body: Body) -> Vec2 {
  solid = goats.paint(body, false, 0).filter(mark => mark.shape != :haze)
  belly = solid.max_by(mark => mark.to_radius) else panic("She isn't drawn.")
  slope.to_ground(belly.to)
}

// The game has to be paused at its opening. A press on this place lands on one of a herd's goats.
pub fn goat_of(breed: Breed) -> Vec2 {
  body =
    twin_at_opening().bodies.first_where(body => body.who.breed == breed) else panic("No goats.")
  flank_of(body)
}
