// How a goat chooses among the plants that it's willing to eat.
import random { Rng }
import shading { Vec2 }
import ../rules/food { Food }
import ../rules/goat { Goat }
import ../rules/plant { Plant }
import ../rules/plots { Plot, plots_around, steps_between, zone_of }
import ./ground { between, plot_under, root_of }

// Goats are browsers, and would rather reach up than down.
table relish(food: Food) -> F32 {
  :clover => 0.22
  :apple  => 2.0
  else    => 1.0
}

// This is 0.0 for a food that the goat wouldn't go out of its way for.
fn appeal(goat: Goat, food: Food) -> F32 {
  if not goat.will_eat(food) { return 0 }
  interest: F32 = match goat.taste(food) {
    :tried(liking) => F32(liking + 20) * relish(food)
    :seen(times) if times >= goat.caution => 45 * relish(food)
    else => if goat.is_very_hungry() { 15 } else { 0 }
  }

  // A goat tires of whatever it has just been eating.
  interest / (1 + F32(goat.recent_mouthfuls_of(food)) * 0.15)
}

// A circle of ground. It doesn't reach across the lane.
pub data Range { middle: Vec2, radius: F32 }

fn Range.plots(self) -> List<Plot> {
  middle = plot_under(@middle)
  plots_around(middle, @radius.to_int_clamped() + 1).filter(plot => {
    zone_of(plot) == zone_of(middle) and (root_of(plot) - @middle).length() <= @radius
  })
}

// The plot that a goat standing `at` a place would most like to walk to. `taken` has the plots that
// other goats have in mind.
pub fn most_tempting(
  goat: Goat,
  at: Vec2,
  range: Range,
  taken: [Plot],
  plants: [Plant],
  edit rng: Rng,
) -> Plot? {
  appeals = Food.all.map(food => appeal(goat, food))
  var best: Plot? = none, best_score: F32 = 0
  for plot in range.plots() {
    plant = plants[plot]
    if not plant.can_be_eaten() { continue }

    // There's room for any number of goats around a tree.
    room = if plant.is_tree() { 1 } else { elbow_room(plot, taken) }
    whim = between(edit rng, 0.7, 1.3)
    score = appeals[Int(plant.food)] * room * whim / (2 + (root_of(plot) - at).length())
    if score > best_score { (best, best_score) = (plot, score) }
  }

  best
}

fn elbow_room(plot: Plot, taken: [Plot]) -> F32 {
  if taken.has(plot) { return 0 }
  1 / F32(1 + taken.count(other => steps_between(plot, other) == 1))
}
