// Lays out an overgrown orchard, and keeps it growing.
import random { Rng }
import shading { Vec2, noise, vec2 }
import ../rules/food { Food }
import ../rules/pasture { Pasture }
import ../rules/plant { Plant, bare }
import ../rules/plots { Plot, columns, hill_rows, plot_count, plots_around, steps_between, zone_of }
import ./ground { between, plot_under, root_of, somewhere_near }

pub const tree_count = 10

// The hill is divided into a coarse grid, and each part of it gets one of these patches.
const patch_columns = 7
const patch_rows = 4
const patch_counts = [(Food.bramble, 10), (:thistle, 6), (:bracken, 5), (:ragwort, 4), (:clover, 3)]

data Patch { food: Food, middle: Vec2, radius: F32 }

pub fn overgrown(edit rng: Rng) -> List<Plant> {
  (patches, trees) = (scatter_patches(edit rng), plant_orchard(edit rng))
  var plants = List<Plant>()
  for plot in 0..plot_count {
    plants.push(match zone_of(plot) {
      :lane => bare
      :verge => Plant.grown(:clover)
      :hill if trees.has(plot) => Plant.grown(:apple)
      :hill if trees.any(tree => steps_between(tree, plot) == 1) => Plant { food: :clover, size: 1 }
      :hill => wild_plant(edit rng, patches, plot)
    })
  }

  plants
}

fn scatter_patches(edit rng: Rng) -> List<Patch> {
  var foods = patch_counts.flat_map(((food, count)) => List.filled(count, food))
  rng.shuffle(edit foods)

  spacing = vec2(F32(columns) / patch_columns, F32(hill_rows) / patch_rows)
  var patches = List<Patch>()
  for k, food in foods {
    cell = vec2(F32(k % patch_columns), F32(k / patch_columns)) + 0.5
    radius = between(edit rng, 3.3, 4.3) * (if food == :ragwort { 0.62 } else { 1.0 })
    patches.push(Patch { food, middle: somewhere_near(edit rng, cell * spacing, 1.5), radius })
  }

  patches
}

// The trees stand in two staggered rows.
fn plant_orchard(edit rng: Rng) -> List<Plot> {
  var trees = List<Plot>()
  for k in 0..tree_count {
    planned = vec2(5 + F32(k) * 4.65, if k % 2 == 0 { 6.0 } else { 14.5 })
    trees.push(plot_under(somewhere_near(edit rng, planned, 2)))
  }

  trees
}

// A patch thins out toward its ragged edge, and there's a little clover in the gaps.
fn wild_plant(edit rng: Rng, patches: [Patch], plot: Plot) -> Plant {
  root = root_of(plot)
  at = root + (vec2(noise(root * 0.3), noise(root * 0.3 + 40)) - 0.5) * 4
  patch = patches.min_by(patch => (at - patch.middle).length() / patch.radius)
    else panic("There are no patches.")
  depth = 1 - (at - patch.middle).length() / patch.radius
  if depth < 0 { return Plant { food: :clover, size: rng.below(3) } }

  size = F32(patch.food.full_size) * (0.6 + depth * 1.6)
  Plant { food: patch.food, size: size.to_int_clamped(1, patch.food.full_size) }
}

// Each second, these are the chances that a plant puts on a mouthful, and that a grown one seeds a
// bare plot that it's been paired with.
table growth_chance(food: Food) -> F64 {
  :clover              => 0.03
  :bramble             => 0.008
  :thistle or :bracken => 0.02
  :ragwort             => 0.05
  :apple               => 0.1
}

table seeding_chance(food: Food) -> F64 {
  :clover              => 0.03
  :bramble             => 0.006
  :thistle             => 0.008
  :bracken or :ragwort => 0.004
  :apple               => 0.0
}

const stray_clover_chance = 0.012

// The verge grows fast enough to keep a waiting herd from going hungry.
const verge_growth_chance = 0.5

pub fn grow_for_a_second(edit pasture: Pasture, edit rng: Rng, plot: Plot) {
  match zone_of(plot) {
    :lane => {}
    :verge => if rng.chance(verge_growth_chance) {
      pasture.grow(plot)
      pasture.sow(plot, :clover)
    }
    :hill if pasture.plants[plot].is_bare() => seed_bare_plot(edit pasture, edit rng, plot)
    :hill => if rng.chance(growth_chance(pasture.plants[plot].food)) { pasture.grow(plot) }
  }
}

fn seed_bare_plot(edit pasture: Pasture, edit rng: Rng, plot: Plot) {
  neighbor = pasture.plants[rng.choice(plots_around(plot, 1)) else plot]
  if neighbor.size == neighbor.food.full_size and rng.chance(seeding_chance(neighbor.food)) {
    pasture.sow(plot, neighbor.food)
  } else if rng.chance(stray_clover_chance) {
    pasture.sow(plot, :clover)
  }
}
