import ./plant { bare }
import ./plots { plot_at }
import ./taste { Taste }

const thistle_plot = plot_at(10, 10)
const tree_plot = plot_at(11, 10)

// Goat 0 likes thistles and apple leaves, and stands beside both. Goats 1 and 2 know nothing, and
// stand just in sight of it and just out of sight.
fn small_pasture(leaves: Int = 2) -> Pasture {
  var plants = List.filled(plot_count, bare)
  plants[thistle_plot] = Plant.grown(:thistle)
  plants[tree_plot] = Plant { food: :apple, size: leaves }

  var pasture = Pasture(plants)
  teacher = Goat([:unknown, :unknown, :tried(50), :unknown, :unknown, :tried(50)])
  pasture.admit(teacher, plot_at(10, 11))
  pasture.admit(Goat([Taste.unknown; food_count]), plot_at(13, 11))
  pasture.admit(Goat([Taste.unknown; food_count]), plot_at(14, 11))
  pasture
}

test "a goat that saw a thistle eaten will sample it, and one that was too far away won't" {
  var pasture = small_pasture()
  expect pasture.bite(0, thistle_plot)
  expect not pasture.bite(1, thistle_plot)  // It's out of reach.

  for id in 1..=2 { pasture.move(id, thistle_plot) }
  expect not pasture.bite(2, thistle_plot)
  expect pasture.bite(1, thistle_plot)
  expect pasture.standing(:thistle) == 4
  expect pasture.goats.map(goat => goat.mouthfuls()) == [1, 1, 0]
}

test "a stripped tree stays dead, and nothing else takes its plot" {
  var pasture = small_pasture()
  expect pasture.bite(0, tree_plot) and pasture.bite(0, tree_plot)
  expect not pasture.bite(0, tree_plot)
  pasture.grow(tree_plot)
  pasture.sow(tree_plot, :clover)
  expect pasture.plants[tree_plot] == Plant { food: :apple, size: 0 }
  expect pasture.living_plants(:apple) == 0 and not pasture.wash(tree_plot)
}

test "a tree's leaves give a stomachache only once it's washed" {
  var pasture = small_pasture(leaves: 8)
  expect pasture.bite(0, tree_plot)
  for _ in 0..15 { expect not pasture.digest(0) }

  expect pasture.wash(tree_plot) and not pasture.wash(tree_plot) and not pasture.wash(thistle_plot)
  expect pasture.bite(0, tree_plot)
  for _ in 0..4 { expect not pasture.digest(0) }
  expect pasture.digest(0)
}

test "a goat reaches the eight plots around it, and no farther" {
  (column, row) = (each(8..=12), each(8..=12))
  var pasture = small_pasture()
  pasture.move(0, plot_at(column, row))
  expect pasture.bite(0, thistle_plot) == (9 <= column <= 11 and 9 <= row <= 11)
}

test "ragwort is the only plant that gives a stomachache unless it's washed" {
  food = each(Food.clover, :bramble, :thistle, :bracken, :ragwort, :apple)
  var pasture = Pasture(List.filled(plot_count, Plant.grown(food))), aches = 0
  pasture.admit(Goat([Taste.tried(50); food_count]), 0)
  expect pasture.bite(0, 0)
  for _ in 0..15 {
    if pasture.digest(0) { aches += 1 }
  }

  expect aches == (if food == :ragwort { 1 } else { 0 })
}

test "a washed tree is still washed after it's been eaten from and has grown back" {
  var pasture = small_pasture(leaves: 7)
  expect pasture.wash(tree_plot) and pasture.bite(0, tree_plot)
  for _ in 0..100 { pasture.grow(tree_plot) }
  expect pasture.plants[tree_plot] == Plant { food: :apple, size: 60, is_washed: true }
}

// Goat 0 is keen and very hungry, and its tree has 7 mouthfuls.
fn hungry_pasture() -> Pasture {
  var pasture = small_pasture(leaves: 7)
  while pasture.goats[0].hunger < 100 { _ = pasture.digest(0) }
  pasture
}

test "a goat leaves a washed tree's last 6 mouthfuls, and the one that it took is bitter" {
  var pasture = hungry_pasture()
  expect pasture.wash(tree_plot) and pasture.bite(0, tree_plot)
  expect pasture.plants[tree_plot].size == 6 and pasture.goats[1].taste(:apple) == :seen(1)

  before = copy pasture
  expect not pasture.bite(0, tree_plot)
  expect pasture == before

  for _ in 0..4 { expect not pasture.digest(0) }
  expect pasture.digest(0)
}

test "a goat can take all 7 mouthfuls of a tree that isn't washed" {
  var pasture = hungry_pasture()
  for _ in 0..7 { expect pasture.bite(0, tree_plot) }
  expect pasture.living_plants(:apple) == 0
}

test "one mouthful moves a liking of 50 by that food's own amount" {
  (food, is_washed, liking) = each(
    (Food.clover, false, 52),
    (Food.bramble, false, 54),
    (Food.thistle, false, 54),
    (Food.bracken, false, 52),
    (Food.apple, false, 56),
    (Food.ragwort, false, 25),
    (Food.apple, true, 25),
  )

  var pasture = Pasture(List.filled(plot_count, Plant.grown(food)))
  pasture.admit(Goat([Taste.tried(50); food_count]), 0)
  if is_washed { expect pasture.wash(0) }
  expect pasture.bite(0, 0)
  for _ in 0..12 { _ = pasture.digest(0) }
  expect pasture.goats[0].taste(food) == :tried(liking)
}
