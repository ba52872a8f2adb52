import random

test "every hillside has its trees, plenty of brambles, and some of each weed" (seed: u16) {
  var rng = random.new(seed)
  pasture = Pasture(overgrown(edit rng))
  expect pasture.living_plants(:apple) == tree_count
  expect 246 <= pasture.living_plants(:bramble) <= 459  // These are the ends over all 65,536 seeds.
  for weed in [Food.thistle, :bracken, :ragwort] { expect pasture.living_plants(weed) > 15 }
}

test "cleared ground turns to clover, brambles don't come from nowhere, and the lane stays bare" {
  var rng = random.new(1), pasture = Pasture(List.filled(plot_count, bare))
  for _ in 0..200 {
    for plot in 0..plot_count { grow_for_a_second(edit pasture, edit rng, plot) }
  }

  expect pasture.living_plants(:clover) > 1200 and pasture.living_plants(:bramble) == 0
  for plot, plant in pasture.plants { expect zone_of(plot) != :lane or plant.is_bare() }
}

test "brambles creep into the bare ground beside them" {
  var plants = List.filled_by(plot_count, plot => {
    if plot % 2 == 0 and zone_of(plot) == :hill { Plant.grown(:bramble) } else { bare }
  })

  var rng = random.new(1), pasture = Pasture(plants)
  before = pasture.living_plants(:bramble)
  for _ in 0..30 {
    for plot in 0..plot_count { grow_for_a_second(edit pasture, edit rng, plot) }
  }

  expect pasture.living_plants(:bramble) > before + 20
}

test "a nibbled tree grows back, and a stripped one never does" {
  var plants = List.filled(plot_count, Plant.grown(:bramble))
  (plants[0], plants[1]) = (Plant { food: :apple, size: 1 }, Plant { food: :apple, size: 0 })

  var rng = random.new(1), pasture = Pasture(plants)
  for _ in 0..1000 {
    for plot in 0..2 { grow_for_a_second(edit pasture, edit rng, plot) }
  }

  expect pasture.plants[..2] == [Plant.grown(:apple), Plant { food: :apple, size: 0 }]
}
