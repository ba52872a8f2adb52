// All the plants and all the goats. Other modules decide where goats walk and what they try to eat,
// but they can only change a Pasture through these methods, so the rules here hold whatever they
// do.
import ./food { Food, food_count }
import ./goat { Goat, Meal, a_second_later, rise_for }
import ./plant { Plant }
import ./plots { Plot, column_of, plot_count, row_of, steps_between }

// A goat can bite a plant that's this many steps away, and see what a companion eats from this far.
pub const reach = 1
pub const sight = 3

// `stands` has the plot that each goat is on. `supplied` counts all the mouthfuls of each Food that
// there have ever been.
pub type Pasture {
  pub readonly plants: List<Plant>,
  pub readonly goats: List<Goat>,
  pub readonly stands: List<Plot>,
  supplied: [Int; food_count],
} where plants.size == plot_count and stands.size == goats.size
  // Every mouthful is either still on a plant or credited to a goat.
  claim every food: Food {
    standing(@plants, food) + eaten(@goats, food) == @supplied[Int(food)]
  }
  // A washed tree is never dead.
  claim every plant in @plants { not plant.is_washed or plant.size > 0 }
  // The rest say which method may make each kind of change, so they also bind any that's added
  // later.
  claim every pub method {
    keeps_every_goat(old self, self) and keeps_every_plant(old self, self)
  }
  claim every pub method { spares_washed_trees(old self, self) }
  claim every pub method except [bite] { nothing_is_eaten(old self, self) }
  claim every pub method except [bite] { no_taste_is_acquired(old self, self) }
  claim every pub method except [digest] { no_liking_falls(old self, self) }
  claim every pub method except [bite, digest] { stomachs_are_unchanged(old self, self) }
  claim every pub method except [admit, move] { @stands == old @stands }
  claim every pub method except [wash] {
    every plot in 0..plot_count { @plants[plot].is_washed == (old @plants)[plot].is_washed }
  }

// No goat leaves, or forgets a food that it has tried.
spec fn keeps_every_goat(before: Pasture, after: Pasture) -> Bool {
  before.goats.size <= after.goats.size and every id, goat in before.goats {
    every food: Food {
      if goat.taste(food).is_familiar() { after.goats[id].taste(food).is_familiar() }
    }
  }
}

// A living plant isn't replaced, no tree is added or taken away, and a stripped tree stays dead.
spec fn keeps_every_plant(before: Pasture, after: Pasture) -> Bool {
  every plot, was in before.plants {
    spec now = after.plants[plot]
    (now.food == was.food or (was.size == 0 and was.food != :apple and now.food != :apple))
      and (if was.food == :apple and was.size == 0 { now.size == 0 })
  }
}

// A washed tree stays washed, and never loses any of its last 6 mouthfuls.
spec fn spares_washed_trees(before: Pasture, after: Pasture) -> Bool {
  every plot, was in before.plants {
    if was.is_washed {
      after.plants[plot].is_washed and after.plants[plot].size >= min(was.size, 6)
    }
  }
}

// No plant shrinks, no goat's count changes, and no goat sees or samples anything new.
spec fn nothing_is_eaten(before: Pasture, after: Pasture) -> Bool {
  (every plot, was in before.plants { after.plants[plot].size >= was.size })
    and every id, goat in before.goats {
      every food: Food {
        after.goats[id].mouthfuls_of(food) == goat.mouthfuls_of(food)
          and (goat.taste(food).is_familiar() or after.goats[id].taste(food) == goat.taste(food))
      }
    }
}

// No goat comes to like a food. That takes a mouthful, whether its own or a companion's.
spec fn no_taste_is_acquired(before: Pasture, after: Pasture) -> Bool {
  every id, goat in before.goats {
    every food: Food {
      goat.taste(food).liking() > 0 or after.goats[id].taste(food).liking() <= 0
    }
  }
}

spec fn no_liking_falls(before: Pasture, after: Pasture) -> Bool {
  every id, goat in before.goats {
    every food: Food {
      after.goats[id].taste(food).liking() >= goat.taste(food).liking()
    }
  }
}

spec fn stomachs_are_unchanged(before: Pasture, after: Pasture) -> Bool {
  every id, goat in before.goats {
    after.goats[id].hunger == goat.hunger and after.goats[id].recent_meals == goat.recent_meals
  }
}

spec fn standing(plants: [Plant], food: Food) -> Int {
  plants.sum(plant => plant.mouthfuls_of(food))
}

spec fn eaten(goats: [Goat], food: Food) -> Int { goats.sum(goat => goat.mouthfuls_of(food)) }

pub fn Pasture.new(take plants: List<Plant>) -> Pasture {
  require plants.size == plot_count
  proved require every plant in plants { not plant.is_washed or plant.size > 0 }
  claim result.plants == plants and result.goats.is_empty()

  var supplied = [0; food_count]
  for food in Food.all {
    supplied[Int(food)] = plants.sum(plant => plant.mouthfuls_of(food))
  }

  Pasture { plants, goats: [], stands: [], supplied }
}

pub fn Pasture.standing(self, food: Food) -> Int { @plants.sum(plant => plant.mouthfuls_of(food)) }

pub fn Pasture.living_plants(self, food: Food) -> Int {
  @plants.count(plant => plant.food == food and not plant.is_bare())
}

// A goat may bring mouthfuls with it, from another hillside.
pub fn Pasture.admit(edit self, goat: Goat, plot: Plot) {
  claim @goats == old @goats + [goat] and @stands == old @stands + [plot]
  claim @plants == old @plants

  @goats.push(goat)
  @stands.push(plot)
  for food in Food.all { @supplied[Int(food)] += goat.mouthfuls_of(food) }
}

pub fn Pasture.move(edit self, id: Size, plot: Plot) {
  require id < @goats.size
  claim @goats == old @goats and @plants == old @plants
  claim every other, was in old @stands {
    @stands[other] == (if other == id { plot } else { was })
  }

  @stands[id] = plot
}

// ## Eating

pub fn Pasture.can_see(self, watcher: Size, eater: Size) -> Bool {
  require watcher < @goats.size and eater < @goats.size
  spec across = column_of(@stands[watcher]) - column_of(@stands[eater])
  spec down = row_of(@stands[watcher]) - row_of(@stands[eater])

  claim result == (watcher != eater and -3 <= across <= 3 and -3 <= down <= 3)

  watcher != eater and steps_between(@stands[watcher], @stands[eater]) <= sight
}

// The goat takes one mouthful from a plot, and its companions watch. Returns false if it can't or
// won't.
pub fn Pasture.bite(edit self, id: Size, plot: Plot) -> Bool {
  require id < @goats.size
  spec before = old self
  spec food = before.plants[plot].food
  spec eater = before.goats[id]
  spec across = column_of(before.stands[id]) - column_of(plot)
  spec down = row_of(before.stands[id]) - row_of(plot)
  spec is_bitter = food == :ragwort or (food == :apple and before.plants[plot].is_washed)

  claim result
    == (before.plants[plot].size > (if before.plants[plot].is_washed { 6 } else { 0 })
      and -1 <= across <= 1
      and -1 <= down <= 1
      and eater.will_eat(food))
  claim if not result { identical(self, before) }

  // An unfamiliar plant is sampled only in great hunger, or after seeing it eaten, and a familiar
  // one is eaten only if it's liked.
  claim if result and not eater.taste(food).is_familiar() {
    eater.hunger >= 80 or eater.taste(food) is :seen(_)
  }

  claim if result and eater.taste(food) is :tried(liking) { liking > 0 }

  // The mouthful comes off this plant alone, and goes to this goat alone.
  claim if result {
    @plants[plot] == Plant { ..before.plants[plot], size: before.plants[plot].size - 1 }
  }

  claim every other in 0..plot_count { other == plot or @plants[other] == before.plants[other] }
  claim @goats.size == before.goats.size and @supplied == before.supplied
  claim if result {
    every other in 0..@goats.size {
      every kind: Food {
        @goats[other].mouthfuls_of(kind)
          == before.goats[other].mouthfuls_of(kind)
            + (if other == id and kind == food { 1 } else { 0 })
      }
    }
  }

  // It fills this goat's stomach alone, and puts no goat off anything.
  claim if result {
    @goats[id].recent_meals == eater.recent_meals + [Meal { food, is_bitter, age: 0 }]
  }

  claim if result { @goats[id].hunger == max(eater.hunger - 3, 0) }
  claim every other in 0..@goats.size {
    other == id
      or (@goats[other].recent_meals == before.goats[other].recent_meals
        and @goats[other].hunger == before.goats[other].hunger)
  }

  claim @goats[id].taste(food).liking() >= eater.taste(food).liking()

  // Only the goats that are in sight learn from it, and only about this food.
  claim if result {
    every other in 0..@goats.size {
      every kind: Food {
        if kind == food and before.can_see(other, id) {
          @goats[other].taste(kind) == before.goats[other].taste(kind).after_watching()
        } else if kind != food or other != id {
          @goats[other].taste(kind) == before.goats[other].taste(kind)
        }
      }
    }
  }

  plant = @plants[plot]
  if not plant.can_be_eaten() or steps_between(@stands[id], plot) > reach { return false }
  if not @goats[id].will_eat(plant.food) { return false }

  @plants[plot].size -= 1
  @goats[id].swallow(plant.food, plant.is_bitter())
  @show_companions(id, plant.food)
  true
}

fn Pasture.show_companions(edit self, eater: Size, food: Food) {
  require eater < @goats.size

  for watcher in 0..@goats.size {
    if @can_see(watcher, eater) { @goats[watcher].watch(food) }
  }
}

// One second passes for a goat. Returns true if it brings a stomachache.
pub fn Pasture.digest(edit self, id: Size) -> Bool {
  require id < @goats.size
  spec before = (old @goats)[id]

  claim @plants == old @plants and @supplied == old @supplied
  claim every other in 0..@goats.size { other == id or @goats[other] == (old @goats)[other] }
  claim @goats[id].hunger == min(before.hunger + 2, 100)
  claim result == before.recent_meals.any(meal => meal.is_bitter and meal.age == 4)
  claim if result {
    @goats[id].recent_meals.is_empty()
  } else {
    @goats[id].recent_meals == a_second_later(before.recent_meals)
  }

  claim if result {
    every meal in before.recent_meals {
      @goats[id].taste(meal.food).liking() < before.taste(meal.food).liking()
    }
  }

  claim if not result {
    every food: Food {
      spec settled = before.recent_meals.count(meal => meal.food == food and meal.age == 11)
      @goats[id].taste(food).liking()
        == min(before.taste(food).liking() + settled * rise_for(food), 100)
    }
  }

  claim every food: Food {
    if @goats[id].taste(food) != before.taste(food) {
      before.recent_meals.any(meal => meal.food == food)
        and (result or @goats[id].taste(food).liking() > before.taste(food).liking())
    }
  }

  @goats[id].digest()
}

pub fn Pasture.sleep(edit self, id: Size) {
  require id < @goats.size
  claim @plants == old @plants and @supplied == old @supplied
  claim every other in 0..@goats.size { other == id or @goats[other] == (old @goats)[other] }
  claim every food: Food {
    spec before = (old @goats)[id].taste(food)
    if before is :tried(liking) and liking < 0 {
      @goats[id].taste(food).liking() > liking
    } else {
      @goats[id].taste(food) == before
    }
  }

  @goats[id].sleep()
}

// ## Growing

// A living plant puts on one mouthful, unless it's fully grown. One that was eaten to the ground
// stays dead.
pub fn Pasture.grow(edit self, plot: Plot) {
  spec before = (old @plants)[plot]

  claim @plants[plot].size
    == before.size + (if 0 < before.size < before.food.full_size { 1 } else { 0 })
  claim @plants[plot].food == before.food and @goats == old @goats
  claim every other in 0..plot_count { other == plot or @plants[other] == (old @plants)[other] }

  plant = @plants[plot]
  if plant.is_bare() or plant.size == plant.food.full_size { return }
  @plants[plot].size += 1
  @supplied[Int(plant.food)] += 1
}

// A seedling comes up, if the plot is bare.
pub fn Pasture.sow(edit self, plot: Plot, food: Food) {
  // No plant is ever replaced, and no tree is ever added or brought back to life.
  claim every other in 0..plot_count {
    spec before = (old @plants)[other]
    if other == plot and before.is_bare() and not before.is_tree() and food != :apple {
      @plants[other] == Plant { food, size: 1 }
    } else {
      @plants[other] == before
    }
  }

  claim @goats == old @goats

  if not @plants[plot].is_bare() or @plants[plot].is_tree() or food == :apple { return }
  @plants[plot] = Plant { food, size: 1 }
  @supplied[Int(food)] += 1
}

// Paints a living tree with bitter wash. Returns false if there's none there that needs it.
pub fn Pasture.wash(edit self, plot: Plot) -> Bool {
  spec before = (old @plants)[plot]

  claim result == (before.food == :apple and before.size > 0 and not before.is_washed)
  claim every other, was in old @plants {
    @plants[other]
      == (if result and other == plot { Plant { ..was, is_washed: true } } else { was })
  }

  claim @goats == old @goats

  plant = @plants[plot]
  if not plant.is_tree() or plant.is_bare() or plant.is_washed { return false }
  @plants[plot].is_washed = true
  true
}
