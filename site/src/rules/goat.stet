// One goat's tastes, appetite and digestion. It's all whole numbers, and other modules can change a
// Goat only through these methods. The claims spell out their numbers, so that a slip in a constant
// can't change the rule along with the code.
import json { Json }
import ./food { Food, food_count }
import ./taste { Taste }

pub const most_hunger = 100
pub const very_hungry = 80
const hunger_per_second = 2
const fill_per_mouthful = 3

// A bitter mouthful takes a while to hurt, and a good one stays in mind for longer than that. So a
// stomachache can fall on foods that were eaten before the culprit, as well as after it.
pub const seconds_to_ache = 4
pub const seconds_to_settle = 11

// A stomachache takes this much off a food's liking, for each recent mouthful of it.
pub const blame_per_mouthful = 25

// Each night, a dislike fades by this much.
const nightly_forgiveness = 12

pub type Hunger = Int where 0 <= it <= most_hunger

// One mouthful, `age` seconds after it was swallowed.
pub data Meal { food: Food, is_bitter: Bool, age: Int = 0 }

// `tastes` and `eaten` have an entry for each Food. `caution` is how many mouthfuls of a new food
// the goat likes to see eaten before it goes looking for some.
pub type Goat {
  tastes: [Taste; food_count],
  eaten: [Int; food_count] = [0; food_count],
  pub readonly recent_meals: List<Meal> = [],
  pub readonly hunger: Hunger = 40,
  pub readonly caution: Int,
}
  // A goat likes whatever it has just eaten, so there's always a liking that an ache can lower.
  claim every meal in @recent_meals { @tastes[Int(meal.food)].is_liked() }
  // A bitter mouthful never gets old enough to settle.
  claim every meal in @recent_meals {
    0 <= meal.age <= (if meal.is_bitter { 4 } else { 11 })
  }
  // Only eating and the passing of a second change what's in its stomach.
  claim every pub method except [swallow, digest] {
    @hunger == old @hunger and @recent_meals == old @recent_meals
  }

pub Meal is Json
pub Goat is Json

pub fn Goat.new(tastes: [Taste; food_count], caution: Int = 20) -> Goat {
  claim result.is_fresh()
  claim every food: Food { result.taste(food) == tastes[Int(food)] }

  Goat { tastes, caution }
}

// A goat starts life well short of very hungry, with nothing eaten and nothing to blame.
pub spec fn Goat.is_fresh(self) -> Bool {
  @hunger == 40 and @recent_meals.is_empty() and every food: Food { @mouthfuls_of(food) == 0 }
}

pub fn Goat.taste(self, food: Food) -> Taste { @tastes[Int(food)] }

pub fn Goat.mouthfuls_of(self, food: Food) -> Int { @eaten[Int(food)] }

pub fn Goat.mouthfuls(self) -> Int { @eaten.sum() }

pub fn Goat.is_very_hungry(self) -> Bool {
  claim result == (@hunger >= 80)

  @hunger >= very_hungry
}

pub fn Goat.recent_mouthfuls_of(self, food: Food) -> Int {
  @recent_meals.count(meal => meal.food == food)
}

pub fn Goat.will_eat(self, food: Food) -> Bool {
  claim if @taste(food).is_familiar() {
    result == (@taste(food).liking() > 0)
  } else {
    result == (@hunger >= 80 or @taste(food) is :seen(_))
  }

  match @taste(food) {
    :unknown => @is_very_hungry()
    :seen(_) => true
    :tried(liking) => liking > 0
  }
}

// A kid learns from its mother's milk. It shares her likes and dislikes, but hasn't seen what she
// has seen.
pub spec fn Goat.takes_after(self, mother: Goat) -> Bool {
  @is_fresh() and every food: Food {
    @taste(food)
      == (if mother.taste(food) is :tried(_) { mother.taste(food) } else { Taste.unknown })
  }
}

pub fn Goat.kid(self) -> Goat {
  claim result.takes_after(self)

  var tastes = [Taste.unknown; food_count]
  for food in Food.all {
    if @taste(food).is_familiar() { tastes[Int(food)] = @taste(food) }
  }

  Goat { tastes, caution: @caution }
}

pub fn Goat.swallow(edit self, food: Food, is_bitter: Bool) {
  proved require @will_eat(food)

  claim @mouthfuls_of(food) == old @mouthfuls_of(food) + 1
  claim @recent_meals == old @recent_meals + [Meal { food, is_bitter }]
  claim @hunger == max(old @hunger - 3, 0)
  claim @taste(food).is_liked()
  claim every other: Food {
    if other != food {
      @taste(other) == (old self).taste(other)
        and @mouthfuls_of(other) == (old self).mouthfuls_of(other)
    }
  }

  @tastes[Int(food)] = @taste(food).after_tasting()
  @eaten[Int(food)] += 1
  @recent_meals.push(Meal { food, is_bitter })
  @hunger = max(@hunger - fill_per_mouthful, 0)
}

pub fn Goat.watch(edit self, food: Food) { @tastes[Int(food)] = @taste(food).after_watching() }

// One second passes. Returns true if it brings a stomachache.
pub fn Goat.digest(edit self) -> Bool {
  claim result == (old @recent_meals).any(meal => meal.is_bitter and meal.age == 4)
  claim @hunger == min(old @hunger + 2, 100)

  // A liking falls only in a stomachache, and only for a food in the recent meals.
  claim every food: Food {
    if @taste(food).liking() < (old self).taste(food).liking() {
      result and (old @recent_meals).any(meal => meal.food == food)
    }
  }

  // And every one of those does fall.
  claim if result {
    every meal in old @recent_meals {
      @taste(meal.food).liking() < (old self).taste(meal.food).liking()
    }
  }

  // Otherwise each mouthful that's twelve seconds old has sat well, and raises the liking for it.
  claim if not result {
    every food: Food {
      spec settled = (old @recent_meals).count(meal => meal.food == food and meal.age == 11)
      @taste(food).liking() == min((old self).taste(food).liking() + settled * rise_for(food), 100)
    }
  }

  // Digestion tells a goat nothing about a food that it hasn't just eaten.
  claim every food: Food {
    (old @recent_meals).any(meal => meal.food == food) or @taste(food) == (old self).taste(food)
  }

  claim @eaten == old @eaten

  // A meal stops being recent once it has settled or been blamed, and no sooner.
  claim if result {
    @recent_meals.is_empty()
  } else {
    @recent_meals == a_second_later(old @recent_meals)
  }

  @hunger = min(@hunger + hunger_per_second, most_hunger)
  aches = @recent_meals.any(meal => meal.is_bitter and meal.age >= seconds_to_ache)
  if aches { @blame_recent_meals() } else { @settle_old_meals() }
  aches
}

pub spec fn rise_for(food: Food) -> Int {
  match food {
    :clover | :bracken => 2
    :bramble | :thistle => 4
    :apple => 6
    :ragwort => 0
  }
}

// The meals that are still recent after a second without a stomachache.
pub spec fn a_second_later(meals: [Meal]) -> [Meal] {
  meals.filter(meal => meal.age < 11).map(meal => Meal { ..meal, age: meal.age + 1 })
}

// A goat can't tell which mouthful was the bad one, so they all share the blame.
fn Goat.blame_recent_meals(edit self) {
  meals = replace(edit @recent_meals, [])
  for food in Food.all {
    blame = meals.count(meal => meal.food == food) * blame_per_mouthful
    @tastes[Int(food)] = @taste(food).changed_by(-blame)
  }
}

fn Goat.settle_old_meals(edit self) {
  proved require every meal in @recent_meals { not meal.is_bitter or meal.age < seconds_to_ache }

  var unsettled = List<Meal>()
  for meal in @recent_meals {
    if meal.age < seconds_to_settle {
      unsettled.push(Meal { ..meal, age: meal.age + 1 })
    } else {
      @tastes[Int(meal.food)] = @tastes[Int(meal.food)].changed_by(meal.food.goodness)
    }
  }

  @recent_meals = unsettled
}

// Dislikes fade overnight, but only as far as indifference. From there, the sight of one mouthful
// will talk a goat round, so one bad day needn't put it off a good food for life.
pub fn Goat.sleep(edit self) {
  claim every food: Food {
    if (old self).taste(food) is :tried(liking) and liking < 0 {
      @taste(food).is_familiar() and liking < @taste(food).liking() <= 0
    } else {
      @taste(food) == (old self).taste(food)
    }
  }

  claim @eaten == old @eaten

  for food in Food.all {
    if @taste(food) is :tried(liking) and liking < 0 {
      @tastes[Int(food)] = :tried(min(liking + nightly_forgiveness, 0))
    }
  }
}
