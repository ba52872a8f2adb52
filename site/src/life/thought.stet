// The moments at which a goat learns something, which are shown in a bubble over its head.
import ../rules/food { Food }
import ../rules/goat { Goat }
import ../rules/taste { most_liking_by_example }

pub const thought_seconds: F32 = 3.2

pub type Idea =
  | curious(food: Food, teacher: Size)
  | sampling(food: Food)
  | fond(food: Food)
  | queasy(blamed: List<Food>)

pub data Thought { idea: Idea, age: F32 = 0 }

// What a goat thinks just after it has watched a companion's mouthful. It takes notice once
// it's half convinced.
pub fn after_watching(watcher: Goat, food: Food, teacher: Size) -> Idea? {
  :seen(times) = watcher.taste(food) else return none
  if times == watcher.caution / 2 { :curious(food, teacher) } else { none }
}

// What a goat thinks about a second of digestion, given how it was before and after.
pub fn after_digesting(before: Goat, after: Goat) -> Idea? {
  blamed = Food.all.filter(food => after.taste(food).liking() < before.taste(food).liking())
  if not blamed.is_empty() { return :queasy(blamed) }

  :fond(try Food.all.first_where(food => {
    before.taste(food).liking() <= most_liking_by_example < after.taste(food).liking()
  }))
}
