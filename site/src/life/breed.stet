// The four herds that are for hire, and what they were raised on.
import json { Json }
import random { Rng }
import ../rules/food { Food, food_count }
import ../rules/goat { Goat }
import ../rules/taste { Taste }

pub table Breed | label: Str    | head_count: Int | upbringing: Str {
  toggenburg    | "Toggenburgs" | 4               | "Hedgerow goats. They know their job, but they're few."
  saanen        | "Saanens"     | 8               | "Dairy goats, raised on nothing but clover."
  bagot         | "Bagots"      | 5               | "Moorland goats, raised on thistles and bracken."
  guernsey      | "Guernseys"   | 6               | "Fine bramble eaters, but they grew up in an orchard."
}

pub Breed is Json

// What one goat of the herd is called.
pub table singular_of(breed: Breed) -> Str {
  :toggenburg => "Toggenburg"
  :saanen     => "Saanen"
  :bagot      => "Bagot"
  :guernsey   => "Guernsey"
}

// The food is unfamiliar if this is none.
table usual_liking(breed: Breed, food: Food) -> Int? {
  _           | :clover  => 50
  :toggenburg | :bramble => 80
  :toggenburg | :ragwort => -80
  :bagot      | :thistle => 80
  :bagot      | :bracken => 55
  :bagot      | :ragwort => 20
  :guernsey   | :bramble => 65
  :guernsey   | :apple   => 70
  _           | _        => none
}

// No two goats had quite the same upbringing.
pub fn Breed.raise_goat(self, edit rng: Rng) -> Goat {
  claim result.is_fresh() and every food: Food { result.taste(food) is not :seen(_) }

  var tastes = [Taste.unknown; food_count]
  for food in Food.all {
    liking = usual_liking(self, food) else continue
    tastes[Int(food)] = Taste.tried(0).changed_by(liking + rng.between(-15, 15))
  }

  Goat(tastes, caution: rng.between(6, 50))
}
