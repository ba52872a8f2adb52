// The six things that grow on the hillside.
import json { Json }

// `full_size` is how many mouthfuls a grown plant has. `goodness` is how much a mouthful that sits
// well raises a goat's liking for more.
pub table Food | label: Str     | full_size: Int | goodness: Int {
  clover       | "clover"       | 4              | 2
  bramble      | "brambles"     | 10             | 4
  thistle      | "thistles"     | 6              | 4
  bracken      | "bracken"      | 6              | 2
  ragwort      | "ragwort"      | 5              | 0
  apple        | "apple leaves" | 60             | 6
}

pub Food is Json

pub const food_count = 6

pub fn Food.title(self) -> Text { @label[..1].upper_ascii() + @label[1..] }
