// What grows on one plot.
import ./food { Food }

// `size` is in mouthfuls, and a plot is bare when that's 0. A tree that `is_washed` has been
// painted with a bitter wash.
pub data Plant { food: Food, size: Int, is_washed: Bool = false }
  where 0 <= size <= food.full_size and (food == :apple or not is_washed)

// Goats leave this many mouthfuls on a washed tree.
pub const spared_mouthfuls = 6

pub const bare = Plant { food: :clover, size: 0 }

pub fn Plant.grown(food: Food) -> Plant { Plant { food, size: food.full_size } }

pub fn Plant.is_bare(self) -> Bool { @size == 0 }

pub fn Plant.is_bitter(self) -> Bool { @food == :ragwort or @is_washed }

// No goat bites such a tree, or goes to it, until it has grown.
pub fn Plant.is_spared(self) -> Bool { @is_washed and @size <= spared_mouthfuls }

pub fn Plant.can_be_eaten(self) -> Bool { not @is_bare() and not @is_spared() }

// A tree that's been stripped is dead, but it still stands on its plot.
pub fn Plant.is_tree(self) -> Bool { @food == :apple }

pub fn Plant.mouthfuls_of(self, food: Food) -> Int {
  if @food == food { @size } else { 0 }
}
