// Shows the hillside as one herd sees it. Whatever its goats don't think of as food fades to gray.
import shading { Rgb, gray, mix, rgb }
import ../life/breed { Breed }
import ../life/world { World }
import ../rules/food { Food, food_count }

// Each Food's `fading` runs from 0.0 for its true colors to 1.0 for gray.
pub type Lens { fading: [F32; food_count] = [0; food_count] }

pub fn Lens.new() -> Lens { Lens {} }

// Moves this `share` of the way to a herd's view, or to the true colors if there's no herd.
pub fn Lens.follow(edit self, world: World, herd: Breed?, share: F32) {
  goats = if herd is some(breed) { world.goats_of(breed) } else { [] }
  for food in Food.all {
    doubters = goats.count(goat => not goat.taste(food).is_liked())
    @fading[Int(food)] = mix(@fading[Int(food)], F32(doubters) / F32(max(goats.size, 1)), share)
  }
}

pub fn Lens.fading_of(self, food: Food) -> F32 { @fading[Int(food)] }

pub fn fade(color: Rgb, fading: F32) -> Rgb {
  color.mix(gray((color.r + color.g) * 0.55) + rgb(0.1, 0.11, 0.12), fading)
}
