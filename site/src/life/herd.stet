// A herd stays around its camp, which drifts toward whatever its goats would like to eat next.
import random { Rng }
import shading { Vec2, vec2 }
import ../rules/goat { Goat }
import ../rules/plant { Plant }
import ../rules/plots { columns, hill_rows, lane_rows }
import ./appetite { Range, most_tempting }
import ./breed { Breed }
import ./ground { plot_under, root_of }

const verge_middle: F32 = hill_rows + lane_rows + 1.8
const peckish = 50
const drift_per_second: F32 = 0.14
const hungry_drift_per_second: F32 = 0.6

// A herd `is_short_of_food` when most of its goats are well on the way to being very hungry.
pub data Herd {
  breed: Breed,
  camp: Vec2,
  heading_for: Vec2? = none,
  is_short_of_food: Bool = false,
}

// Each herd has its own stretch of the verge, out of sight of the others.
pub fn Herd.waiting(breed: Breed) -> Herd {
  x = (F32(Int(breed)) + 0.5) * columns / F32(Breed.all.size)
  Herd { breed, camp: vec2(x, verge_middle) }
}

pub fn Herd.is_on_hill(self) -> Bool { @camp.y < hill_rows }

// There's nothing to eat in the lane, so a herd that's left there goes on down to the verge.
pub fn Herd.settle_at(edit self, at: Vec2) {
  @camp = if at.y < hill_rows { at } else { vec2(at.x, verge_middle) }
  @heading_for = none
}

// Where its goats graze, and how far they look for the next place.
pub fn Herd.range(self) -> Range {
  Range { middle: @camp, radius: if @is_on_hill() { 4.8 } else { 4.0 } }
}

fn Herd.horizon(self) -> Range { Range { middle: @camp, radius: 8 } }

// The goats take turns at random to say where their herd should go.
pub fn Herd.look_ahead(edit self, goats: [Goat], plants: [Plant], edit rng: Rng) {
  @is_short_of_food = goats.count(goat => goat.hunger > peckish) * 2 > goats.size
  if not @is_on_hill() { return }
  scout = rng.choice(goats) else return
  @heading_for = most_tempting(scout, @camp, @horizon(), [], plants, edit rng).map(root_of)
}

pub fn Herd.drift(edit self, plants: [Plant], seconds: F32) {
  goal = @heading_for else return
  if plants[plot_under(goal)].is_spared() {
    @heading_for = none
  } else if (goal - @camp).length() > 1.5 {
    speed = if @is_short_of_food { hungry_drift_per_second } else { drift_per_second }
    @camp += (goal - @camp).normalize_or_zero() * (speed * seconds)
  }
}
