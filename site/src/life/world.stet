// Everything that lives on the hillside, and the passing of time.
import random { Rng }
import shading
import ../rules/pasture { Pasture }
import ../rules/plots { plot_count }
import ./hillside

pub const day_seconds = 90.0

// The plots take turns to grow, and `growth_turns` counts the turns that have been taken.
pub type World {
  pub readonly pasture: Pasture,
  pub readonly time: F64 = 0.0,
  growth_turns: Int = 0,
  rng: Rng,
}

pub fn World.new(seed: Int) -> World {
  var rng = random.new(seed)
  pasture = Pasture(hillside.overgrown(edit rng))
  World { pasture, rng }
}

// This runs from 0.0 to 1.0 between one morning and the next.
pub fn World.time_of_day(self) -> F32 { shading.fract(F32(@time / day_seconds)) }

// Moves the world on by a step, which should be a tenth of a second or less.
pub fn World.step(edit self, seconds: F32) {
  @time += seconds
  @grow_plants()
}

fn World.grow_plants(edit self) {
  while F64(@growth_turns) < @time * plot_count {
    hillside.grow_for_a_second(edit @pasture, edit @rng, @growth_turns % plot_count)
    @growth_turns += 1
  }
}
