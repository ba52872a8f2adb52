import random
import shading { vec2 }
import ../rules/plots { Zone, plot_count }
import ../rules/taste { Taste }

// Whether a goat at the foot of the hill would walk to a thistle, if they grew only in one zone.
fn is_tempted(goat: Goat, zone: Zone) -> Bool {
  plants = List.filled_by(plot_count, plot => {
    Plant { food: :thistle, size: if zone_of(plot) == zone { 6 } else { 0 } }
  })

  var rng = random.new(1)
  at = vec2(20, 22.5)
  most_tempting(goat, at, Range { middle: at, radius: 4.8 }, [], plants, edit rng) is not none
}

fn goat_with(taste: Taste) -> Goat { Goat([taste; 6], caution: 10) }

test "a goat waits for as many sightings as its caution asks, unless it's very hungry" {
  expect is_tempted(goat_with(:seen(10)), :hill)
  for taste in [Taste.unknown, :seen(9)] {
    var goat = goat_with(taste)
    while goat.hunger < 80 {
      expect not is_tempted(goat, :hill)
      _ = goat.digest()
    }

    expect is_tempted(goat, :hill)
  }
}

test "a goat doesn't cross the lane for a food that it likes" {
  expect is_tempted(goat_with(:tried(100)), :hill)
    and not is_tempted(goat_with(:tried(100)), :verge)
}
