// Places on the ground are Vec2s, measured in plots from the hill's top left corner.
import math { tau }
import random { Rng }
import shading { Vec2, direction, vec2 }
import ../rules/plots { Plot, column_of, columns, plot_at, row_of, rows }

// Where a plot's plant has its root. Each is a little off center, to hide the grid.
pub fn root_of(plot: Plot) -> Vec2 {
  offset = vec2(0.12 + shading.random(plot * 2) * 0.76, 0.2 + shading.random(plot * 2 + 1) * 0.6)
  vec2(F32(column_of(plot)), F32(row_of(plot))) + offset
}

pub fn plot_under(at: Vec2) -> Plot { plot_at(at.x.to_int_clamped(), at.y.to_int_clamped()) }

// The nearest place that's inside the walls.
pub fn inside_walls(at: Vec2) -> Vec2 {
  at.max(vec2(0.3, 0.3)).min(vec2(columns - 0.3, rows - 0.3))
}

pub fn between(edit rng: Rng, low: F32, high: F32) -> F32 { low + F32(rng.float()) * (high - low) }

// A random place within a circle.
pub fn somewhere_near(edit rng: Rng, middle: Vec2, radius: F32) -> Vec2 {
  middle + direction(between(edit rng, 0, tau)) * (between(edit rng, 0, 1).sqrt() * radius)
}
