// The ground itself, which takes its color from whatever grows on each plot.
import gpu
import shading { Rgb, Rgba, Vec2, floor, noise, sin, smoothstep, srgb, transparent, vec2 }
import ../rules/plant { Plant }
import ../rules/plots { columns, hill_rows, lane_rows, rows }
import ./lens { Lens, fade }
import ./slope

const meadow = srgb(0x8dbb52)
const stubble = srgb(0xcdb474)
const lane_dust = srgb(0xe3cfa0)

// There's one for each Food.
const undergrowth = [meadow, srgb(0x3b4434), srgb(0x5f8578), srgb(0x63401f), srgb(0x9ca23a), meadow]

pub fn color_under(plant: Plant, lens: Lens) -> Rgb {
  if plant.is_tree() { return meadow }
  if plant.is_bare() { return stubble }
  fullness = F32(plant.size) / F32(plant.food.full_size)
  least: F32 = if plant.food == :clover { 0.6 } else { 0.3 }
  color = stubble.mix(undergrowth[Int(plant.food)], min(least + fullness, 1))
  fade(color, lens.fading_of(plant.food))
}

// `colors` has one for each plot, and `blur` is the size of a pixel. It's clear above the skyline.
pub fn color_at(picture: Vec2, colors: gpu.Buffer<Rgb>, blur: F32) -> Rgba {
  at = slope.to_ground(picture)
  coverage = smoothstep(-blur, blur, at.y - slope.crest)
  if coverage == 0 { return transparent }

  ragged = at + (vec2(noise(at * 1.9), noise(at * 1.9 + 17)) - 0.5) * 0.8
  outside = max(max(-ragged.x, ragged.x - columns), -ragged.y) - 0.5
  grass = blend_plots(ragged, colors).mix(meadow * 0.85, smoothstep(-0.3, 0.3, outside))
  mottling = 0.8 + noise(at * 0.35) * 0.22 + noise(picture * vec2(7, 3.5)) * 0.14
  sunlit_crest = 1 + smoothstep(3, slope.crest, at.y) * 0.3
  with_lane(grass * (mottling * sunlit_crest), at).with_alpha(coverage)
}

fn with_lane(grass: Rgb, at: Vec2) -> Rgb {
  from_middle = (at.y - hill_rows - F32(lane_rows) / 2 + sin(at.x * 0.4) * 0.1).abs()
  rough = noise(at * vec2(2.5, 4))
  rut = smoothstep(0.2, 0.05, (from_middle - 0.48).abs())
  dust = lane_dust * (0.88 + rough * 0.16 - rut * 0.2)
  grass.mix(dust, smoothstep(1.1, 0.95, from_middle + rough * 0.25))
}

fn blend_plots(at: Vec2, colors: gpu.Buffer<Rgb>) -> Rgb {
  corner = (at - 0.5).map(floor)
  share = (at - 0.5 - corner).map(part => smoothstep(0.15, 0.85, part))
  upper = plot_color(corner, colors).mix(plot_color(corner + vec2(1, 0), colors), share.x)
  lower = plot_color(corner + vec2(0, 1), colors).mix(plot_color(corner + 1, colors), share.x)
  upper.mix(lower, share.y)
}

fn plot_color(at: Vec2, colors: gpu.Buffer<Rgb>) -> Rgb {
  plot = at.y.to_int_clamped(0, rows - 1) * columns + at.x.to_int_clamped(0, columns - 1)
  colors.items().get(plot) else meadow
}
