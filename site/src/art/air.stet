// What's in the air: smoke, butterflies by day, and fireflies and lamplight at night.
import shading { Rgb, Vec2, direction, fract, noise, random, sin, smoothstep, srgb, vec2, white }
import ../life/ground { plot_under }
import ../life/world { World }
import ../rules/plots { columns, hill_rows }
import ./marks { Mark, Sketch }
import ./scenery
import ./sky { Sky }
import ./slope

const wing_colors = [srgb(0xffffff), srgb(0xffa62e), srgb(0x8ec5ff)]
const firefly_green = srgb(0xeaff80)
const lamplight = srgb(0xffcf66)

pub fn paint(world: World, sky: Sky) -> List<Mark> {
  var sketch = Sketch { origin: scenery.chimney_top() }
  paint_smoke(edit sketch, sky)
  for window in scenery.windows() {
    sketch.origin = window
    paint_glow(edit sketch, 0.2, lamplight, sky.night)
  }

  // Insects only fly over clover, so there are more of them as the hill is cleared.
  for k in 0..70 {
    home = vec2(random(k * 2) * columns, random(k * 2 + 1) * hill_rows)
    if world.pasture.plants[plot_under(home)].mouthfuls_of(:clover) < 2 { continue }
    sketch.origin = slope.to_picture(home) + flutter(k, sky.time)
    if sky.night > 0.5 {
      blink = smoothstep(-0.3, 0.8, sin(sky.time * 2.5 + F32(k)))
      paint_glow(edit sketch, 0.05, firefly_green, (sky.night * 2 - 1) * blink)
    } else {
      paint_butterfly(edit sketch, k, sky)
    }
  }

  sketch.marks
}

fn flutter(k: Int, time: F32) -> Vec2 {
  wander = vec2(noise(vec2(time * 0.35, F32(k) * 3)), noise(vec2(F32(k) * 3, time * 0.6)))
  (wander - 0.5) * vec2(4, 1.6) - vec2(0, 1)
}

fn paint_smoke(edit sketch: Sketch, sky: Sky) {
  for k in 0..9 {
    age = fract(sky.time * 0.09 + F32(k) / 9)
    at = vec2(age * age * 3 + sin(age * 9 + sky.time * 0.4) * 0.12, age * 2.2)
    sketch.haze(
      at,
      vec2(1.2, 1) * (0.18 + age * 0.6),
      (white * sky.light).with_alpha((1 - age) * 0.55),
    )
  }
}

fn paint_glow(edit sketch: Sketch, radius: F32, color: Rgb, strength: F32) {
  if strength == 0 { return }
  sketch.haze(Vec2.zero(), vec2(1, 1) * (radius * 2 + 0.25), color.with_alpha(strength * 0.2))
  sketch.add(:limb, Vec2.zero(), Vec2.zero(), (radius, radius), color.with_alpha(strength))
}

fn paint_butterfly(edit sketch: Sketch, k: Int, sky: Sky) {
  spread = 0.75 + sin(sky.time * 17 + F32(k)) * 0.55
  size = 1 - sky.night * 2
  for side in [F32(-1), 1] {
    tip = direction(1.57 + side * spread) * (0.14 * size)
    sketch.taper(
      Vec2.zero(),
      tip,
      0.02,
      0.075 * size,
      wing_colors[k % wing_colors.size] * sky.light,
    )
  }
}
