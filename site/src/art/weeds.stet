// How each wild plant is painted. A sketch's later marks are the first to be eaten.
import math { pi }
import random { Rng }
import shading { Vec2, direction, srgb, vec2 }
import ../life/ground { between }
import ../rules/food { Food }
import ./marks { Mark, Sketch }

const clover_green = srgb(0x4f9e42)
const clover_pale = srgb(0xa9d95e)
const clover_white = srgb(0xfff8ee)
const clover_pink = srgb(0xf29cbc)
const cane_red = srgb(0x8a3a56)
const bramble_dark = srgb(0x1f4433)
const bramble_light = srgb(0x568f54)
const blackberry = srgb(0x2a1238)
const unripe_berry = srgb(0xd8384e)
const thistle_dark = srgb(0x4f8478)
const thistle_pale = srgb(0xb3d6c4)
const thistle_purple = srgb(0xb04fe0)
const thistle_lilac = srgb(0xe2a2f6)
const bracken_rust = srgb(0x96421c)
const bracken_gold = srgb(0xf2a640)
const ragwort_green = srgb(0x5c8a2c)
const ragwort_yellow = srgb(0xffe22e)
const ragwort_eye = srgb(0xe8a010)
const apple_green = srgb(0x5cb040)
const apple_red = srgb(0xe8362c)

pub fn paint(edit sketch: Sketch, food: Food, edit rng: Rng) {
  match food {
    :clover => clover(edit sketch, edit rng)
    :bramble => bramble(edit sketch, edit rng)
    :thistle => thistle(edit sketch, edit rng)
    :bracken => bracken(edit sketch, edit rng)
    :ragwort => ragwort(edit sketch, edit rng)
    :apple => apple_twig(edit sketch)
  }
}

// One plant that stands for its kind.
pub fn specimen(food: Food, origin: Vec2, scale: F32) -> List<Mark> {
  var sketch = Sketch { origin, scale: scale * (if food == :clover { 1.5 } else { 1.0 }) }
  var rng = random.new(2)
  if food == :clover { clover_leaf(edit sketch) } else { paint(edit sketch, food, edit rng) }
  sketch.marks
}

fn clover_leaf(edit sketch: Sketch) {
  middle = vec2(0, 0.42)
  sketch.line(vec2(0.06, 0), middle, 0.025, clover_green)
  for lobe in 0..3 {
    sketch.dot(middle + leaning(F32(lobe) * 2.1, 0.18), 0.15, clover_green)
  }

  sketch.dot(middle, 0.06, clover_pale)
}

// A span that leans from upright by an angle in radians.
fn leaning(angle: F32, length: F32) -> Vec2 { direction(pi / 2 - angle) * length }

fn clover(edit sketch: Sketch, edit rng: Rng) {
  for _ in 0..3 {
    root = vec2(between(edit rng, -0.4, 0.4), between(edit rng, -0.15, 0.15))
    for blade in -1..=1 {
      color = clover_green.mix(clover_pale, between(edit rng, 0, 0.7))
      sketch.leaf(root, leaning(F32(blade) * 0.6, between(edit rng, 0.22, 0.38)), 0.035, color)
    }
  }

  for _ in 0..2 {
    middle = vec2(between(edit rng, -0.35, 0.35), between(edit rng, 0, 0.2))
    for lobe in 0..3 {
      sketch.dot(middle + leaning(F32(lobe) * 2.1, 0.06), 0.06, clover_green)
    }
  }

  blossom = vec2(between(edit rng, -0.3, 0.3), between(edit rng, 0.2, 0.35))
  sketch.line(blossom - vec2(0.03, 0.25), blossom, 0.014, clover_green)
  sketch.dot(blossom, 0.065, if rng.chance(0.4) { clover_pink } else { clover_white })
}

fn bramble(edit sketch: Sketch, edit rng: Rng) {
  for side in [F32(-1), 1] {
    bend = vec2(side * between(edit rng, 0.15, 0.3), between(edit rng, 0.4, 0.55))
    sketch.taper(vec2(0, 0), bend, 0.045, 0.03, cane_red)
    sketch.taper(bend, bend + vec2(side * 0.3, -0.06), 0.03, 0.015, cane_red)
  }

  for k in 0..24 {
    outward = F32(k) / 24
    angle = between(edit rng, -1.5, 1.5)
    base = leaning(angle, 0.12 + outward * 0.55) + vec2(0, 0.08)
    color = bramble_dark.mix(bramble_light, base.y * between(edit rng, 0.2, 1.4))
    sketch.leaf(base, leaning(angle + between(edit rng, -1.3, 1.3), 0.42), 0.13, color)
  }

  arching_cane(edit sketch, between(edit rng, 0.85, 1.15))
  for k in 0..5 {
    berry = leaning(between(edit rng, -1.1, 1.1), between(edit rng, 0.4, 0.85))
    sketch.dot(
      berry,
      if k < 3 { 0.075 } else { 0.055 },
      if k < 3 { blackberry } else { unripe_berry },
    )
  }
}

fn arching_cane(edit sketch: Sketch, height: F32) {
  points = [
    vec2(-0.25, 0.6), vec2(-0.05, 0.92), vec2(0.25, 1.04), vec2(0.55, 0.92), vec2(0.72, 0.62),
  ]
  for k in 1..points.size {
    sketch.line(points[k - 1] * height, points[k] * height, 0.024, cane_red)
  }
}

fn thistle(edit sketch: Sketch, edit rng: Rng) {
  for k in 0..7 {
    color = thistle_dark.mix(thistle_pale, between(edit rng, 0, 0.6))
    sketch.leaf(vec2(0, 0), leaning(F32(k * 3 % 7) * 0.45 - 1.35, 0.52), 0.06, color)
  }

  for stem in -1..=1 {
    angle = F32(stem) * 0.4 + between(edit rng, -0.15, 0.15)
    head = leaning(angle, between(edit rng, 0.55, 0.95))
    sketch.line(vec2(0, 0), head, 0.024, thistle_dark)
    for side in [F32(-1), 1] {
      sketch.leaf(head * (0.6 + side * 0.1), leaning(angle + side, 0.3), 0.04, thistle_pale)
    }

    sketch.dot(head, 0.085, thistle_dark)
    for tuft in [F32(-0.6), 0.6, 0] {
      color = if tuft == 0 { thistle_lilac.mix(thistle_purple, 0.5) } else { thistle_purple }
      sketch.leaf(head, leaning(angle + tuft, 0.3), 0.075, color)
    }
  }
}

fn bracken(edit sketch: Sketch, edit rng: Rng) {
  for lean in [F32(0), -0.6, 0.6] {
    color = bracken_rust.mix(bracken_gold, between(edit rng, 0, 0.4))
    var at = vec2(lean * 0.2, 0), angle = lean + between(edit rng, -0.2, 0.2)
    for k in 0..4 {
      next = at + leaning(angle, 0.22)
      sketch.leaf(at, (next - at) * 1.9, 0.035, color)
      for side in [F32(-1), 1] {
        span = leaning(angle + side * 1.15, 0.38 - F32(k) * 0.07)
        sketch.leaf(next, span, 0.06, color.mix(bracken_gold, F32(k * k) * 0.08))
      }

      (at, angle) = (next, angle * 1.3)
    }
  }
}

fn ragwort(edit sketch: Sketch, edit rng: Rng) {
  for k in 0..4 {
    sketch.leaf(vec2(0, 0), leaning(F32(k) * 0.7 - 1.05, 0.4), 0.08, ragwort_green)
  }

  for k in 0..9 {
    flower = vec2(F32(k * 4 % 9) * 0.11 - 0.44, between(edit rng, 0.5, 0.85))
    sketch.line(vec2(flower.x * 0.15, 0), flower, 0.016, ragwort_green)
    sketch.dot(flower, 0.1, ragwort_yellow)
    sketch.dot(flower, 0.04, ragwort_eye)
  }
}

// A whole tree is painted elsewhere. This stands for its leaves.
fn apple_twig(edit sketch: Sketch) {
  for angle in [F32(-0.9), 0.9] {
    sketch.leaf(vec2(0, 0.6), leaning(angle, 0.65), 0.15, apple_green)
  }

  for x in [F32(-0.08), 0.08] { sketch.dot(vec2(x, 0.32), 0.3, apple_red) }
}
