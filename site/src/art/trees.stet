// The young apple trees, whose crowns thin as they're eaten.
import shading { Vec2, direction, random, sin, srgb, vec2 }
import ../life/ground { root_of }
import ../rules/plant { Plant }
import ../rules/plots { Plot }
import ./marks { Mark, Sketch }
import ./slope

const bark = srgb(0x7a5236)
const dead_bark = srgb(0xa59c92)
const stake_wood = srgb(0xe6cf9c)
const deep_leaf = srgb(0x1f6636)
const shaded_leaf = srgb(0x2f8c3c)
const sunlit_leaf = srgb(0xb4e65a)
const blossom = srgb(0xffd3e2)
const apple_red = srgb(0xf0362c)
const wash_blue = srgb(0x7fe0f0)

const fork = vec2(0, 1.15)
pub const crown = vec2(0, 2.15)

// A press finds a tree anywhere on its target, which is a circle of the ground behind it. That has
// to cover all that's drawn here from the root to the top of the crown, as trees.tests checks. So
// if the tree changes size, change these too. They're in plots of ground, which the slope shortens.
pub const target_to_root = vec2(0, 2.2)
pub const target_radius: F32 = 3.2

// Turning by this much each time spreads things evenly around a point.
const golden_angle: F32 = 2.4

pub fn paint(tree: Plant, plot: Plot, time: F32) -> List<Mark> {
  var sketch = Sketch { origin: slope.to_picture(root_of(plot)), scale: 1.12 }
  sway = vec2(if tree.is_bare() { 0 } else { sin(time * 1.3 + F32(plot)) * 0.05 }, 0)
  sprays = (tree.size * 2).ceil_div(3)
  sketch.shadow(0.5 + F32(sprays) * 0.022)
  paint_wood(edit sketch, tree, sway)

  // A dark backing makes the crown stand out from the grass.
  if not tree.is_bare() {
    sketch.dot(crown + sway, F32(sprays).sqrt() * 0.14, deep_leaf)
  }

  for k in 0..sprays { paint_spray(edit sketch, k, plot, sway, tree.is_washed) }
  sketch.outline(0.035, deep_leaf * 0.5)
  for k in 0..sprays / 4 {
    at = crown + direction(F32(k) * golden_angle + F32(plot)) * (F32(k + 1).sqrt() * 0.28) + sway
    if k % 2 == 0 { sketch.dot(at, 0.12, apple_red) } else { sketch.dot(at, 0.085, blossom) }
  }

  sketch.marks
}

fn paint_wood(edit sketch: Sketch, tree: Plant, sway: Vec2) {
  wood = if tree.is_bare() { dead_bark } else { bark }
  sketch.line(vec2(0.24, 0), vec2(0.24, 0.85), 0.04, stake_wood)
  sketch.taper(vec2(0, 0), fork, 0.11, 0.075, wood)
  if tree.is_washed { sketch.taper(vec2(0, 0), fork * 0.75, 0.12, 0.1, wash_blue) }
  sketch.line(vec2(-0.06, 0.66), vec2(0.26, 0.66), 0.03, stake_wood)
  for tip in [vec2(-0.62, 2.0), vec2(0.05, 2.5), vec2(0.6, 2.1)] {
    elbow = fork.mix(tip, 0.5)
    sketch.taper(fork, tip + sway, 0.07, 0.02, wood)
    sketch.taper(elbow, elbow + vec2(0.3 - tip.x * 0.7, 0.5) + sway, 0.04, 0.015, wood)
  }
}

// A spray is two leaves. The outer ones are eaten first.
fn paint_spray(edit sketch: Sketch, k: Int, plot: Plot, sway: Vec2, is_washed: Bool) {
  angle = F32(k) * golden_angle + F32(plot)
  offset = direction(angle) * (F32(k).sqrt() * 0.125) * vec2(1, 0.88)
  sunlight = shading.saturate(0.35 + offset.y * 0.5 + offset.x * 0.15 + random(plot + k) * 0.25)
  color = shaded_leaf.mix(sunlit_leaf, sunlight).mix(wash_blue, if is_washed { 0.45 } else { 0 })
  for turn in [F32(-0.9), 0.9] {
    sketch.leaf(crown + offset * 0.9 + sway, direction(angle + turn) * 0.48 + sway, 0.15, color)
  }
}
