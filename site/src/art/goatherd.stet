// Paints the goatherd, and the flags that mark where each herd has been left.
import math { pi }
import shading { Vec2, cos, direction, saturate, sin, srgb, vec2, white }
import ../life/breed { Breed }
import ../life/goatherd { Goatherd }
import ./goats { coat_of }
import ./marks { Mark, Sketch }
import ./slope

const ink = srgb(0x231a1c)
const skin = srgb(0xf2bf9a)
const hair = srgb(0x8a3c1e)
const shirt = srgb(0xfff4dc)
const dungarees = srgb(0x2f5fb0)
const boots = srgb(0x3c5a34)
const straw = srgb(0xf6dc82)
const bucket_red = srgb(0xf03c28)
const pole_wood = srgb(0x6a4a30)

pub fn paint(goatherd: Goatherd, time: F32) -> List<Mark> {
  walker = goatherd.walker
  var sketch = Sketch {
    origin: slope.to_picture(walker.at),
    facing: if walker.facing < 0 { -1 } else { 1 },
  }

  sketch.shadow(0.6)

  (gait, swing) = (walker.stride * 1.9, saturate(walker.velocity.length() * 0.4))
  hip = vec2(0, 0.95 + sin(gait).abs() * swing * 0.1)
  shoulder = hip + vec2(swing * 0.16, 0.62)
  for phase in [F32(0), pi] {
    foot = vec2(
      sin(gait + phase) * swing * 0.5 + cos(phase) * 0.1,
      0.08 + saturate(cos(gait + phase)) * swing * 0.25,
    )
    knee = hip.mix(foot, 0.55) + vec2(swing * 0.14, 0)
    sketch.taper(hip, knee, 0.17, 0.12, dungarees)
    sketch.line(knee, foot, 0.105, boots)
    sketch.line(foot, foot + vec2(0.14, 0), 0.08, boots)
  }

  sketch.line(hip, shoulder, 0.21, shirt)
  sketch.taper(hip, hip.mix(shoulder, 0.55), 0.25, 0.22, dungarees)
  paint_head(edit sketch, shoulder + vec2(0.04, 0.42), swing)
  paint_bucket(
    edit sketch,
    shoulder,
    if goatherd.is_leading { sin(time * 22) * 0.3 } else { sin(gait) * swing * 0.3 },
  )
  sketch.outline(0.035, ink)
  sketch.dot(shoulder + vec2(0.16, 0.43), 0.032, ink)
  sketch.marks
}

fn paint_head(edit sketch: Sketch, head: Vec2, swing: F32) {
  sketch.taper(
    head - vec2(0.16, 0),
    head + vec2(-0.3 - swing * 0.3, -0.5 + swing * 0.3),
    0.1,
    0.05,
    hair,
  )
  sketch.dot(head, 0.22, skin)
  sketch.line(head + vec2(-0.08, 0.26), head + vec2(0.06, 0.26), 0.15, straw)
  sketch.line(head + vec2(-0.42, 0.13), head + vec2(0.44, 0.19), 0.05, straw)
}

fn paint_bucket(edit sketch: Sketch, shoulder: Vec2, tilt: F32) {
  hand = shoulder + vec2(0.52, -0.4)
  (down, across) = (direction(tilt - pi / 2), direction(tilt))
  rim = hand + down * 0.26
  for side in [F32(-1), 1] { sketch.line(hand, rim + across * (side * 0.22), 0.012, ink) }
  for stave in [F32(-1), 1, 0] {
    sketch.line(
      rim + across * (stave * 0.16) + down * 0.06,
      rim + across * (stave * 0.1) + down * 0.34,
      0.09,
      bucket_red,
    )
  }

  sketch.line(rim - across * 0.22, rim + across * 0.22, 0.04, straw)
  sketch.taper(shoulder - vec2(0, 0.05), hand, 0.1, 0.06, shirt)
  sketch.dot(hand, 0.07, skin)
}

pub fn paint_flag(breed: Breed, at: Vec2, time: F32) -> List<Mark> {
  var sketch = Sketch { origin: slope.to_picture(at) }
  flutter = sin(time * 5 + F32(Int(breed))) * 0.07
  sketch.line(vec2(0, 0), vec2(0, 2.3), 0.03, pole_wood)
  sketch.taper(vec2(0.16, 2.08), vec2(0.85, 2.02 + flutter), 0.19, 0.01, coat_of(breed).ribbon)
  sketch.outline(0.03, white)
  sketch.marks
}
