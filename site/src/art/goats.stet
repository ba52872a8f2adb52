// Paints a goat from the side.
import math { pi }
import shading { Rgb, Vec2, cos, direction, mix, random, saturate, sin, srgb, vec2 }
import ../life/body { Body }
import ../life/breed { Breed }
import ../life/identity { Identity }
import ../life/walker { Walker }
import ./marks { Mark, Sketch }
import ./slope

// `trim` is the color of the ears, the muzzle and the shins. `ribbon` is the herd's own color,
// which its card and its pen on the page have too.
pub data Coat { front: Rgb, back: Rgb, trim: Rgb, ribbon: Rgb, horn_length: F32 }

// There's one for each Breed.
const coats = [
  coat(0xb07a52, 0xb07a52, trim: 0xfff3e0, ribbon: 0xe5484d, horn_length: 0.3),
  coat(0xfffdf6, 0xfffdf6, trim: 0xffdcd2, ribbon: 0x3b8df0, horn_length: 0.14),
  coat(0x38343e, 0xf4f0ea, trim: 0x4c4752, ribbon: 0xb05cf0, horn_length: 0.5),
  coat(0xf2b24e, 0xf2b24e, trim: 0xffdf9e, ribbon: 0x14b8a6, horn_length: 0.22),
]

fn coat(front: u32, back: u32, trim: u32 = 0, ribbon: u32 = 0, horn_length: F32 = 0) -> Coat {
  Coat { front: srgb(front), back: srgb(back), trim: srgb(trim), ribbon: srgb(ribbon), horn_length }
}

pub fn coat_of(breed: Breed) -> Coat { coats[Int(breed)] }

const horn = srgb(0xe0d2b4)
const ink = srgb(0x231a1c)
const brass = srgb(0xffd24a)
const queasy = srgb(0x9cd45a)

// Where a goat's joints are. `nose` is the direction in which its face points.
data Pose { hip: Vec2, shoulder: Vec2, head: Vec2, nose: Vec2, gait: F32, swing: F32, slump: F32 }

pub fn paint(body: Body, is_browsing_tree: Bool, time: F32) -> List<Mark> {
  walker = body.walker

  // Her build goes by her birth name, since her number changes from hill to hill.
  build = random((body.who.birth_name else body.who.name).bytes.sum(letter => Int(letter)))
  scale = (0.98 + build * 0.14) * mix(0.56, 1, body.who.growth)
  facing = if walker.facing < 0 { min(walker.facing, -0.3) } else { max(walker.facing, 0.3) }
  var sketch = Sketch { origin: slope.to_picture(walker.at), scale, facing }
  sketch.shadow(0.85)

  // A kid skips along.
  sketch.origin.y -= sin(walker.stride * 2.1).abs() * saturate(walker.velocity.length())
    * (1 - body.who.growth) * 0.4

  own_time = time + F32(body.id) * 1.7
  pose = if is_browsing_tree { rearing(body, own_time) } else { on_all_fours(body, own_time) }
  var coat = coat_of(body.who.breed)
  coat.horn_length *= body.who.growth
  if body.activity == :aching {
    (coat.front, coat.back) = (coat.front.mix(queasy, 0.2), coat.back.mix(queasy, 0.5))
  }

  paint_goat(edit sketch, pose, coat, own_time)
  sketch.marks
}

// A goat that's standing still, with its feet at (0, 0).
pub fn portrait(breed: Breed) -> List<Mark> {
  var sketch = Sketch { origin: Vec2.zero() }
  model = Body { id: 0, who: Identity { name: "", breed }, walker: Walker { at: Vec2.zero() } }
  paint_goat(edit sketch, on_all_fours(model, 0), coat_of(breed), 0)
  sketch.marks
}

fn paint_goat(edit sketch: Sketch, pose: Pose, coat: Coat, time: F32) {
  paint_body(edit sketch, pose, coat, time)
  paint_head(edit sketch, pose, coat, time)
  sketch.outline(0.035, ink)
  paint_face(edit sketch, pose)
}

fn on_all_fours(body: Body, time: F32) -> Pose {
  (gait, swing) = (body.walker.stride * 4.2, saturate(body.walker.velocity.length() * 0.8))
  height = 0.66 - body.slump * 0.38 + sin(gait).abs() * swing * 0.06
  shoulder = vec2(0.26, height - body.stoop * 0.05)
  chewing = sin(time * 13) * (body.stoop * 0.1 + body.slump * 0.04)
  droop = if body.activity == :aching { body.slump * 0.75 } else { body.stoop }
  neck = direction(mix(1.0 + sin(time * 0.7) * 0.12, -0.15, droop) + chewing * 0.5) * 0.46
  nose = direction(mix(-0.35, -0.95, droop) + chewing)
  Pose {
    hip: vec2(-0.3, height),
    shoulder,
    head: shoulder + neck,
    nose,
    gait,
    swing,
    slump: body.slump,
  }
}

// It stands on its hind legs to reach a tree's leaves.
fn rearing(body: Body, time: F32) -> Pose {
  hip = vec2(-0.3 + body.stoop * 0.2, 0.64)
  shoulder = hip + direction(body.stoop * 1.05) * 0.58
  nose = direction(body.stoop * 0.7 - 0.3 + sin(time * 13) * 0.1)
  Pose { hip, shoulder, head: shoulder + vec2(0.18, 0.42), nose, gait: 0, swing: 0, slump: 0 }
}

fn paint_body(edit sketch: Sketch, pose: Pose, coat: Coat, time: F32) {
  paint_leg(edit sketch, pose, pose.hip + vec2(0.08, 0), pi, coat.back * 0.6, coat.trim * 0.6)
  paint_leg(edit sketch, pose, pose.shoulder + vec2(0.08, 0), 0, coat.front * 0.6, coat.trim * 0.6)
  paint_leg(edit sketch, pose, pose.hip - vec2(0.08, 0), 0, coat.back * 0.8, coat.trim)
  paint_leg(edit sketch, pose, pose.shoulder - vec2(0.05, 0), pi, coat.front * 0.8, coat.trim)

  wag = sin(time * 16) * saturate(sin(time * 0.9) * 5 - 4) * 0.5
  sketch.leaf(pose.hip + vec2(-0.17, 0.1), direction(2.1 + wag) * 0.34, 0.07, coat.back)
  belly = pose.hip.mix(pose.shoulder, 0.5) - vec2(0, 0.02)
  sketch.taper(pose.hip, belly, 0.245, 0.27, coat.back)
  sketch.taper(belly.mix(pose.shoulder, 0.6), pose.shoulder, 0.255, 0.235, coat.front)
}

// A leg folds up under a goat that's lying down.
fn paint_leg(edit sketch: Sketch, pose: Pose, top: Vec2, phase: F32, thigh: Rgb, shin: Rgb) {
  step = sin(pose.gait + phase) * pose.swing
  lift = saturate(cos(pose.gait + phase)) * pose.swing * 0.12
  hoof = vec2(top.x + step * 0.24 + max(top.y - 0.75, 0) * 0.6, max(top.y - 0.72, 0.04) + lift)
  knee = top.mix(hoof, 0.58) + vec2(lift * 0.6 + pose.slump * 0.22, -pose.slump * 0.06)
  sketch.taper(top, knee, 0.11, 0.055, thigh)
  sketch.taper(knee, hoof, 0.052, 0.045, shin)
}

fn paint_head(edit sketch: Sketch, pose: Pose, coat: Coat, time: F32) {
  (head, nose, up) = (pose.head, pose.nose, pose.nose.rotate(vec2(0, 1)))
  sketch.taper(pose.shoulder, head, 0.18, 0.12, coat.front)

  bend = head + up * (0.14 + coat.horn_length * 0.55) - nose * (coat.horn_length * 0.3)
  sketch.taper(head + up * 0.1, bend, 0.05, 0.036, horn)
  sketch.taper(bend, bend + (up * 0.12 - nose * 0.6) * coat.horn_length, 0.036, 0.012, horn)

  throat = pose.shoulder.mix(head, 0.55)
  across = (head - pose.shoulder).normalize_or_zero().rotate(vec2(0, 1)) * 0.12
  sketch.line(throat + across, throat - across, 0.05, coat.ribbon)
  sketch.dot(throat - across * 1.3 - vec2(0, 0.06), 0.055, brass)

  sketch.leaf(head + nose * 0.2 - up * 0.03, vec2(-0.03, -0.27), 0.05, coat.trim * 0.85)
  sketch.taper(head, head + nose * 0.26, 0.155, 0.09, coat.front)
  sketch.dot(head + nose * 0.27, 0.082, coat.trim)
  flick = saturate(sin(time * 1.3) * 12 - 11) * 0.2
  sketch.leaf(head - nose * 0.04 + up * 0.06, -nose * 0.34 + up * (flick - 0.1), 0.07, coat.trim)
}

fn paint_face(edit sketch: Sketch, pose: Pose) {
  up = pose.nose.rotate(vec2(0, 1))
  eye = pose.head + pose.nose * 0.08 + up * 0.04
  sketch.dot(eye, 0.046, brass)
  sketch.line(eye - pose.nose * 0.015, eye + pose.nose * 0.015, 0.026, ink)
  sketch.dot(pose.head + pose.nose * 0.33 + up * 0.02, 0.022, ink)
}
