// Paints what a goat is thinking.
import shading { Rgb, Vec2, sin, smoothstep, srgb, vec2 }
import ../life/body { Body }
import ../life/thought { Idea, thought_seconds }
import ../life/world { World }
import ../rules/food { Food }
import ./marks { Mark, Sketch }
import ./slope
import ./weeds

const paper = srgb(0xfffdf4)
const sickly_paper = srgb(0xd4f09a)
const hungry_paper = srgb(0xffc46a)
const ink = srgb(0x3a2c2c)
const question_blue = srgb(0x2470e0)
const exclamation_orange = srgb(0xf07a10)
const heart_red = srgb(0xf0305a)

// A bubble's middle is this far above its point, and its pictures are this far apart.
const height: F32 = 0.95
const spacing: F32 = 0.85

pub fn paint(body: Body, world: World) -> List<Mark> {
  var sketch = Sketch { origin: above(body, 1.45) }
  if body.thought is some(thought) {
    sketch.scale =
      smoothstep(0, 0.2, thought.age) * smoothstep(0, 0.2, thought_seconds - thought.age)
    paint_idea(edit sketch, thought.idea)
    if thought.idea is :curious(_, teacher) {
      return paint_gaze(body, world.bodies[teacher], thought.age) + sketch.marks
    }
  } else if world.pasture.goats[body.id].is_very_hungry() {
    sketch.scale = 0.72 + sin(F32(world.time) * 7 + F32(body.id)) * 0.04
    paint_bubble(edit sketch, 0, hungry_paper)
    paint_empty_bowl(edit sketch)
  }

  sketch.marks
}

fn above(body: Body, lift: F32) -> Vec2 {
  slope.to_picture(body.walker.at) + vec2(body.walker.facing * 0.4, -lift)
}

fn paint_idea(edit sketch: Sketch, idea: Idea) {
  foods: List<Food> = match idea {
    :curious(food, _) | :sampling(food) | :fond(food) => [food]
    :queasy(blamed) => blamed
  }

  half_width = F32(foods.size) * spacing * 0.5 - 0.12
  paint_bubble(edit sketch, half_width, if idea is :queasy(_) { sickly_paper } else { paper })
  for k, food in foods {
    paint_food(edit sketch, food, F32(k) * spacing - half_width + 0.05)
  }

  badge = vec2(half_width + 0.14, height)
  match idea {
    :curious(_, _) => paint_question(edit sketch, badge)
    :sampling(_) => paint_exclamation(edit sketch, badge)
    :fond(_) => paint_heart(edit sketch, badge)
    :queasy(_) => paint_cross(edit sketch, badge)
  }
}

fn paint_bubble(edit sketch: Sketch, half_width: F32, color: Rgb) {
  sketch.dot(vec2(0, 0.05), 0.07, color)
  sketch.dot(vec2(0.05, 0.27), 0.12, color)
  sketch.line(vec2(-half_width, height), vec2(half_width, height), 0.56, color)
  sketch.outline(0.035 * sketch.scale, ink)
}

fn paint_food(edit sketch: Sketch, food: Food, x: F32) {
  sketch.marks.append(
    weeds.specimen(food, sketch.place(vec2(x, height - 0.36)), sketch.scale * 0.62)
  )
}

fn paint_question(edit sketch: Sketch, at: Vec2) {
  hook = [
    vec2(-0.13, 0.18), vec2(-0.04, 0.29), vec2(0.1, 0.27), vec2(0.14, 0.14), vec2(0, 0.02),
    vec2(0, -0.08),
  ]
  for k in 1..hook.size {
    sketch.line(at + hook[k - 1], at + hook[k], 0.055, question_blue)
  }

  sketch.dot(at - vec2(0, 0.28), 0.068, question_blue)
}

fn paint_exclamation(edit sketch: Sketch, at: Vec2) {
  sketch.taper(at + vec2(0, 0.25), at - vec2(0, 0.06), 0.095, 0.055, exclamation_orange)
  sketch.dot(at - vec2(0, 0.28), 0.075, exclamation_orange)
}

fn paint_heart(edit sketch: Sketch, at: Vec2) {
  for side in [F32(-1), 1] {
    sketch.taper(at + vec2(side * 0.12, 0.1), at - vec2(0, 0.22), 0.15, 0.03, heart_red)
  }
}

fn paint_cross(edit sketch: Sketch, at: Vec2) {
  for arm in [vec2(0.17, 0.17), vec2(0.17, -0.17)] {
    sketch.line(at - arm, at + arm, 0.065, heart_red)
  }
}

fn paint_empty_bowl(edit sketch: Sketch) {
  bowl = [vec2(-0.32, 0.12), vec2(-0.2, -0.2), vec2(0.2, -0.2), vec2(0.32, 0.12), vec2(-0.32, 0.12)]
  middle = vec2(0, height)
  for k in 1..bowl.size {
    sketch.line(middle + bowl[k - 1], middle + bowl[k], 0.05, ink)
  }
}

// Dots run from the goat that's eating to the one that's learning from it.
fn paint_gaze(pupil: Body, teacher: Body, age: F32) -> List<Mark> {
  var sketch = Sketch { origin: above(teacher, 0.7) }
  span = (above(pupil, 1.2) - sketch.origin) * vec2(1, -1)
  for k in 0..7 {
    along = (F32(k) + shading.fract(age * 2.5)) / 7
    arc = vec2(0, along * (1 - along) * 2.2)
    sketch.dot(span * along + arc, 0.07 * smoothstep(2.2, 1.6, age), paper)
  }

  sketch.marks
}
