// What stands outside the field: its walls, the woods, and the landowner's cottage.
import random { Rng }
import shading { Rgb, Vec2, srgb, vec2 }
import ../life/ground { between, somewhere_near }
import ../rules/plots { columns, hill_rows }
import ./marks { Mark, Sketch }
import ./slope

const dark_stone = srgb(0x77746e)
const pale_stone = srgb(0xd6d0c0)
const bark = srgb(0x54402e)
const deep_foliage = srgb(0x27573e)
const sunlit_foliage = srgb(0x74a84c)
const whitewash = srgb(0xfff6e4)
const roof_tile = srgb(0xc25a3c)
const door_blue = srgb(0x2e6a8e)
const pane = srgb(0x39485c)

const cottage_at = vec2(39.5, -1.7)

pub fn chimney_top() -> Vec2 { slope.to_picture(cottage_at) + vec2(0.85, -2.75) }

pub fn windows() -> [Vec2; 2] {
  [
    slope.to_picture(cottage_at) + vec2(-0.85, -0.8),
    slope.to_picture(cottage_at) + vec2(0.85, -0.8),
  ]
}

// The marks are in order from far to near.
pub fn paint() -> List<Mark> {
  var rng = random.new(11), marks = List<Mark>()
  for x in [F32(2), 4, 14.5, 35.5, 43.2, 45, 50.5] {
    marks.append(paint_oak(vec2(x, -1.9), between(edit rng, 0.5, 0.72), edit rng))
  }

  marks.append(paint_cottage(cottage_at))
  (left, right) = (vec2(-0.9, -0.8), vec2(columns + 0.9, -0.8))
  marks.append(paint_wall(left, right, edit rng))
  for corner in [left, right] {
    marks.append(paint_wall(corner, vec2(corner.x, hill_rows - 0.4), edit rng))
  }

  for at in scatter_woods(edit rng) {
    marks.append(paint_oak(at, between(edit rng, 0.8, 1.15), edit rng))
  }

  marks
}

// There are woods on both sides, for as far as a wide window shows.
fn scatter_woods(edit rng: Rng) -> List<Vec2> {
  var places = List<Vec2>()
  for row in 0..7 {
    for column in 0..6 {
      distance = 3.7 + F32(column) * 3.2 + F32(row % 2) * 1.2
      for x in [-distance, columns + distance] {
        if rng.chance(0.85) {
          places.push(somewhere_near(edit rng, vec2(x, F32(row) * 3.6 - 0.5), 1))
        }
      }
    }
  }

  places.sorted_by(at => at.y)
}

pub fn paint_oak(at: Vec2, scale: F32, edit rng: Rng) -> List<Mark> {
  var sketch = Sketch { origin: slope.to_picture(at), scale }
  sketch.shadow(1.9)
  sketch.taper(vec2(0, 0), vec2(0, 1.5), 0.22, 0.15, bark)
  sunniness = between(edit rng, 0.6, 1.1)
  for layer in 0..3 {
    depth = F32(layer)
    for _ in 0..8 {
      clump = somewhere_near(edit rng, vec2(depth * 0.12, 2.3 + depth * 0.25), 1.05 - depth * 0.06)
      color =
        deep_foliage.mix(sunlit_foliage, (depth * 0.36 + between(edit rng, 0, 0.12)) * sunniness)
      sketch.dot(clump, 0.72 - depth * 0.19, color)
    }
  }

  sketch.marks
}

// A dry stone wall, three stones high.
fn paint_wall(from: Vec2, to: Vec2, edit rng: Rng) -> List<Mark> {
  var sketch = Sketch { origin: Vec2.zero() }
  count = ((to - from).length() / 0.42).to_int_clamped(1, 999)
  for k in 0..=count {
    sketch.origin = slope.to_picture(from.mix(to, F32(k) / F32(count)))
    sketch.shadow(0.6)
    for course in 0..3 {
      middle = vec2(between(edit rng, -0.14, 0.14), 0.08 + F32(course) * 0.19)
      half = vec2(0.12, between(edit rng, -0.03, 0.03))
      color = dark_stone.mix(pale_stone, F32(course) * 0.22 + between(edit rng, 0, 0.4))
      sketch.line(middle - half, middle + half, 0.125, color)
    }
  }

  sketch.marks
}

pub fn paint_cottage(at: Vec2) -> List<Mark> {
  var sketch = Sketch { origin: slope.to_picture(at) }
  sketch.shadow(2.4)
  paint_block(edit sketch, vec2(0.85, 2), vec2(0.22, 0.7), 0, pale_stone)
  paint_block(edit sketch, vec2(0, 0), vec2(1.5, 1.4), 0, whitewash)
  paint_block(edit sketch, vec2(0, 1.3), vec2(1.75, 0.95), 0.45, roof_tile)
  paint_block(edit sketch, vec2(0, 0), vec2(0.27, 1), 0, door_blue)
  for x in [F32(-0.85), 0.85] {
    paint_block(edit sketch, vec2(x, 0.55), vec2(0.26, 0.5), 0, pane)
  }

  sketch.marks
}

// A block is built up from level courses. `size` is its half width and its height, and its top is
// narrower by `inset` on each side.
pub fn paint_block(edit sketch: Sketch, foot: Vec2, size: Vec2, inset: F32, color: Rgb) {
  courses = (size.y / 0.11).to_int_clamped(1, 99)
  for k in 0..courses {
    along = F32(k) / F32(courses)
    (middle, half) = (foot + vec2(0, 0.07 + along * size.y), vec2(size.x - 0.08 - inset * along, 0))
    sketch.line(middle - half, middle + half, 0.08, color)
  }
}
