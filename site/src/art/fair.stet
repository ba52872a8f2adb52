// The village green on market day: oaks, cottages, striped stalls and bunting.
import random
import shading { Rgb, Vec2, srgb, vec2 }
import ../life/breed { Breed }
import ../life/ground { between }
import ./goats { coat_of }
import ./marks { Mark, Sketch }
import ./scenery { paint_block, paint_cottage, paint_oak }
import ./slope

const canvas = srgb(0xfff6e4)
const timber = srgb(0x8a6240)
const twine = srgb(0x54402e)
const produce = [srgb(0xf0362c), srgb(0xffd24a), srgb(0x74a84c), srgb(0x7fe0f0)]

const stall_spacing: F32 = 6.4

// It stands along y = 0, from x = -40 to 40, and the marks are in order from far to near.
pub fn paint() -> List<Mark> {
  var rng = random.new(5), marks = List<Mark>()
  for k in -6..=6 {
    at = slope.to_ground(vec2(F32(k) * stall_spacing, -0.5))
    is_cottage = k.floor_mod(3) == 1
    marks.append(
      if is_cottage {
        paint_cottage(at)
      } else {
        paint_oak(at, between(edit rng, 0.7, 0.95), edit rng)
      }
    )
  }

  for k in -6..6 {
    var sketch = Sketch { origin: vec2((F32(k) + 0.5) * stall_spacing, 0) }
    paint_bunting(edit sketch)
    paint_stall(edit sketch, ribbon(k), produce[(k + 1).floor_mod(4)])
    marks.append(sketch.marks)
  }

  marks
}

fn ribbon(k: Int) -> Rgb { coat_of(Breed.all[k.floor_mod(4)]).ribbon }

fn paint_stall(edit sketch: Sketch, stripe: Rgb, goods: Rgb) {
  for x in [F32(-1.15), 1.15] { sketch.line(vec2(x, 0), vec2(x, 1.8), 0.05, twine) }
  for k in 0..7 {
    sketch.dot(vec2(F32(k - 3) * 0.28, 0.7 + F32(k % 2) * 0.1), 0.15, goods)
  }

  paint_block(edit sketch, vec2(0, 0), vec2(1.2, 0.62), 0, timber)
  for k in 0..9 {
    x = F32(k - 4) * 0.3
    sketch.taper(
      vec2(x, 1.65),
      vec2(x * 0.7, 2.35),
      0.17,
      0.12,
      if k % 2 == 0 { stripe } else { canvas },
    )
  }
}

// It sags from this stall's roof to the next one's.
fn paint_bunting(edit sketch: Sketch) {
  for k in 0..10 {
    (from, to) = (on_the_twine(k), on_the_twine(k + 1))
    sketch.line(from, to, 0.02, twine)
    if k > 0 {
      sketch.leaf(
        from + vec2(0, 0.05),
        vec2(0, -0.5),
        0.13,
        if k % 2 == 0 { canvas } else { ribbon(k / 2) },
      )
    }
  }
}

fn on_the_twine(k: Int) -> Vec2 {
  along = F32(k) / 10
  vec2(0.9 + along * (stall_spacing - 1.8), 2.35 - along * (1 - along) * 2.2)
}
