// The things that are drawn for the player, and that the goats can't see.
import math { tau }
import shading { Rgb, Vec2, direction, sin, srgb, vec2, white }
import ../life/breed { Breed }
import ../life/ground { root_of }
import ../life/herd { Herd }
import ../life/world { World }
import ./bubbles
import ./goats { coat_of }
import ./marks { Mark, Sketch }
import ./slope

const alarm_red = srgb(0xf02a2a)
const bramble_purple = srgb(0x7a1f5c)

// The last few brambles are easy to miss, so they're pointed out.
const few_brambles = 14

pub fn paint(world: World, chosen: Breed) -> List<Mark> {
  time = F32(world.time)
  var marks = paint_range(world.destination_of(chosen), time)
  brambles = world.plots_with(:bramble)
  if brambles.size <= few_brambles {
    for plot in brambles {
      marks.append(paint_pointer(root_of(plot), 1.0, bramble_purple, time))
    }
  }

  for body in world.bodies {
    if world.tree_being_eaten_by(body) is some(tree) and not world.pasture.plants[tree].is_washed {
      marks.append(paint_pointer(root_of(tree), 3.7, alarm_red, time * 2))
    }
  }

  for body in world.bodies { marks.append(bubbles.paint(body, world)) }
  marks
}

// An arrow that bobs above a place.
fn paint_pointer(at: Vec2, height: F32, color: Rgb, time: F32) -> List<Mark> {
  var sketch = Sketch { origin: slope.to_picture(at) }
  tip = vec2(0, height + sin(time * 3).abs() * 0.3)
  for tail in [vec2(-0.3, 0.36), vec2(0, 0.8), vec2(0.3, 0.36)] {
    sketch.line(tip, tip + tail, 0.1, color)
  }

  sketch.outline(0.07, white)
  sketch.marks
}

// A ring of dashes around the ground that a herd will graze.
fn paint_range(herd: Herd, time: F32) -> List<Mark> {
  var sketch = Sketch { origin: Vec2.zero() }
  for k in 0..32 {
    angle = F32(k) * tau / 32 + time * 0.08
    sketch.line(
      on_ring(herd, angle),
      on_ring(herd, angle + 0.07),
      0.045,
      coat_of(herd.breed).ribbon,
    )
  }

  sketch.outline(0.035, white)
  sketch.marks
}

// A sketch's y runs up, where the picture's runs down.
fn on_ring(herd: Herd, angle: F32) -> Vec2 {
  slope.to_picture(herd.camp + direction(angle) * herd.range().radius) * vec2(1, -1)
}
