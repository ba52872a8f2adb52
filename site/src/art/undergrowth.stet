// Draws the wild plants. There are too many marks to send on every frame, so a few sketches of each
// plant stay on the GPU, which copies them to every plot.
import gpu
import graphics { RenderPass }
import random
import shading { Vec2, saturate, sin, vec2 }
import ../life/ground { root_of }
import ../rules/food { Food }
import ../rules/plant { Plant }
import ../rules/plots { Plot, columns, plot_count }
import ./lens { Lens }
import ./marks { Mark, Sketch }
import ./slope
import ./weeds

const variety = 8
const marks_per_sketch = 38

// A mark shows once its plant's fullness has passed `appears_at`.
data Sprig { mark: Mark, appears_at: F32 }

// One plant as it's shown. `fullness` runs from 0.0 to 1.0, and lags behind the plant's real size.
// `rustle` is high just after a bite.
data Tuft {
  root: Vec2,
  facing: F32,
  first_sprig: u32 = 0,
  fullness: F32 = 0,
  rustle: F32 = 0,
  fading: F32 = 0,
}

pub type Undergrowth { sprigs: gpu.Buffer<Sprig>, tufts: List<Tuft> }

pub fn Undergrowth.new() -> Undergrowth {
  tufts = List.filled_by(plot_count, plot => Tuft {
    root: slope.to_picture(root_of(plot)),
    facing: if shading.random(plot + 9000) < 0.5 { -1 } else { 1 },
  })

  Undergrowth { sprigs: gpu.Buffer.of(sketch_every_weed()), tufts }
}

// Each sketch is padded to the same length, with marks that never appear.
fn sketch_every_weed() -> List<Sprig> {
  var rng = random.new(5), sprigs = List<Sprig>()
  for food in Food.all {
    for _ in 0..variety {
      var sketch = Sketch { origin: Vec2.zero() }
      weeds.paint(edit sketch, food, edit rng)
      count = sketch.marks.size
      for k in 0..marks_per_sketch {
        sprigs.push(Sprig { mark: sketch.marks[k % count], appears_at: F32(k) / F32(count) })
      }
    }
  }

  sprigs
}

// Moves each plant this `share` of the way to its real size.
pub fn Undergrowth.follow(edit self, plants: [Plant], lens: Lens, share: F32) {
  for plot, plant in plants {
    edit tuft = @tufts[plot]
    fullness = if plant.is_tree() { 0 } else { F32(plant.size) / F32(plant.food.full_size) }
    tuft.rustle = saturate((tuft.fullness - fullness) * F32(plant.food.full_size))
    tuft.fullness += (fullness - tuft.fullness) * share

    // The last mouthful of a plant shrinks away as the plant that it was.
    if plant.is_bare() { continue }
    tuft.first_sprig = first_sprig(plant.food, plot)
    tuft.fading = lens.fading_of(plant.food)
  }
}

fn first_sprig(food: Food, plot: Plot) -> u32 {
  version = (shading.random(plot + 5000) * variety).to_int_clamped(0, variety - 1)
  u32((Int(food) * variety + version) * marks_per_sketch)
}

// Each mark is two triangles, with these corners.
const corners: [Vec2; 6] = [
  vec2(-1, -1), vec2(1, -1), vec2(-1, 1), vec2(-1, 1), vec2(1, -1), vec2(1, 1),
]

pub fn Undergrowth.draw_row(self, edit pass: RenderPass, row: Int, time: F32, blur: F32) {
  tufts = gpu.Buffer.of(@tufts[row * columns..(row + 1) * columns])
  view = pass.camera
  pass.draw(
    :triangles,
    columns * marks_per_sketch * 6,
    1,
    :alpha,
    (number, _) => {
      (slot, corner) = (u32.wrap(number) / 6, corners[u32.wrap(number) % 6])
      tuft = try tufts.items().get(slot / marks_per_sketch)
      sprig = try @sprigs.items().get(tuft.first_sprig +% slot % marks_per_sketch)
      mark = try tuft.grow(sprig, time)
      quad = mark.quad(blur)
      at = quad.center + quad.across * corner.x + quad.down * corner.y
      (view.project(at), (at, mark))
    },
    (_, (at, mark), _) => mark.color_at(at, blur),
  )
}

// A sprig unfolds as the plant fills out, and the whole plant gets bigger too.
fn Tuft.grow(self, sprig: Sprig, time: F32) -> Mark? {
  unfolded = saturate((@fullness - sprig.appears_at) * 36 - 0.1)
  if unfolded == 0 { return none }

  scale = 0.65 + @fullness * 0.42
  gust = sin(time * 0.9 - @root.x * 0.25 + @root.y * 0.2) * 0.5 + 0.5
  lean =
    sin(time * 2.3 - @root.x * 0.9) * (0.02 + gust * gust * 0.08) + sin(time * 28) * @rustle * 0.25
  mark = sprig.mark.faded(@fading)
  Mark {
    ..mark,
    from: @place(mark.from * scale, lean),
    to: @place(mark.from.mix(mark.to, unfolded) * scale, lean),
    from_radius: mark.from_radius * scale * unfolded,
    to_radius: mark.to_radius * scale * unfolded,
  }
}

fn Tuft.place(self, at: Vec2, lean: F32) -> Vec2 {
  @root + vec2(at.x * @facing + at.y * at.y * lean, at.y)
}
