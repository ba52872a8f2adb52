// Draws the world, from the top of the hill to the bottom, so that near things cover far ones.
import browser
import gpu
import graphics { Frame, RenderPass }
import shading { Rgb, Vec2, black, transparent, vec2 }
import ../life/body { Body }
import ../life/breed { Breed }
import ../life/ground { plot_under }
import ../life/world { World }
import ../rules/plots { plot_count, row_of, rows }
import ./air
import ./camera { Camera }
import ./goatherd
import ./goats
import ./lens { Lens }
import ./marks { Mark }
import ./scenery
import ./signs
import ./sky { Sky }
import ./slope
import ./trees
import ./turf
import ./undergrowth { Undergrowth }

// What's kept from one frame to the next. It's lost with the GPU, and made again from the world.
pub type Scene {
  scenery: gpu.Buffer<Mark>,
  undergrowth: Undergrowth,
  turf_colors: List<Rgb> = List.filled(plot_count, black),
  lens: Lens = Lens(),
}

pub fn Scene.new(world: World) -> Scene {
  var scene = Scene { scenery: gpu.Buffer.of(scenery.paint()), undergrowth: Undergrowth() }
  scene.follow(world, none, 1)
  scene
}

// The world changes a mouthful at a time, and the scene follows it smoothly. It catches up entirely
// in a second. With `seen_by`, the plants are colored by what that herd believes.
pub fn Scene.follow(edit self, world: World, seen_by: Breed?, seconds: F32) {
  @lens.follow(world, seen_by, min(seconds * 10, 1))
  @undergrowth.follow(world.pasture.plants, @lens, min(seconds * 6, 1))
  for plot, plant in world.pasture.plants {
    @turf_colors[plot] = @turf_colors[plot].mix(turf.color_under(plant, @lens), min(seconds * 3, 1))
  }
}

pub fn Scene.draw(self, world: World, camera: Camera, chosen: Breed, canvas: HTMLCanvasElement) {
  var frame = Frame(canvas)
  view = camera.view()
  blur = view.size.y / F32(frame.height)
  sky = Sky(F32(world.time), world.time_of_day())
  lantern = slope.to_picture(world.goatherd.walker.at) - vec2(0, 0.6)

  // The land is drawn in plain colors, and then lit all at once.
  land = frame.render_to_texture(frame.width, frame.height, transparent, (edit pass) => {
    pass.camera = view
    @draw_land(edit pass, world, blur)
  })

  frame.render_to_screen(black, (edit pass) => {
    pass.camera = view
    pass.fill(pixel => {
      (at, unlit) = (pixel.position_2d(), pixel.sample(land, pixel.uv))
      behind = if unlit.a < 1 { sky.color_at(at, blur) * (1 - unlit.a) } else { black }
      unlit.rgb() * sky.light_at(at, lantern) + behind
    })

    draw_marks(edit pass, air.paint(world, sky), blur)

    // Signs are drawn over everything, and aren't dimmed at night.
    draw_marks(edit pass, signs.paint(world, chosen), blur)
  })
}

fn Scene.draw_land(self, edit pass: RenderPass, world: World, blur: F32) {
  turf_colors = gpu.Buffer.of(@turf_colors)
  pass.fill_with_alpha(:alpha, pixel => turf.color_at(pixel.position_2d(), turf_colors, blur))
  draw_buffer(edit pass, @scenery, blur)
  for row, figures in figures_by_row(world, @lens) {
    @undergrowth.draw_row(edit pass, row, F32(world.time), blur)
    draw_marks(edit pass, figures, blur)
  }
}

fn figures_by_row(world: World, lens: Lens) -> List<List<Mark>> {
  time = F32(world.time)
  var figures = List.filled(rows, List<Mark>())
  for plot, plant in world.pasture.plants {
    if not plant.is_tree() { continue }
    tree = trees.paint(plant, plot, time).map(mark => mark.faded(lens.fading_of(:apple)))
    figures[row_of(plot)].append(tree)
  }

  for body in from_back_to_front(world) {
    figures[row_in_front(body.walker.at)].append(paint_goat(body, world))
  }

  figures[row_in_front(world.goatherd.walker.at)].append(goatherd.paint(world.goatherd, time))
  for herd in world.herds {
    at = world.destination_of(herd.breed).camp
    figures[row_of(plot_under(at))].append(goatherd.paint_flag(herd.breed, at, time))
  }

  figures
}

pub fn from_back_to_front(world: World) -> List<Body> {
  world.bodies.sorted_by(body => body.walker.at.y)
}

pub fn paint_goat(body: Body, world: World) -> List<Mark> {
  goats.paint(body, world.tree_being_eaten_by(body) is not none, F32(world.time))
}

// A figure is drawn a row later than it should be, so that a thicket hides only its legs.
fn row_in_front(at: Vec2) -> Int { (at.y + 1).to_int_clamped(0, rows - 1) }

fn draw_marks(edit pass: RenderPass, marks: [Mark], blur: F32) {
  if not marks.is_empty() { draw_buffer(edit pass, gpu.Buffer.of(marks), blur) }
}

fn draw_buffer(edit pass: RenderPass, marks: gpu.Buffer<Mark>, blur: F32) {
  pass.draw_quads(
    marks,
    :alpha,
    mark => mark.quad(blur),
    (pixel, mark) => mark.color_at(pixel.position_2d(), blur),
  )
}
