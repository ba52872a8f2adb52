// Draws the world.
import browser
import gpu
import graphics { Frame }
import shading { black, transparent }
import ../life/world { World }
import ./camera { Camera }
import ./sky { Sky }
import ./turf

pub fn draw(world: World, camera: Camera, canvas: HTMLCanvasElement) {
  var frame = Frame(canvas)
  view = camera.view()
  blur = view.size.y / F32(frame.height)
  sky = Sky(F32(world.time), world.time_of_day())
  turf_colors = gpu.Buffer.of(world.pasture.plants.map(turf.color_under))

  // The land is drawn in plain colors, and then lit all at once.
  land = frame.render_to_texture(frame.width, frame.height, transparent, (edit pass) => {
    pass.camera = view
    pass.fill_with_alpha(:alpha, pixel => turf.color_at(pixel.position_2d(), turf_colors, blur))
  })

  frame.render_to_screen(black, (edit pass) => {
    pass.camera = view
    pass.fill(pixel => {
      (at, unlit) = (pixel.position_2d(), pixel.sample(land, pixel.uv))
      behind = if unlit.a < 1 { sky.color_at(at, blur) * (1 - unlit.a) } else { black }
      unlit.rgb() * sky.light_at(at) + behind
    })
  })
}
