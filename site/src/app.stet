// The page: it steps the world, and draws it on each frame.
import browser
import gpu
import graphics
import ./art/camera { Camera }
import ./art/scene { Scene }
import ./life/world { World }

var screen: HTMLCanvasElement? = none
var has_gpu: Bool? = none
var world = World(1)
var camera = Camera()

// A browser may take its GPU away, as after a long sleep, and then have none for a while.
task find_gpu {
  loop {
    @has_gpu = await gpu.start()
    if @has_gpu == true {
      await gpu.lost()
      @has_gpu = none
    }

    await sleep(2s)
  }
}

task play {
  run while @has_gpu == true and @screen is some(canvas)

  var scene = Scene(@world)
  var last_frame = await Window.next_frame()
  loop {
    now = await Window.next_frame()

    // A hidden tab gets no frames, so the gap is limited.
    seconds = F32(min(now - last_frame, 100.0) / 1000.0)
    last_frame = now
    @world.step(seconds)

    graphics.resize_to_display(canvas)
    @camera.resize(F32(canvas.width) / F32(max(canvas.height, 1)))
    scene.follow(@world, seconds)
    scene.draw(@world, @camera, canvas)
  }
}

view Page() {
  <main>
    <canvas role="img" aria-label="An overgrown hillside" on.mount={@screen = element}></canvas>
    if @has_gpu == false { <p>"This page needs WebGPU."</p> }
  </main>
}
