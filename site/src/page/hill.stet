// The canvas: it draws the world on each frame, and passes the pointer to the game.
import browser
import gpu
import graphics
import shading { Vec2, vec2 }
import ../art/scene { Scene }
import ./game

var screen: HTMLCanvasElement? = none
var has_gpu: Bool? = none

// A browser may take its GPU away, as after a long sleep, and then have none for a while.
task find_gpu {
  loop {
    @has_gpu = await gpu.start()
    if @has_gpu == true {
      await gpu.lost()
      @has_gpu = none
    }

    await sleep(2s)
  }
}

task play {
  run while @has_gpu == true and @screen is some(canvas)
  restart on game.hillside_number

  var scene = Scene(game.world)
  var last_frame = await Window.next_frame()
  loop {
    now = await Window.next_frame()

    // A hidden tab gets no frames, so the gap is limited.
    seconds = F32(min(now - last_frame, 100.0) / 1000.0)
    last_frame = now
    graphics.resize_to_display(canvas)
    game.advance(seconds, F32(canvas.width) / F32(max(canvas.height, 1)))
    scene.follow(game.world, seconds)
    scene.draw(game.world, game.camera, game.chosen_herd, canvas)
  }
}

// From (0, 0) to (1, 1) across the canvas.
fn uv_of(event: PointerEvent) -> Vec2 {
  vec2(F32(event.x / max(event.width, 1.0)), F32(event.y / max(event.height, 1.0)))
}

pub view Hill() {
  <canvas
    role="img"
    aria-label="An overgrown hillside with apple trees and goats. Press to lead the chosen herd."
    class.washing={game.is_washing}
    on.mount={@screen = element}
    on.pointerdown={if event.button == 0 { game.press(uv_of(event)) }}
    on.pointermove={game.drag(uv_of(event))}
    on.pointerup={game.release()}
    on.pointercancel={game.release()}
  ></canvas>
  if @has_gpu == false { <p class="no-gpu">"This page needs WebGPU."</p> }
}
