// The canvas: it draws the world on each frame, and passes the pointer and the keys to the game.
import browser
import gpu
import graphics
import ../art/scene { Scene }
import ./aim
import ./frame
import ./game
import ./pointer
import ./settings

var screen: HTMLCanvasElement? = none
var has_gpu: Bool? = none

// A browser may take its GPU away, as after a long sleep, and then have none for a while.
task find_gpu {
  loop {
    @has_gpu = await gpu.start()
    if @has_gpu == true {
      await gpu.lost()
      @has_gpu = none
    }

    await sleep(2s)
  }
}

task play {
  run while @has_gpu == true and game.market is none and @screen is some(canvas)
  restart on game.arrivals

  var scene = Scene(game.world)
  var last_frame = await Window.next_frame()
  loop {
    now = await Window.next_frame()

    // A hidden tab gets no frames, so the gap is limited.
    seconds = F32(min(now - last_frame, 100.0) / 1000.0)
    last_frame = now
    graphics.resize_to_display(canvas)
    frame.advance(seconds, F32(canvas.width) / F32(max(canvas.height, 1)))
    chosen = settings.outlook.chosen_herd
    seen_by = if settings.outlook.is_seeing_as_herd { some(chosen) } else { none }
    scene.follow(game.world, seen_by, seconds)
    scene.draw(game.world, settings.camera, chosen, canvas)
  }
}

pub view Hill() {
  <canvas
    role="application"
    aria-label="An overgrown hillside with apple trees and goats. Aim with the arrow keys, and press Space to lead the chosen herd."
    class.washing={settings.switches.is_washing}
    on.mount={@screen = element}
    tabindex="0"
    on.pointerdown={pointer.land(event)}
    on.pointermove={pointer.move(event)}
    on.pointerup={pointer.lift(event)}
    on.pointercancel={pointer.cancel(event)}
    on.wheel.prevent={pointer.turn_wheel(event)}
    on.contextmenu.prevent={}
    on.keydown={aim.press_key(event)}
    on.keyup={aim.lift_key(event)}
    on.blur={aim.let_go()}
  ></canvas>
  <div class="aim" style.left="{aim.uv.x * 100}%" style.top="{aim.uv.y * 100}%"></div>
  if @has_gpu == false { <p class="no-gpu">"This page needs WebGPU."</p> }
}
