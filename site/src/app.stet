// The page: it runs the world, and draws it on each frame.
import browser
import gpu
import graphics
import shading { vec2 }
import ./look/viewport { Viewport }
import ./rules/grid { Grid }
import ./rules/layout { Layout }
import ./rules/network { Settings }
import ./world { World }

var surface: HTMLCanvasElement? = none
var has_gpu: Bool? = none

// A browser may take its GPU away, as after a long sleep, and then have none for a while.
task find_gpu {
  loop {
    @has_gpu = await gpu.start()
    if @has_gpu == true {
      await gpu.lost()
      @has_gpu = none
    }

    await sleep(2s)
  }
}

task play {
  run while @has_gpu == true and @surface is some(canvas)

  var world = World(Layout(Grid { width: 24, height: 16 }), Settings {}, 1)
  var last_frame = await Window.next_frame()
  loop {
    now = await Window.next_frame()

    // A hidden tab gets no frames, so the gap is limited.
    world.advance(min(now - last_frame, 250.0) / 1000.0 * 5.0, Settings {})
    last_frame = now
    graphics.resize_to_display(canvas)
    pixel = 18 / F32(max(canvas.height, 1))
    size = vec2(F32(canvas.width), F32(canvas.height)) * pixel
    world.draw(canvas, Viewport { center: vec2(12, 8), size, period: vec2(24, 16), pixel })
  }
}

view Page() {
  <main>
    <canvas
      role="img"
      aria-label="Worms crawling over a grid that wraps around"
      on.mount={@surface = element}
    ></canvas>
    if @has_gpu == false { <p>"This page needs WebGPU."</p> }
  </main>
}
