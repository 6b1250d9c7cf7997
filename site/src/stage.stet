// The canvas. It runs the world, draws it on each frame, and follows the pointer.
import browser
import extra/gestures { Motion }
import extra/zoomable/buttons
import gpu
import graphics
import shading { Vec2, vec2 }
import ./camera { Camera }
import ./rules/grid { Grid }
import ./rules/layout { Layout }
import ./rules/network { Settings }
import ./world { World }

const board = Grid { width: 24, height: 16 }

var surface: HTMLCanvasElement? = none
var has_gpu: Bool? = none
var camera = Camera {}
var pointers = gestures.Pointers.new()

// A browser may take its GPU away, as after a long sleep, and then have none for a while.
task find_gpu {
  loop {
    @has_gpu = await gpu.start()
    if @has_gpu == true {
      await gpu.lost()
      @has_gpu = none
    }

    await sleep(2s)
  }
}

task play {
  run while @has_gpu == true and @surface is some(canvas)

  var world = World(Layout(board), Settings {}, 1)
  var last_frame = await Window.next_frame()
  loop {
    now = await Window.next_frame()

    // A hidden tab gets no frames, so the gap is limited.
    world.advance(min(now - last_frame, 250.0) / 1000.0 * 5.0, Settings {})
    last_frame = now
    graphics.resize_to_display(canvas)
    world.draw(canvas, @camera.viewport(board, vec2(F32(canvas.width), F32(canvas.height))))
  }
}

fn size_of(event: PointerEvent) -> Vec2 { vec2(F32(event.width), F32(event.height)) }

fn move_pointer(event: PointerEvent) {
  if @pointers.move(event) is some(motion) { @camera.follow(board, size_of(event), motion) }
}

fn turn_wheel(event: PointerEvent) {
  event.prevent_default()
  @camera.follow(board, size_of(event), gestures.wheel(event, always_zooms: true))
}

// A factor of 0 goes back to the whole grid.
fn zoom(factor: F64) {
  if factor == 0.0 { @camera = Camera {} } else { @camera.zoom_by(board, F32(factor)) }
}

pub view Stage() {
  <div class="stage">
    <canvas
      role="img"
      aria-label="Worms crawling over a grid that wraps around"
      on.mount={@surface = element}
      on.pointerdown={@pointers.press(event)}
      on.pointermove={move_pointer(event)}
      on.pointerup={@pointers.lift(event)}
      on.pointercancel={@pointers.cancel(event)}
      on.wheel={turn_wheel(event)}
    ></canvas>
    <buttons.Buttons can_zoom_in={@camera.can_zoom_in(board)} can_zoom_out={@camera.can_zoom_out()} on.zoom={zoom(value)}/>
    if @has_gpu == false { <p class="no-gpu">"This page needs WebGPU."</p> }
  </div>
}
