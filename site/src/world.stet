// The network and its picture. The network moves in whole ticks, and the picture glides between
// them.
import browser
import gpu
import graphics { Frame }
import shading { transparent }
import ./look/floor { Floor }
import ./look/lens
import ./look/marks { Mark }
import ./look/viewport { Viewport }
import ./look/worms { Piece }
import ./rules/layout { Layout }
import ./rules/network { Network, Settings }

// The world has been running for this long when it's first seen, so that it isn't empty.
const head_start_ticks = 16

// `phase` runs from 0 to 1 between one tick and the next.
pub type World {
  pub readonly network: Network,
  floor: Floor,
  pieces: gpu.Buffer<Piece>,
  phase: F64 = 0.0,
}

pub fn World.new(layout: Layout, settings: Settings, seed: Int) -> World {
  var network = Network(layout, seed)
  for _ in 0..head_start_ticks { network.tick(settings) }
  _ = network.take_events()
  World { floor: Floor(layout), pieces: gpu.Buffer.of(worms.pieces_of(network, [])), network }
}

pub fn World.lay_out(edit self, layout: Layout) {
  @network.lay_out(layout)
  @floor = Floor(layout)
  @pieces = gpu.Buffer.of(worms.pieces_of(@network, []))
}

pub fn World.advance(edit self, ticks: F64, settings: Settings) {
  @phase += ticks
  while @phase >= 1.0 {
    @phase -= 1.0
    @network.tick(settings)
    arriving = @network.take_events()
      .filter_map(event => if event is :delivered(worm) { worm } else { none })
    @pieces = gpu.Buffer.of(worms.pieces_of(@network, arriving))
  }
}

pub fn World.draw(self, canvas: HTMLCanvasElement, view: Viewport, outlines: List<Mark>) {
  var frame = Frame.new(canvas)
  scene = frame.render_to_texture(frame.width, frame.height, transparent, (edit pass) => {
    pass.camera = view.camera()
    @floor.draw(edit pass, view)
    worms.draw(edit pass, @pieces, view, F32(@phase))
    marks.draw(edit pass, outlines, view)
  })

  lens.show(frame, scene, view)
}
