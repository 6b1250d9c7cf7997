// The network and its picture. The network moves in whole ticks, and the picture glides between
// them.
import browser
import gpu
import graphics { Frame }
import shading { Vec2, transparent }
import ./look/burrows { Burrow }
import ./look/floor { Floor }
import ./look/glow { Glow }
import ./look/lens
import ./look/marks { Mark }
import ./look/rings { Rings }
import ./look/ropes { Strand }
import ./look/sparks { Sparks }
import ./look/tide { Tide }
import ./look/viewport { Viewport }
import ./look/worms { Piece }
import ./rules/fate
import ./rules/grid { Lane }
import ./rules/layout { Layout }
import ./rules/meter { Meter, Sample }
import ./rules/network { Network }
import ./rules/settings { Settings }
import ./rules/survey { Survey }
import ./rules/traffic { WormId }
import ./rules/worm { Worm }
import ./target { Target }

// The world has been running for this long when it's first seen, so that it isn't empty.
const head_start_ticks = 16

// `phase` runs from 0 to 1 between one tick and the next. `circle` is the one that the survey
// found, and `arriving` has the worms that the last tick delivered.
pub type World {
  pub readonly network: Network,
  pub readonly meter: Meter = Meter(),
  phase: F64 = 0.0,
  seconds: F64 = 0.0,
  circle: List<Lane>,
  arriving: List<Worm> = [],
  stuck_for: Map<WormId, Int> = Map(),
  floor: Floor,
  tide: Tide,
  glow: Glow,
  sparks: Sparks = Sparks(),
  rings: Rings = Rings(),
  holes: gpu.Buffer<Burrow>,
  pieces: gpu.Buffer<Piece>,
  strands: gpu.Buffer<Strand>,
}

pub fn World.new(survey: Survey, settings: Settings, seed: Int) -> World {
  claim before Network.tick(network, _) { network.traffic.layout == survey.layout }
  claim result.network.traffic.layout == survey.layout

  layout = survey.layout
  var world = World {
    network: Network(layout, seed),
    circle: survey.circle(),
    floor: Floor(layout),
    tide: Tide(layout, survey.verdict),
    glow: Glow(layout.grid, []),
    holes: gpu.Buffer.of(List<Burrow>()),
    pieces: gpu.Buffer.of(List<Piece>()),
    strands: gpu.Buffer.of(List<Strand>()),
  }

  for _ in 0..head_start_ticks { world.tick(settings) }
  _ = world.network.take_events()
  world.catch_up()
  world
}

// This compares the layouts themselves, so that nothing has to tell the world of a change.
fn World.follow(edit self, survey: Survey) {
  claim @network.traffic.layout == survey.layout

  layout = survey.layout
  if layout == @network.traffic.layout { return }
  @dissolve_trailing(layout)
  @network.lay_out(layout)
  @floor = Floor(layout)
  @tide = Tide(layout, survey.verdict)
  if survey.is_knot_free() and not @circle.is_empty() { @tide.start() }
  @circle = survey.circle()
  @mark_events(0)
  @catch_up()
}

// Partway through a move, a tail is drawn behind where the network has it, which is the one part of
// a worm's fate that the network can't see. A worm that has been delivered only leaves the picture.
fn World.dissolve_trailing(edit self, layout: Layout) {
  phase = F32(@phase)
  if phase == 1 { return }
  trailing = @network.traffic.worms.filter_map((id, worm) => if is_tail_clear(layout, worm, phase) {
    none
  } else {
    id
  })

  @network.dissolve(Set.of(trailing))
  @arriving.retain(worm => is_tail_clear(layout, worm, phase))
}

fn is_tail_clear(layout: Layout, worm: Worm, phase: F32) -> Bool {
  fate.is_clear_behind(layout, worm, step => worms.overhang_at(layout.grid, worm, step, phase))
}

// Puts every worm just where the rules have it, so that a change does what it looks as if it would.
pub fn World.finish_moves(edit self) { @phase = 1.0 }

// Acts out the verdict, by tying a knot on the circle or else by showing the tide again.
pub fn World.demonstrate(edit self, survey: Survey) {
  @follow(survey)
  if @circle.is_empty() { return @tide.start() }
  @network.tie_knot(@circle)
  @mark_events(0)
  @catch_up()
}

// Makes each link glow by its count, or none of them if there are no counts.
pub fn World.light(edit self, crossings: [Int]) {
  if crossings != @glow.crossings { @glow = Glow(@network.traffic.layout.grid, crossings) }
}

// The worms move on by `ticks`, and the lights by `seconds`, so those still fade during a pause.
pub fn World.advance(edit self, survey: Survey, seconds: F64, ticks: F64, settings: Settings) {
  // The worms only move on the layout that this survey is about, and are left on it in a pause too.
  claim before Network.tick(network, _) { network.traffic.layout == survey.layout }
  claim @network.traffic.layout == survey.layout

  @follow(survey)
  @seconds += seconds
  @sparks.advance(F32(seconds))
  @rings.advance(F32(seconds))
  @tide.advance(F32(seconds))
  @phase += ticks
  if @phase <= 1.0 { return }
  while @phase > 1.0 {
    @phase -= 1.0
    @tick(settings)
    @mark_events(F32(min(seconds / ticks, 1.0)))
  }

  @catch_up()
}

fn World.tick(edit self, settings: Settings) {
  @network.tick(settings)
  @meter.record(Sample.of(@network))
  @arriving.clear()

  var stuck_for = Map<WormId, Int>()
  for id in @network.stuck { stuck_for[id] = (@stuck_for.get(id) else 0) + 1 }
  @stuck_for = stuck_for
}

fn World.mark_events(edit self, tick_seconds: F32) {
  for event in take @network.take_events() {
    @sparks.mark(@network.traffic.layout.grid, event, tick_seconds)
    if event is :delivered(worm) { @arriving.push(worm) }
    if event is :detoured(id) { @rings.start(id) }
  }
}

// Brings the meter and what's on the GPU up to date with the network.
fn World.catch_up(edit self) {
  @meter.amend(Sample.of(@network))
  @stuck_for.retain((id, _) => @network.stuck.has(id))
  @holes = gpu.Buffer.of(burrows.of(@network, @arriving))
  @pieces = gpu.Buffer.of(worms.pieces_of(@network, @arriving, @stuck_for))

  // The gold circle would hide a real knot that's on the same lanes.
  is_tied = @network.knots.any(knot => Set.of(knot.lanes) == Set.of(@circle))
  possible = if is_tied { [] } else { ropes.circle(@network.traffic.layout.grid, @circle) }
  @strands = gpu.Buffer.of(possible + ropes.of_knots(@network))
}

// The plans of the worms that cover this point, or if none does, of those on the link that's there.
fn World.plans_at(self, point: Vec2) -> List<Strand> {
  traffic = @network.traffic
  grid = traffic.layout.grid
  var ids = traffic.worms.keys()
  ids.retain(id => worms.covers(grid, traffic.worms[id], F32(@phase), point))
  if ids.is_empty() and Target.at(grid, point) is some(:link(link)) {
    ids = grid.lanes_of(link).filter_map(lane => traffic.holder(lane))
  }

  ids.flat_map(id => ropes.of_plan(grid, traffic.worms[id]))
}

pub fn World.draw(
  self,
  canvas: HTMLCanvasElement,
  view: Viewport,
  outlines: List<Mark>,
  inspected: Vec2?,
) {
  (phase, beat) = (F32(@phase), F32(@seconds - @seconds.floor()))
  var frame = Frame.new(canvas)
  scene = frame.render_to_texture(frame.width, frame.height, transparent, (edit pass) => {
    pass.camera = view.camera()
    @floor.draw(edit pass, view)
    ropes.draw_halos(edit pass, @strands, view, phase)
    burrows.draw(edit pass, @holes, view, phase)
    worms.draw(edit pass, @pieces, view, phase)
    @tide.draw(edit pass, view)
    @glow.draw(edit pass, view)
    ropes.draw(edit pass, @strands, view, phase, beat)
    if inspected is some(point) {
      ropes.draw(edit pass, gpu.Buffer.of(@plans_at(point)), view, phase, beat)
    }

    @sparks.draw(edit pass, view)
    rings.draw(edit pass, gpu.Buffer.of(@rings.on(@network.traffic, phase)), view)
    marks.draw(edit pass, outlines, view)
  })

  lens.show(frame, scene, view)
}
