// The canvas. It runs the world, draws it on each frame, and follows the pointer.
import browser
import gpu
import graphics
import shading { Vec2, vec2 }
import extra/gestures { Motion }
import extra/zoomable/buttons
import ./camera { Camera }
import ./gauges { Gauges }
import ./look/marks { Mark }
import ./look/viewport { Viewport }
import ./pace
import ./rules/grid { Heading }
import ./rules/meter { Meter }
import ./session
import ./target { Target }
import ./trials
import ./world { World }

// With this seed, the opening world ties its first knot within a few seconds.
const seed = 1

const main_button = 0

var surface: HTMLCanvasElement? = none
var has_gpu: Bool? = none
var camera = Camera {}
var pointers = gestures.Pointers.new()
var meter = Meter()
var has_been_touched = false

// The point of the world that the pointer or the keyboard is on.
var pointed: Vec2? = none
live hovered = if @pointed is some(point) { Target.at(session.grid, point) } else { none }

// A browser may take its GPU away, as after a long sleep, and then have none for a while.
task find_gpu {
  loop {
    @has_gpu = await gpu.start()
    if @has_gpu == true {
      await gpu.lost()
      @has_gpu = none
    }

    await sleep(2s)
  }
}

// The world is large and changes at every frame, so it's kept in this task and not in a var.
task play {
  run while @has_gpu == true and @surface is some(canvas)
  restart on session.grid

  var world = World(session.survey, pace.settings, seed)
  (@camera, @pointed) = (Camera {}, none)
  var last_frame = await Window.next_frame()
  loop {
    now = await Window.next_frame()
    if pace.is_paused { world.finish_moves() }
    if session.take_demonstration() { world.demonstrate(session.survey) }

    // A hidden tab gets no frames, so the gap is limited.
    seconds = min(now - last_frame, 250.0) / 1000.0
    last_frame = now
    world.advance(session.survey, seconds, pace.take_ticks(seconds), pace.settings)
    world.light(trials.crossings)
    if @meter != world.meter { @meter = world.meter }

    graphics.resize_to_display(canvas)
    view = @camera.viewport(session.grid, vec2(F32(canvas.width), F32(canvas.height)))
    inspected = if pace.is_paused { @pointed } else { none }
    world.draw(canvas, view, current_marks(view), inspected)
  }
}

fn current_marks(view: Viewport) -> List<Mark> {
  var shown = List<Mark>()
  if pace.settings.pattern == :hot_spot { shown.extend(marks.hot_spot(session.grid, view)) }
  if @hovered is some(target) {
    shown.push(Mark.around(session.grid, target, marks.pointed_at))
  }

  if session.selected is some(junction) {
    shown.push(Mark.around(session.grid, :junction(junction), marks.chosen))
  }

  if session.reach?.stranded is some(trip) { shown.extend(marks.ends_of(session.grid, trip)) }
  shown
}

fn size_of(event: PointerEvent) -> Vec2 { vec2(F32(event.width), F32(event.height)) }

fn point_under(event: PointerEvent) -> Vec2 {
  @camera.point_under(session.grid, size_of(event), vec2(F32(event.x), F32(event.y)))
}

// A release may never come, as when a menu opens. So the mouse or a first finger starts afresh, and
// a pointer that moves with no button down is let go.
fn press_pointer(event: PointerEvent) {
  if details_of(event)?.is_primary == true { @pointers = gestures.Pointers.new() }
  @pointers.press(event)
}

fn details_of(event: PointerEvent) -> browser.PointerEvent? {
  (try browser.event_of(event.handle)).as<browser.PointerEvent>()
}

fn move_pointer(event: PointerEvent) {
  if details_of(event)?.buttons == 0 { @pointers.cancel(event) }
  if @pointers.move(event) is some(motion) { @camera.follow(session.grid, size_of(event), motion) }
  @pointed = if event.touch { none } else { point_under(event) }
}

fn lift_pointer(event: PointerEvent) {
  if @pointers.lift(event) and event.button == main_button {
    pick(Target.at(session.grid, point_under(event)))
  }
}

table heading_of(key: Str) -> Heading? {
  "ArrowRight" => :east
  "ArrowDown"  => :south
  "ArrowLeft"  => :west
  "ArrowUp"    => :north
  else         => none
}

// The keys work on what's in the middle of the canvas, and the arrows slide the world under that.
fn press_key(event: KeyEvent) {
  if event.ctrl or event.alt or event.meta { return }
  if heading_of(event.key) is some(heading) {
    event.prevent_default()
    @camera.step(session.grid, heading)
    point_at_middle()
  } else if event.key is "Enter" | " " {
    event.prevent_default()
    if @hovered is none { point_at_middle() } else if not event.repeat { pick(@hovered) }
  }
}

fn point_at_middle() { @pointed = @camera.middle(session.grid) }

fn pick(target: Target?) {
  @has_been_touched = true
  match target {
    some(:link(link)) => session.toggle_cut(link)
    some(:junction(junction)) if junction != session.selected => session.select(junction)
    else => session.select(none)
  }
}

fn turn_wheel(event: PointerEvent) {
  event.prevent_default()
  @camera.follow(session.grid, size_of(event), gestures.wheel(event, always_zooms: true))
}

// A factor of 0 goes back to the whole grid.
fn zoom(factor: F64) {
  if factor == 0.0 { @camera = Camera {} } else { @camera.zoom_by(session.grid, F32(factor)) }
}

pub view Stage() {
  <div class="stage">
    <canvas
      role="application"
      tabindex="0"
      class.on-target={@hovered is not none}
      aria-label="Worms crawling over a grid that wraps around. Use the arrow keys and Enter."
      on.mount={@surface = element}
      on.pointerdown={press_pointer(event)}
      on.pointermove={move_pointer(event)}
      on.pointerup={lift_pointer(event)}
      on.pointerleave={@pointed = none}
      on.pointercancel={@pointers.cancel(event)}
      on.wheel={turn_wheel(event)}
      on.keydown={press_key(event)}
      on.keyup={if event.key == "Tab" { point_at_middle() }}
      on.blur={@pointed = none}
    ></canvas>
    <Gauges meter={@meter}/>
    if not @has_been_touched and @meter.latest().knotted == 0 and @has_gpu == true {
      <p class="hint">
        "Click a link to cut it, or a junction to give it its own rules. Drag to look around."
      </p>
    }
    <buttons.Buttons
      can_zoom_in={@camera.can_zoom_in(session.grid)}
      can_zoom_out={@camera.can_zoom_out()}
      on.zoom={zoom(value)}
    />
    if @has_gpu == false { <p class="no-gpu">"This page needs WebGPU."</p> }
  </div>
}
