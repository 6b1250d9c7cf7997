// Short-lived lights that mark what has just happened: a ripple where a message arrives, a cross
// where one gives up, and a cloud of motes where a worm is taken off the grid.
import gpu
import graphics { RenderPass }
import math { tau }
import shading { Quad, Rgb, Vec2, abs, direction, random, rgb, saturate, smoothstep }
import ../rules/grid { Grid }
import ../rules/network { Event }
import ../rules/worm { Worm }
import ./track { Track }
import ./viewport { Viewport, place_of }
import ./worms

const gave_up_color = rgb(0.9, 0.3, 0.7)
const snap_color = rgb(2.2, 0.4, 0.1)

const motes_per_lane = 5
const most_sparks = 30_000

type Shape = ripple | cross | mote

// A spark drifts by `drift` over its life. `age` is in seconds, and it's unseen until that's
// above 0.
data Spark {
  shape: Shape,
  at: Vec2,
  drift: Vec2 = Vec2.zero(),
  radius: F32,
  color: Rgb,
  life: F32,
  age: F32 = 0,
}

pub type Sparks { alive: List<Spark> = [], seed: Int = 0 }

pub fn Sparks.new() -> Sparks { Sparks {} }

// A tick lasts for `tick_seconds`, and a delivered worm's tail takes that long to go in.
pub fn Sparks.mark(edit self, grid: Grid, event: Event, tick_seconds: F32) {
  if @alive.size > most_sparks { return }
  match event {
    :delivered(worm) => @alive.push(Spark {
      shape: :ripple,
      at: track.end_of(grid, worm.route),
      radius: 0.6,
      color: worms.color_of(worm) * 0.7,
      life: 0.8,
      age: -tick_seconds * 0.7,
    })
    :gave_up(trip) => @alive.push(Spark {
      shape: :cross,
      at: place_of(grid, trip.from),
      radius: 0.2,
      color: gave_up_color * 0.6,
      life: 0.7,
    })
    :detoured(_) => {}
    :dissolved(worm) => @scatter_motes(grid, worm, worms.color_of(worm) * 1.3, 0.35)
    :snapped(worm) => @scatter_motes(grid, worm, snap_color, 1.0)
  }
}

fn Sparks.scatter_motes(edit self, grid: Grid, worm: Worm, color: Rgb, scatter: F32) {
  for step in worm.tail()..worm.nose() {
    along = Track.along(grid, worm.route, step)
    for k in 0..motes_per_lane {
      (point, _) = along.point_at(F32(k) / F32(motes_per_lane))
      @alive.push(Spark {
        shape: :mote,
        at: along.junction + point,
        drift: direction(@chance() * F32(tau)) * (@chance().powi(2) * scatter),
        radius: 0.07 + @chance() * 0.09,
        color,
        life: 0.5 + @chance() * 1.1,
      })
    }
  }
}

fn Sparks.chance(edit self) -> F32 {
  @seed = (@seed + 1) % 1_000_000
  random(@seed)
}

pub fn Sparks.advance(edit self, seconds: F32) {
  for edit spark in @alive { spark.age += seconds }
  @alive.retain(spark => spark.age < spark.life)
}

pub fn Sparks.draw(self, edit pass: RenderPass, view: Viewport) {
  buffer = gpu.Buffer.of(@alive)
  for shift in view.shifts() {
    pass.draw_quads(
      buffer,
      :add,
      spark => Quad.square(
        view.first_copy(spark.at) + shift + spark.drift * spark.spread(),
        spark.radius,
      ),
      (pixel, spark) => spark.color.with_alpha(
        spark.light_at(pixel.uv * 2 - 1, view.pixel / spark.radius)
      ),
    )
  }
}

// This goes from 0 to 1 over the spark's life, quickly at first.
fn Spark.spread(self) -> F32 { 1 - (1 - saturate(@age / @life)).powi(3) }

// `at` runs from -1 to 1 each way, and `pixel` is in the same units.
fn Spark.light_at(self, at: Vec2, pixel: F32) -> F32 {
  if @age < 0 { return 0 }
  left = 1 - saturate(@age / @life)
  match @shape {
    :ripple => smoothstep(max(0.07, pixel), 0, abs(at.length() - 0.9 * @spread())) * left * left
    :cross => saturate((0.16 - abs(abs(at.x) - abs(at.y))) / pixel + 0.5)
      * smoothstep(1, 0.8, at.length()) * left
    :mote => smoothstep(1, 0, at.length() / (0.4 + 0.6 * left)) * left
  }
}
