// How hard and how fast the network is run.
import ./rules/patterns { Pattern }
import ./rules/settings { Settings, TypicalLength }

// A slow machine runs the world more slowly, and doesn't fall further behind at each frame.
const most_ticks_per_frame = 2.0

pub var settings = Settings {}
pub var ticks_a_second = 5
pub var is_paused = false
var wants_step = false

// The pace from before a puzzle.
var set_aside: (Settings, Int)? = none

// A puzzle's grid is tiny, and suits shorter and slower worms. Its pattern is Nearby.
pub fn ease_off() {
  if @set_aside is not none { return }
  @set_aside = (@settings, @ticks_a_second)
  (@settings, @ticks_a_second) = (Settings { length: 3, crowding: 50 }, 2)
}

pub fn resume() {
  if @set_aside.take() is some(earlier) { (@settings, @ticks_a_second) = earlier }
}

pub fn set_pattern(pattern: Pattern) { @settings.pattern = pattern }

pub fn set_length(length: TypicalLength) { @settings.length = length }

pub fn toggle_pause() { @is_paused = not @is_paused }

pub fn step() { (@is_paused, @wants_step) = (true, true) }

// How many ticks the world should move on by, in a frame that's this long.
pub fn take_ticks(seconds: F64) -> F64 {
  if replace(edit @wants_step, false) { return 1.0 }
  if @is_paused { 0.0 } else { min(seconds * F64(@ticks_a_second), most_ticks_per_frame) }
}

pub view Sliders() {
  <label class="slider">
    <span>"Crowding"</span>
    <input type="range" min="0" max="80" step="5" value={edit @settings.crowding}/>
    <output>"{@settings.crowding}%"</output>
  </label>
  <label class="slider">
    <span>"Length"</span>
    <input type="range" min="2" max="24" value={edit @settings.length}/>
    <output>"{@settings.length} lanes"</output>
  </label>
  <label class="slider">
    <span>"Speed"</span>
    <input type="range" min="1" max="30" value={edit @ticks_a_second}/>
    <output>"{@ticks_a_second} ticks/s"</output>
  </label>
  <label>
    <input type="checkbox" role="switch" checked={edit @settings.knots_snap}/>
    <span>"Old knots snap"</span>
    <small>
      "A knot never comes loose by itself. Turn this off to watch one stop the whole grid."
    </small>
  </label>
}
