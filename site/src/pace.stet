// How hard and how fast the network is run.
import ./rules/network { Crowding, Settings, TypicalLength }

pub var settings = Settings {}
pub var ticks_a_second = 5
pub var is_paused = false

// The pace from before a puzzle.
var set_aside: (Settings, Int)? = none

// A puzzle's grid is tiny, and suits shorter and slower worms.
pub fn ease_off() {
  if @set_aside is not none { return }
  @set_aside = (@settings, @ticks_a_second)
  (@settings, @ticks_a_second) = (Settings { length: 3, crowding: 50 }, 2)
}

pub fn resume() {
  if @set_aside.take() is some(earlier) { (@settings, @ticks_a_second) = earlier }
}

pub fn toggle_pause() { @is_paused = not @is_paused }

pub view Sliders() {
  <label class="slider">
    <span>"Crowding"</span>
    <input type="range" min="0" max="80" step="5" value={edit @settings.crowding}/>
    <output>"{@settings.crowding}%"</output>
  </label>
  <label class="slider">
    <span>"Length"</span>
    <input type="range" min="2" max="24" value={edit @settings.length}/>
    <output>"{@settings.length} lanes"</output>
  </label>
  <label class="slider">
    <span>"Speed"</span>
    <input type="range" min="1" max="30" value={edit @ticks_a_second}/>
    <output>"{@ticks_a_second} ticks/s"</output>
  </label>
  <label>
    <input type="checkbox" role="switch" checked={edit @settings.knots_snap}/>
    <span>"Old knots snap"</span>
    <small>
      "A knot never comes loose by itself. Turn this off to watch one stop the whole grid."
    </small>
  </label>
}
