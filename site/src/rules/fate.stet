// What a change of layout does to a worm. The whole rule is here, and it asks about three stretches
// of the worm's route, from the back to the front.
//
// 1. Behind it is the lane that its last move gave up. While that move is being drawn, the tail is
//    still sliding out of there, and the worm dissolves if it's drawn on something that's closed.
// 2. Beneath it are the lanes that it holds, and the turns into them. If any of those is closed, it
//    dissolves, since its tail has to follow its head.
// 3. Ahead of it is the rest of its route. If that's closed, it takes a detour, or dissolves if it
//    has none. Otherwise it's untouched.
//
// The first depends on the picture, so World.dissolve_trailing applies it before the layout
// changes. The other two go by whole ticks, and Traffic.lay_out applies them, through Fate.of.
import ./detours { Scout, is_detour }
import ./layout { Layout }
import ./router { Router }
import ./worm { Worm }

// What a tail is still drawn on, of the step of its route that it has just given up.
pub data Overhang { is_round_turn: Bool, is_over_middle: Bool }

// Measuring the overhang is slow, so it's only asked for where something is closed.
pub fn is_clear_behind(layout: Layout, worm: Worm, overhang_at: fn(Size) -> Overhang) -> Bool {
  if worm.waited > 0 or worm.tail() == 0 { return true }
  step = worm.tail() - 1
  if layout.bans_turn_into(worm.route, step) and overhang_at(step).is_round_turn { return false }
  layout.is_open(worm.route[step]) or not overhang_at(step).is_over_middle
}

pub type Fate = untouched | detours(Worm) | dissolves

// A worm's fate on the router's layout.
pub fn Fate.of(worm: Worm, router: Router, edit scout: Scout) -> Fate {
  claim (result is :untouched) == is_way_clear(router.moves.layout, worm)
  claim if result is :detours(after) {
    is_detour(router.moves.layout.grid, worm, after) and is_way_clear(router.moves.layout, after)
  }

  layout = router.moves.layout
  if not is_clear_beneath(layout, worm) { return :dissolves }
  if is_clear_ahead(layout, worm) { return :untouched }
  if scout.detour(router, worm) is some(detour) { :detours(detour) } else { :dissolves }
}

// The last segment has left the link behind it, but it's still round the turn from there.
pub spec fn is_way_clear(layout: Layout, worm: Worm) -> Bool {
  (every step in worm.tail()..worm.route.size { layout.is_open(worm.route[step]) })
    and not layout.bans_turn_into(worm.route, worm.tail())
    and every step in worm.tail() + 1..worm.route.size {
      layout.permits(worm.route[step - 1], worm.route[step])
    }
}

// Whether a worm can keep to its route.
pub fn can_finish(layout: Layout, worm: Worm) -> Bool {
  claim result == is_way_clear(layout, worm)

  is_clear_beneath(layout, worm) and is_clear_ahead(layout, worm)
}

fn is_clear_beneath(layout: Layout, worm: Worm) -> Bool {
  are_steps_clear(layout, worm, worm.tail(), worm.nose())
}

fn is_clear_ahead(layout: Layout, worm: Worm) -> Bool {
  are_steps_clear(layout, worm, worm.nose(), worm.route.size)
}

// Whether each of these steps' lanes is open, and so is the way into it. The worm has given up the
// lane before its tail's, so there only the turn matters.
fn are_steps_clear(layout: Layout, worm: Worm, from: Size, to: Size) -> Bool {
  for step in from..to {
    if not layout.is_open(worm.route[step]) { return false }
    may_enter = if step == worm.tail() {
      not layout.bans_turn_into(worm.route, step)
    } else {
      layout.permits(worm.route[step - 1], worm.route[step])
    }

    if not may_enter { return false }
  }

  true
}
