// Finds a way round for a worm whose way ahead has been closed. The search is steered by exact
// signposts if its receiver has them, and otherwise by an estimate.
import ./detour_search { Guide, Search }
import ./estimates { Estimator }
import ./grid { Grid }
import ./layout { Layout }
import ./router { Router }
import ./signposts { Signposter }
import ./worm { Worm }

// It's the same worm, lying just where it was, on its way to the same receiver.
pub spec fn is_detour(grid: Grid, before: Worm, after: Worm) -> Bool {
  after.receiver(grid) == before.receiver(grid)
    and after.route[0].from == before.route[0].from
    and (after.length, after.birthmark) == (before.length, before.birthmark)
    and (after.progress, after.waited) == (before.progress, before.waited)
    and (after.tail(), after.nose()) == (before.tail(), before.nose())
    and (every step in 0..before.nose() { after.route[step] == before.route[step] })
    and after.links_left() <= before.links_left() + 8
}

// Each lane ahead of the worm is open, and each move that its head has still to make is permitted.
spec fn leads_on(layout: Layout, worm: Worm) -> Bool {
  every step in worm.nose()..worm.route.size {
    layout.is_open(worm.route[step])
      and (step == 0 or layout.permits(worm.route[step - 1], worm.route[step]))
  }
}

// What the detours on one layout share.
pub type Scout { search: Search, estimator: Estimator, signposter: Signposter }

pub fn Scout.new(layout: Layout) -> Scout {
  Scout { search: Search(layout.grid), estimator: Estimator(layout), signposter: Signposter() }
}

// This measures the work of all the detours so far.
pub fn Scout.visit_count(self) -> Size { @search.visit_count + @signposter.visit_count }

// The same worm on a shortest way from its head to its receiver, or none if it has no such way.
// Whether its body can follow is for Fate.of to say.
pub fn Scout.detour(edit self, router: Router, worm: Worm) -> Worm? {
  claim if result is some(after) {
    is_detour(router.moves.layout.grid, worm, after) and leads_on(router.moves.layout, after)
  }

  ahead = try worm.wanted()
  to = worm.receiver(router.moves.layout.grid)
  if router.regions[ahead.from] != router.regions[to] { return none }

  (moves, earlier) = (router.moves, @search.visit_count)
  guide: Guide = if @signposter.built.get(to) is some(signposts) {
    :signposts(signposts)
  } else {
    :estimate(@estimator)
  }

  way = @search.way_on(moves, worm, guide)
  @signposter.build_once_worthwhile(moves, to, @search.visit_count - earlier)
  worm.rerouted(worm.route[..max(worm.nose() - 1, 0)] + try way)
}
