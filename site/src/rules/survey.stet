// The verdict on a layout, with a circle that's easy to see if it can knot.
import ./clear_circle
import ./grid { Lane }
import ./layout { Layout }
import ./moves { Moves }
import ./verdict { Verdict, is_circle, is_downhill, judge }

// It keeps the layout that it's about, so that a verdict can't be paired with another one.
pub type Survey { pub readonly layout: Layout, pub readonly verdict: Verdict }
  claim if @verdict is :circle(lanes) { is_circle(@layout, lanes) }
  claim if @verdict is :knot_free(heights) { is_downhill(@layout, heights) }

pub fn Survey.of(layout: Layout) -> Survey {
  claim identical(result.layout, layout)

  verdict: Verdict = match judge(layout) {
    :circle(lanes) => :circle(clear_circle.find(layout, Moves(layout), lanes))
    :knot_free(heights) => :knot_free(heights)
  }

  Survey { layout, verdict }
}

pub fn Survey.is_knot_free(self) -> Bool { @verdict is :knot_free(_) }

// It's empty if the layout is knot-free.
pub fn Survey.circle(self) -> List<Lane> {
  if @verdict is :circle(lanes) { lanes } else { [] }
}
