import test_tabs { BrowserTab, css, open_tab }
import ./clicking { click_all }

with test_tabs

type Step = follow(Scheme) | undo | redo | go_to(Puzzle) | leave | choose_size

// All the schemes that the student has had in one place, and which of them is showing.
data Trail { schemes: List<Scheme>, at: Int = 0 }

fn first_trail(place: Puzzle?) -> Trail {
  is_across_first = place == :round_the_world or place == :ragged_edge
  Trail { schemes: [if is_across_first { :across_first } else { :anything_goes }] }
}

test "the student's own layout and each puzzle's keep their changes, wherever the student goes" (
  steps: [Step; 8],
) {
  set_time_limit(5m)
  tab = open_tab("/")
  var trails = Map<Puzzle?, Trail>(), place: Puzzle? = none
  for step in steps {
    edit trail = trails.get_or_insert(place, first_trail(place))
    match step {
      :follow(scheme) => {
        tab.click(scheme.label)
        if scheme != trail.schemes[trail.at] {
          trail = Trail { schemes: trail.schemes[..trail.at + 1] + [scheme], at: trail.at + 1 }
        }
      }
      :undo => {
        tab.press("ctrl+z")
        trail.at = max(trail.at - 1, 0)
      }
      :redo => {
        tab.press("ctrl+shift+z")
        trail.at = min(trail.at + 1, trail.schemes.size - 1)
      }
      :go_to(chosen) => {
        tab.click("Puzzles")
        tab.click(css(".puzzles strong", text: chosen.title))
        place = chosen
      }
      :leave => if place.take() is not none { tab.click("Leave") }
      :choose_size => {
        click_all(tab, ["Traffic", "Medium", "Layout"])
        place = none
      }
    }

    expect_to_show(tab, trails.get(place) else first_trail(place))
  }
}

fn expect_to_show(tab: BrowserTab, trail: Trail) {
  expect tab.texts(css(".schemes [aria-pressed=true]")) == [trail.schemes[trail.at].label]
  expect tab.is_disabled("Undo") == (trail.at == 0)
  expect tab.is_disabled("Redo") == (trail.at == trail.schemes.size - 1)
}
