import test_tabs { BrowserTab, css, open_tab }
import ./helpers { FakeScroller, FakeSpeaker, StillPage, click_all }
import ./roll { Scroller }
import ./scrolling { PageWatcher }
import ./speaker { Speaker }

with test_tabs, Speaker = FakeSpeaker {}, Scroller = FakeScroller {}, PageWatcher = StillPage {}

// Reads the points of a path such as "M 0 1 2 3 Z", or of "translate(0 1) rotate(45)".
fn points_in(tab: BrowserTab, selector: Str, attribute: Str) -> List<(F64, F64)> {
  text = tab.attribute(css(selector), attribute) else panic("it has that attribute")
  numbers = text.replace("(", " ").replace(")", " ").words().list().filter_map(it => it.to_float())
  List.filled_by(numbers.size / 2, at => (numbers[2 * at], numbers[2 * at + 1]))
}

// A point is written to a tenth, so two that should meet can be a little apart.
fn is_turned(from: (F64, F64), angle: F64, to: (F64, F64)) -> Bool {
  x = from.0 * angle.cos() - from.1 * angle.sin()
  y = from.0 * angle.sin() + from.1 * angle.cos()
  (x - to.0).abs() < 0.15 and (y - to.1).abs() < 0.15
}

test "a hidden tune's beads are evenly spaced, and its decoys are the same shape a step on" {
  (song, notes) = each(("Jingle Bells", 11), ("When the Saints Go Marching In", 16))
  tab = open_tab("/")
  click_all(tab, ["lower", "left", "Write a tune", song, "Hide it"])
  one_step = pi / F64(notes)

  expect tab.count(css(".bead")) == 2 * notes
  for step in 0..2 * notes {
    strand = if step % 2 == 0 { "tune" } else { "decoys" }
    bead = points_in(tab, ".{strand} g:nth-of-type({step / 2 + 1})", "transform")[0]
    expect is_turned((0.0, -212.0), F64(step) * one_step, bead)
  }

  expect tab.count(css(".thread")) == 10
  for thread in 1..=5 {
    tune = points_in(tab, ".tune path:nth-of-type({thread})", "d")
    decoys = points_in(tab, ".decoys path:nth-of-type({thread})", "d")
    expect tune.size == decoys.size and tune.size > 2 * notes
    for at, point in tune { expect is_turned(point, one_step, decoys[at]) }
  }
}
