import random
import test_tabs { BrowserTab, css, wait }
import ./helpers { FakeScroller, FakeSpeaker, StillPage, notes_in, written }
import ./roll { Scroller }
import ./scrolling { PageWatcher }
import ./speaker { Speaker }

with test_tabs, Speaker = FakeSpeaker {}, Scroller = FakeScroller {}, PageWatcher = StillPage {}

fn ready_to_tap() -> BrowserTab {
  tab = written("C4 D4 E4 F4 G4")
  tab.click("Tap the rhythm")
  tab
}

// The five notes' lengths in beats, and then the tempo.
fn rhythm_in(tab: BrowserTab) -> Text {
  lengths = List.filled_by(5, at => {
    label = tab.name_of(css(".column:nth-of-type({at + 1})"))
    "{label.cut_last(' ').1 else ""}"
  })

  "{lengths.join(" ")} at {tab.value("Tempo")}"
}

test "the space bar can be held for most of each note, as a piano's key is" {
  tab = ready_to_tap()
  for gap in [500ms, 500ms, 1000ms, 500ms, 1000ms, 100ms] {
    tab.key_down("space")
    wait(gap * 4 / 5)
    tab.key_up("space")
    wait(gap / 5)
  }

  tab.click("Done")
  expect rhythm_in(tab) == "1 1 2 1 2 at 120"
}

type Striker = space | enter | mouse | finger | screen_reader

fn strike(tab: BrowserTab, striker: Striker, held: Duration) {
  match striker {
    :space | :enter => {
      tab.key_down(striker.name)
      wait(held)
      tab.key_repeat(striker.name)
      tab.key_up(striker.name)
    }
    :mouse => {
      tab.point_at("Tap", 40, 40)
      tab.pointer_down()
      wait(held)
      tab.pointer_up()
    }
    :finger => {
      tab.finger_down("Tap", 40, 40)
      wait(held)
      tab.finger_up()
    }
    :screen_reader => {
      tab.fire_event("Tap", "click")
      wait(held)
    }
  }
}

test "a note starts when the pad is struck, whatever strikes it and however long it's held" {
  set_time_limit(120s)
  striker = each(Striker.all)
  var rng = random.new(each(0..2))
  tab = ready_to_tap()
  before = Speaker.play_aside.calls.size
  for gap in [500ms, 250ms, 750ms, 500ms, 500ms, 100ms] {
    held = gap * rng.between(1, 9) / 10
    strike(tab, striker, held)
    wait(gap - held)
  }

  tab.click("Done")
  expect rhythm_in(tab) == "1 ½ 1½ 1 1 at 120"
  starts = Speaker.play_aside.calls[before..].map(call => call.args.at)
  expect starts.map(start => start - starts[0]) == [0, 500, 750, 1500, 2000]
}

test "a tap too many doesn't play the piano that lies under the pad" {
  tab = ready_to_tap()
  tab.resize(1440, 1000)
  tab.point_at("Tap", 200, 130)
  for _ in 0..7 {
    tab.pointer_down()
    tab.pointer_up()
    wait(500ms)
  }

  expect notes_in(tab) == "C4 D4 E4 F4 G4"
}

test "the pad stays where it is after the last tap, and further taps change nothing" {
  set_time_limit(120s)
  striker = each(Striker.all)
  tab = ready_to_tap()
  tab.resize(340, 700)
  wait(1s)
  place = tab.bounding_box("Tap")
  for gap in [500ms, 250ms, 750ms, 500ms, 500ms, 300ms, 900ms, 100ms] {
    strike(tab, striker, 50ms)
    wait(gap - 50ms)
    expect tab.is_visible("Tap") and tab.bounding_box("Tap") == place
  }

  tab.press("escape")
  expect notes_in(tab) == "C4 D4 E4 F4 G4"
  expect rhythm_in(tab) == "1 ½ 1½ 1 1 at 120"
  tab.click("Undo")
  expect rhythm_in(tab) == "1 1 1 1 1 at 180"
}
