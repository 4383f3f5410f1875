import test_tabs { BrowserTab, css, open_tab, wait }
import ./helpers { FakeSpeaker }
import ./speaker { Speaker }

with test_tabs, Speaker = FakeSpeaker {}

fn ready_to_tap() -> BrowserTab {
  tab = open_tab("/")
  for control in ["Write a tune", "Start afresh", "C4", "D4", "E4", "F4", "G4", "Tap the rhythm"] {
    tab.click(control)
  }

  tab
}

// The five notes' lengths in beats, and then the tempo.
fn rhythm_in(tab: BrowserTab) -> Text {
  lengths = List.filled_by(5, at => {
    label = tab.name_of(css(".column:nth-of-type({at + 1})"))
    "{label.cut_last(' ').1 else ""}"
  })

  "{lengths.join(" ")} at {tab.value("Tempo")}"
}

test "the space bar can be held for most of each note, as a piano's key is" {
  tab = ready_to_tap()
  for gap in [500ms, 500ms, 1000ms, 500ms, 1000ms, 100ms] {
    tab.key_down("space")
    wait(gap * 4 / 5)
    tab.key_up("space")
    wait(gap / 5)
  }

  expect rhythm_in(tab) == "1 1 2 1 2 at 120"
}
