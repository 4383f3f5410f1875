import test_tabs { BoundingBox, BrowserTab, css, open_blank_tab, wait }
import ./helpers { FakeSpeaker, click_all }
import ./speaker { Speaker }

with test_tabs, Speaker = FakeSpeaker {}

// Starts afresh on a touch screen, and scrolls until the whole piano shows.
fn blank_on_a_touch_screen(width: Int, height: Int) -> BrowserTab {
  tab = open_blank_tab()
  tab.add_touch_screen()
  tab.resize(width, height)
  tab.visit("/")
  click_all(tab, ["Write a tune", "Start afresh"])
  piano = tab.bounding_box(css(".piano"))
  tab.scroll_by(css(".roll"), 0, max(piano.y + piano.height + 20.0 - F64(height), 0.0))
  wait(1s)
  tab
}

fn notes_in(tab: BrowserTab) -> Text { tab.texts(css(".note")).join(" ") }

fn keys_in(tab: BrowserTab) -> List<BoundingBox> { tab.bounding_boxes(css(".piano button")) }

test "no key moves while a tune is tapped on a touch screen" {
  set_time_limit(120s)
  (width, height) = each((360, 740), (390, 844), (430, 932), (768, 1024))
  tab = blank_on_a_touch_screen(width, height)
  places = keys_in(tab)
  for key in "C4 C4 G4 G4 A4 A4 G4".words() {
    tab.tap(key)
    expect keys_in(tab) == places
  }

  expect notes_in(tab) == "C4 C4 G4 G4 A4 A4 G4"
}

test "no key moves as the warning about a narrow tune comes and goes" {
  set_time_limit(120s)
  (width, height) = each((360, 740), (390, 844), (430, 932), (768, 1024))
  tab = blank_on_a_touch_screen(width, height)
  places = keys_in(tab)
  for control in ("E4 ".repeat(7) + "G4" + " Delete".repeat(8)).words() {
    tab.tap(control)
    expect keys_in(tab) == places and not tab.overflows_horizontally(css("html"))
    expect tab.has_text(css(".composer"), "too close in pitch")
      == (4 <= tab.count(css(".note")) <= 7)
  }

  expect notes_in(tab) == ""
}
