import test_tabs { BrowserTab, css, open_tab, wait }
import ./helpers {
  FakeScroller, FakeSpeaker, StillPage, click_all, every_other, is_lit, jacques_pitches, listen_for,
  sounds_heard, starts_heard, written,
}
import ./roll { Scroller }
import ./scrolling { PageWatcher }
import ./speaker { Speaker }

with test_tabs, Speaker = FakeSpeaker {}, Scroller = FakeScroller {}, PageWatcher = StillPage {}

test "the sliders say where they've put the decoys" {
  tab = open_tab("/")
  expect tab.texts(css(".reading")) == ["same register", "same instrument", "same place"]
  tab.type("Pitch", "50")
  tab.type("Tone", "30")
  tab.type("Position", "80")
  expect tab.texts(css(".reading")) == ["12 semitones higher", "30% pluck", "80% right"]
  click_all(tab, ["lower", "bell", "left"])
  expect tab.texts(css(".reading")) == ["12 semitones lower", "30% bell", "80% left"]
}

test "the ring opens with a slider, and closes when the tune is hidden again" {
  tab = open_tab("/")
  first_bead = css(".ring .tune g:first-of-type")
  tab.type("Tone", "100")
  expect tab.attribute(css(".ring > svg"), "aria-label") == "The tune and its decoys, 100% unwoven"

  // The tune starts on its lowest note, which lies 32 inside the ring's radius of 212.
  expect tab.attribute(first_bead, "transform") == "translate(0.0 -180.0) rotate(45)"

  tab.click("Hide it again")
  expect tab.attribute(first_bead, "transform") == "translate(0.0 -212.0) rotate(45)"
  expect tab.attribute(css(".ring > svg"), "aria-label")
    == "A braid of 28 beads that all look alike"
  expect tab.count(css(".bead")) == 28
}

test "at full concealment, notes and decoys take turns in one voice" {
  tab = open_tab("/")
  tab.click("Play")
  listen_for(12s)
  sounds = sounds_heard()
  expect every_other(sounds, 28).map(sound => sound.pitch) == jacques_pitches + jacques_pitches
  expect sounds.all(sound => 65 <= sound.pitch <= 72 and sound.tone == :plain and sound.pan == 0)
  expect tab.count(css(".bead.lit")) == 1
  expect not tab.screen().contains("Jacques")
}

test "moving the sliders in mid-loop changes the decoys, and not the tune or its timing" {
  tab = open_tab("/")
  tab.click("Play")
  for label in ["Pitch", "Tone", "Position"] {
    listen_for(1100ms)
    tab.type(label, "100")
  }

  listen_for(3s)
  notes = every_other(sounds_heard(), 14)
  expect notes.map(note => note.pitch) == jacques_pitches
  expect notes.all(note => note.tone == :plain and note.pan == 0)
  beats = [0, 1, 2, 3, 4, 5, 6, 7, 8, 9, 10, 12, 13, 14, 16]
  expect every_other(starts_heard(), 15) == beats.map(beat => beat * 60_000 / 170)

  decoy = sounds_heard()[27]
  expect 89 <= decoy.pitch <= 96 and decoy.tone == :blend(:pluck, 100) and decoy.pan == 100
}

test "a pause is silent, and playing goes on from the sound that was due" {
  tab = open_tab("/")
  tab.click("Play")
  listen_for(700ms)
  expect Speaker.hush.calls.is_empty()
  tab.click("Pause")
  before = sounds_heard().size
  listen_for(5s)
  expect Speaker.hush.calls.size == 1 and sounds_heard().size == before
  expect tab.count(css(".bead.lit")) == 0

  // Four sounds had started, so the third note is next.
  tab.click("Play")
  listen_for(1s)
  expect every_other(sounds_heard()[before..], 3).map(note => note.pitch) == [69, 65, 65]
}

test "the tune alone keeps its timing, and has no decoys" {
  tab = open_tab("/")
  click_all(tab, ["Tune alone", "Play"])
  listen_for(6s)
  expect sounds_heard()[..14].map(sound => sound.pitch) == jacques_pitches
  expect starts_heard()[..3] == [0, 352, 705]
  tab.click("Hide it again")
  expect not tab.is_checked("Tune alone")
}

// Where each of the fourteen notes of a first visit's tune is drawn.
fn tune_beads_in(tab: BrowserTab) -> List<Text?> {
  List.filled_by(14, at => tab.attribute(css(".tune g:nth-of-type({at + 1})"), "transform"))
}

test "the tune alone is drawn as it is with Tone at 100, and the sliders come back afterward" {
  tab = open_tab("/")
  tab.type("Tone", "100")
  by_tone = tune_beads_in(tab)
  tab.click("Hide it again")
  tab.type("Pitch", "50")
  tab.click("lower")
  by_pitch = tune_beads_in(tab)

  tab.click("Tune alone")
  expect tune_beads_in(tab) == by_tone and by_tone != by_pitch
  tab.click("Tune alone")
  expect tune_beads_in(tab) == by_pitch and tab.is_visible("12 semitones lower")
}

test "a browser with no sound says so" {
  tab = open_tab("/")
  Speaker.wake.answer_next(false)
  tab.click("Play")
  expect tab.is_visible("This browser can’t make sound.") and tab.is_visible("Play")
}

test "after the page has been too busy, the loop goes on without losing a note or rushing" {
  tab = open_tab("/")
  tab.click("Play")
  wait(10s)
  listen_for(5s)
  expect every_other(sounds_heard(), 14).map(note => note.pitch) == jacques_pitches
  starts = starts_heard()
  for at in 1..starts.size { expect starts[at] - starts[at - 1] >= 176 }
}

test "leaving the screen stops the sound" {
  tab = open_tab("/")
  click_all(tab, ["Play", "Write a tune"])
  before = sounds_heard().size
  listen_for(2s)
  expect Speaker.hush.calls.size == 1 and sounds_heard().size == before
}

test "new decoys leave the tune as it was" {
  tab = open_tab("/")
  tab.click("Play")
  listen_for(5300ms)
  tab.click("New decoys")
  listen_for(7s)
  pitches = sounds_heard().map(sound => sound.pitch)
  expect every_other(pitches, 28) == jacques_pitches + jacques_pitches
  expect every_other(pitches, 14, from: 1) != every_other(pitches, 14, from: 29)
}

test "the bead that's lit is the one that's sounding" {
  tab = open_tab("/")
  tab.click("Play")

  // The page sees the fake's clock one wait late. So it's 440 ms into the loop here, and then 640.
  listen_for(600ms)
  expect is_lit(tab, 2)
  listen_for(200ms)
  expect is_lit(tab, 3)
}

test "the decoys are drawn on the side where they're heard" {
  tab = written("C4 C4 C4 C4")
  click_all(tab, ["Hide it", "left"])
  tab.type("Position", "100")

  // The first decoy is an eighth of the way round, at 212 / √2 each way, and then 48 to the left.
  expect tab.attribute(css(".decoys g:first-of-type"), "transform")
    == "translate(101.9 -149.9) rotate(45)"
}

test "a hidden tab keeps time though it's woken only once a second" {
  tab = open_tab("/")
  tab.click("Play")
  tab.hide()
  for _ in 0..4 { wait(1s) }
  expect every_other(starts_heard(), 10) == List.filled_by(10, beat => beat * 60_000 / 170)
}
