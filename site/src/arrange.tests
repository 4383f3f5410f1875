import json
import random
import test_tabs { BrowserTab, TabStorageArea, css, open_tab, role }
import ./helpers {
  FakeScroller, FakeSpeaker, StillPage, click_all, copied_code, every_other, jacques_pitches,
  listen_for, sounds_heard, starts_heard, writing, written,
}
import ./plan { Ramp }
import ./roll { Scroller }
import ./scrolling { PageWatcher }
import ./sheet { Sheet, sheet_of }
import ./songbook { Song }
import ./speaker { Speaker }
import ./tune { Note }

with test_tabs, Speaker = FakeSpeaker {}, Scroller = FakeScroller {}, PageWatcher = StillPage {}

test "the lanes show what was arranged, even after a reload" {
  tab = open_tab("/")
  click_all(tab, ["left", "Challenge a friend"])
  tab.type("Length of the reveal", "20")
  tab.type("Pitch starts", "25")
  tab.type("Pitch finishes", "75")
  tab.click("Tone")
  tab.reload()
  tab.click("Challenge a friend")
  expect tab.texts(css(".reading"))
    == ["5–15 s, to 24 semitones higher", "stays the same", "4–14 s, to 100% left"]
  expect tab.attribute(css(".lane:first-of-type polygon"), "points") == "25,10 75,0 100,0 100,10"
}

test "the last cue in use can't be turned off" {
  tab = open_tab("/")
  click_all(tab, ["Challenge a friend", "Pitch", "Position"])
  expect tab.is_disabled("Tone") and not tab.is_disabled("Pitch")
}

test "a preview follows the plan, and can be rewound" {
  tab = writing()
  tab.type("Tempo", "120")
  tab.click("Challenge a friend")
  tab.type("Length of the reveal", "20")
  tab.type("Tone starts", "20")
  tab.type("Position starts", "10")
  tab.click("Play")
  listen_for(9s)

  // These decoys start at 0.25, 4.25 and 8.25 seconds. Each cue takes 12 seconds, and they start
  // with the position at 2, the tone at 4 and the pitch at 8.
  [first, middle, again] =
    [1, 17, 29].map(step => sounds_heard()[step]) else panic("there are three")
  expect [first.pan, middle.pan, again.pan] == [0, 18, 52]
  expect [first.tone, middle.tone, again.tone] == [:plain, :blend(:pluck, 2), :blend(:pluck, 35)]
  expect again.pitch == first.pitch + 1
  expect tab.texts(role(:timer)) == ["0:08.9"]

  // That's 8.92 seconds by the fake's clock, out of 20.
  expect tab.attribute(css(".lane:first-of-type line"), "x1") == "44.6"

  tab.click("Rewind")
  expect tab.is_visible("Preview") and tab.is_visible("Play")
}

test "a preview goes on through a change to the reveal's length, and follows the new one" {
  tab = open_tab("/")
  click_all(tab, ["Challenge a friend", "Play"])
  listen_for(4600ms)
  tab.type("Length of the reveal", "15")
  listen_for(2s)
  expect "0:06.0" <= tab.texts(role(:timer))[0] <= "0:07.0" and Speaker.hush.calls.is_empty()

  (sounds, starts) = (sounds_heard(), starts_heard())
  beats = [0, 1, 2, 3, 4, 5, 6, 7, 8, 9, 10, 12, 13, 14, 16, 17, 18, 19]
  expect every_other(sounds, 18).map(note => note.pitch) == jacques_pitches + jacques_pitches[..4]
  expect every_other(starts, 18) == beats.map(beat => beat * 60_000 / 170)

  // The change came 4.54 seconds into the loop. Position then moves from 3 to 10.5 seconds.
  for step in 1..sounds.size by 2 {
    if starts[step] < 4540 { expect sounds[step].pan == 0 }
    if starts[step] >= 5040 { expect sounds[step].pan == (starts[step] - 3000) / 75 }
  }
}

const warning =
  "A slider starts before the first lap ends, so your friend won’t hear the whole tune hidden."

fn arrange_song(tab: BrowserTab, title: Str) {
  click_all(tab, ["Write a tune", title, "Challenge a friend"])
}

test "a reveal that moves the very first decoy gets a warning" {
  tab = open_tab("/")
  click_all(tab, ["Challenge a friend", "Tone", "Position"])
  expect not tab.is_visible(warning)
  tab.type("Pitch starts", "0")
  tab.type("Pitch finishes", "0")
  expect tab.is_visible(warning)
}

test "a first visit's reveal lets a song play through before anything moves" {
  tab = open_tab("/")
  tab.click("Challenge a friend")
  expect tab.texts(css(".reading"))
    == ["18–45 s, to 24 semitones higher", "14–36 s, to 100% pluck", "9–32 s, to 100% right"]
  expect tab.is_visible("One lap of the tune takes 5.6 seconds.")
  arrange_song(tab, "When the Saints Go Marching In")
  expect tab.is_visible("One lap of the tune takes 7.9 seconds.")
}

test "a slider may start just as the lap ends, and a warning refuses nothing" {
  tab = written("C4 G4 ".repeat(9), name: "Mine")
  tab.type("Tempo", "120")
  tab.click("Challenge a friend")
  expect tab.is_visible("One lap of the tune takes 9.0 seconds.") and not tab.is_visible(warning)

  click_all(tab, ["Write a tune", "E4", "Challenge a friend"])
  expect tab.is_visible("One lap of the tune takes 9.5 seconds.") and tab.is_visible(warning)
  code = copied_code(tab)
  tab.click("Position")
  expect not tab.is_visible(warning)

  // The last decoy starts at 9.25 seconds, and the position takes 22.5 from 9.
  friend = open_tab("/#{code}", browser: "phone")
  before = sounds_heard().size
  friend.click("Start")
  listen_for(10s)
  expect [35, 37].map(step => sounds_heard()[before + step].pan) == [0, 1]
  expect not friend.screen().contains(" lap ")
}

// This is the reveal that earlier versions began with, as they saved it.
const saved_plan = `{"seconds":45,"pitch":{"from":40,"to":100,"is_used":true},`
  + `"tone":{"from":20,"to":80,"is_used":true},"position":{"from":10,"to":70,"is_used":true}}`

test "a reveal that was saved stays as it was, and gets the warning" {
  tab = open_tab("/")
  (area, key) = each((TabStorageArea.unsent, "hidden-tune-work"), (:local, "hidden-tune"))
  plan_part = each(`,"plan":` + saved_plan, "")
  tab.store(area, key, `{"sheet":` + json.encode(sheet_of(Song.joy)) + plan_part + "}")
  tab.reload()
  click_all(tab, ["New decoys", "Challenge a friend"])
  expect tab.texts(css(".reading"))
    == ["18–45 s, to 24 semitones higher", "9–36 s, to 100% pluck", "5–32 s, to 100% right"]
  expect tab.is_visible("One lap of the tune takes 5.3 seconds.") and tab.is_visible(warning)
}

test "the sliders stay where they are when the warning comes" {
  set_time_limit(120s)
  tab = open_tab("/")
  tab.click("Challenge a friend")
  lanes = tab.bounding_boxes(css(".lane"))
  tab.type("Position starts", "0")
  expect tab.is_visible(warning) and tab.bounding_boxes(css(".lane")) == lanes
}

// Plays the puzzle that's been arranged as a friend would, for a little over `time`, and expects
// that nothing sets the decoys of its first lap apart from its notes.
fn expect_first_lap_hidden(tab: BrowserTab, notes: [Note], time: Duration) {
  click_all(tab, ["Let them play here", "Start"])
  listen_for(time + 200ms)
  pitches = notes.map(note => note.pitch).sorted()
  for sound in sounds_heard()[..2 * notes.size] {
    expect sound.tone == :plain and sound.pan == 0
    expect pitches[0] <= sound.pitch <= pitches[pitches.size - 1]
  }
}

test "on a first visit, every song gets no warning, and its friend hears a whole lap hidden" {
  song = each(Song.all)
  tab = open_tab("/")
  arrange_song(tab, song.title)
  expect not tab.is_visible(warning)
  expect_first_lap_hidden(tab, song.tune().notes, 8s)
}

test "the player is warned when a slider starts early, and otherwise a whole lap is hidden" {
  var rng = random.new(each(0..30))
  notes = List.filled_by(rng.between(4, 10), _ => {
    Note { pitch: rng.between(60, 72), length: rng.between(1, 4) }
  })

  tempo = 5 * rng.between(16, 48)
  always_used = rng.below(3)
  ramps = List.filled_by(3, at => {
    from = 5 * rng.below(12)
    Ramp { from, to: from + 5 * rng.below(3), is_used: at == always_used or rng.below(2) == 0 }
  })

  [pitch, tone, position] = ramps else panic("there are three")
  plan = Plan { seconds: 5 * rng.between(3, 6), pitch, tone, position }

  tab = open_tab("/")
  sheet = json.encode(Sheet { title: "Mine", notes, tempo })
  tab.store(:unsent, "hidden-tune-work", "\{\"sheet\":{sheet},\"plan\":{json.encode(plan)}}")
  tab.click("Challenge a friend")

  // A lap takes 30 * half_beats / tempo seconds.
  half_beats = notes.sum(note => note.length)
  is_early =
    ramps.any(ramp => ramp.is_used and ramp.from * plan.seconds * tempo < 3000 * half_beats)
  expect tab.is_visible(warning) == is_early
  tenths = (600 * half_beats + tempo) / (2 * tempo)
  expect tab.is_visible("One lap of the tune takes {tenths / 10}.{tenths % 10} seconds.")
  if not is_early { expect_first_lap_hidden(tab, notes, 100ms * tenths) }
}
