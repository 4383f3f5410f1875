import test_tabs { css, wait }
import ./helpers {
  FakeScroller, FakeSpeaker, StillPage, click_all, every_other, listen_for, name_field, notes_in,
  pitches_auditioned, sounds_heard, starts_heard, written,
}
import ./roll { Scroller }
import ./scrolling { PageWatcher }
import ./speaker { Speaker }
import ./tune { pitch_name }

with test_tabs, Speaker = FakeSpeaker {}, Scroller = FakeScroller {}, PageWatcher = StillPage {}

test "the tune that's played on the piano and adjusted is the one that's hidden" {
  tab = written("C4 G4")
  click_all(tab, ["Longer", "Longer", "E5", "Shorter", "Lower", "C6"])
  expect notes_in(tab) == "C4 G4 D♯5 C6" and tab.is_disabled("Higher")
  expect pitches_auditioned()[..2] == [60, 67]

  click_all(tab, ["Hide it", "Play"])
  listen_for(2s)
  expect every_other(sounds_heard(), 5).map(note => note.pitch) == [60, 67, 75, 84, 60]
  expect every_other(starts_heard(), 5) == [0, 333, 1000, 1166, 1500]
}

test "a note goes in at the cursor, even before the first" {
  tab = written("C4 D4 E4")
  click_all(tab, ["Note 1: C4, length 1", "A4"])
  expect notes_in(tab) == "C4 A4 D4 E4" and tab.texts(css("output")) == ["A4, 1 beat"]
  click_all(tab, ["Previous note", "Delete"])
  expect tab.is_disabled("Delete")
  tab.click("B4")
  expect notes_in(tab) == "B4 A4 D4 E4"
}

test "the computer's keys write and change notes, but not from a field or another screen" {
  tab = written("")
  for key in ["a", "w", "k", "up", "left", "backspace", "shift+right"] { tab.press(key) }
  expect notes_in(tab) == "C4 C♯5" and tab.texts(css("output")) == ["C4, 1½ beats"]
  tab.press("ctrl+z")
  expect tab.texts(css("output")) == ["C4, 1 beat"]

  tab.press_in(name_field, "a")
  tab.click("Listen")
  tab.press("a")
  tab.click("Add some notes")
  expect notes_in(tab) == "C4 C♯5"
}

test "a letter writes once, and not with a modifier, and then the arrows go to its note" {
  tab = written("")
  tab.focus("Tempo")
  for key in ["alt+a", "ctrl+a", "meta+a"] { tab.press(key) }
  expect notes_in(tab) == "" and tab.is_focused("Tempo")

  tab.key_down("a")
  for _ in 0..3 { tab.key_repeat("a") }
  tab.key_up("a")
  expect notes_in(tab) == "C4"
  tab.press("up")
  expect notes_in(tab) == "C♯4" and tab.value("Tempo") == "180"
}

test "a tune that's too short or too narrow is told so" {
  tab = written("C4 C4 C♯4")
  expect tab.is_visible("Add at least 1 more note.") and tab.is_disabled("Hide it")
  tab.click("C4")
  expect tab.is_visible("4 notes, too close in pitch for decoys to hide them well")
  tab.click("G4")
  expect tab.is_visible("5 notes")
}

test "a tune is told that it's too narrow for as long as a decoy might echo it" {
  tab = written("C4 C4 C4 D4")
  expect tab.is_visible("4 notes, too close in pitch for decoys to hide them well")
  tab.click("Higher")
  expect tab.is_visible("4 notes")
}

test "a full tune takes no more notes" {
  tab = written("C4 G4 ".repeat(24) + "A4")
  expect tab.count(css(".note")) == 48 and tab.is_visible("A tune can have 48 notes at most.")
}

test "deleting notes while they play stops the sound once too few are left" {
  tab = written("C4 D4 E4 G4")
  tab.click("Hear it")
  listen_for(1s)
  expect tab.texts(css(".sounding")) == ["E4"]
  tab.click("Delete")
  expect Speaker.hush.calls.size == 1 and tab.count(css(".sounding")) == 0
}

test "no note stays lit once the tune has stopped, whatever stopped it" {
  tab = written("C4 D4 E4 G4")
  tab.click("Hear it")
  listen_for(1s)
  expect tab.count(css(".sounding")) == 1
  tab.click(each("Stop", "Delete", "Undo", "Start afresh", "Tap the rhythm"))
  expect Speaker.hush.calls.size == 1 and tab.count(css(".sounding")) == 0
}

test "each note is lit until the next one is, and after Stop the tune starts from its first" {
  tab = written("")
  tab.type("Tempo", "80")
  click_all(tab, ["C4", "E4", "G4", "C5", "Hear it"])

  // The second lap's G4 starts at 4.5 seconds. A gap would be listed as "".
  var lit: List<Text> = [""]
  for _ in 0..4800 / 20 {
    wait(20ms)
    now = tab.texts(css(".sounding")).join(" ")
    if lit.last() != now { lit.push(now) }
  }

  expect lit == ["", "C4", "E4", "G4", "C5", "C4", "E4", "G4"]

  tab.click("Stop")
  before = sounds_heard().size
  tab.click("Hear it")
  listen_for(1s)
  calls = Speaker.play.calls[before..]
  expect calls.map(call => (call.args.sound.pitch, call.args.at - calls[0].args.at))
    == [(60, 0), (64, 750)]
}

test "deleting all of a borrowed song drops its name" {
  tab = written("")
  tab.click("Jingle Bells")
  for _ in 0..11 { tab.click("Delete") }
  expect tab.value(name_field) == ""
}

test "deleting a wrong first note keeps the name that was typed, even if a song has it too" {
  tab = written("")
  tab.type(name_field, "Happy Birthday")
  tab.click("C4")
  tab.reload()
  click_all(tab, ["Add some notes", "Delete"])
  expect tab.value(name_field) == "Happy Birthday"
}

test "a note is dragged to another pitch, as one step to undo" {
  tab = written("E4")
  tab.point_at(css(".note"), 10, 20)
  tab.pointer_down()
  for _ in 0..2 { tab.point_at(css(".note"), 10, 2) }
  tab.pointer_up()
  expect tab.is_visible("Note 1: A♯4, length 1") and pitches_auditioned().last() == 70
  tab.click("Undo")
  expect notes_in(tab) == "E4"
}

test "tapping sets the lengths and the tempo, unless it's canceled" {
  tab = written("C4 D4 E4 G4")
  click_all(tab, ["Hear it", "Tap the rhythm", "Tap", "Tap", "Cancel"])
  expect tab.value("Tempo") == "180" and Speaker.hush.calls.size == 1

  before = pitches_auditioned().size
  tab.click("Tap the rhythm")
  for gap in [600ms, 300ms, 600ms, 1800ms, 0ms] {
    tab.click("Tap")
    listen_for(gap)
  }

  tab.click("Done")
  expect pitches_auditioned()[before..] == [60, 62, 64, 67]
  expect tab.is_visible("Note 2: D4, length ½") and tab.is_visible("Note 4: G4, length 3")
  expect tab.value("Tempo") == "100" and tab.count(css("dialog")) == 0
}

test "a dotted rhythm plays back as it was tapped" {
  tab = written("C4 F4 F4 F4 C4 G4 E4 F4")
  tab.click("Tap the rhythm")
  for gap in [600ms, 450ms, 150ms, 1200ms, 600ms, 450ms, 150ms, 1200ms, 0ms] {
    tab.click("Tap")
    wait(gap)
  }

  tab.click("Done")
  expect tab.value("Tempo") == "200" and notes_in(tab) == "C4 F4 F4 F4 C4 G4 E4 F4"
  expect tab.is_visible("Note 2: F4, length 1½") and tab.is_visible("Note 3: F4, length ½")

  click_all(tab, ["Hide it", "Play"])
  listen_for(5s)
  expect every_other(starts_heard(), 9) == [0, 600, 1050, 1200, 2400, 3000, 3450, 3600, 4800]
}

test "on any lap, the tune goes on from where it was, with a change in it" {
  (laps, control) = (each(0, 1, 3), each("C6", "Delete", "Longer", "Lower"))
  tab = written("C4 D4 E4 F4 G4 A4")
  tab.click("Hear it")

  // A lap takes two seconds, and this is between the second note and the third.
  listen_for(2s * laps + 700ms)
  before = sounds_heard().size
  tab.click(control)
  listen_for(4s)
  pitches = sounds_heard()[before..].map(sound => pitch_name(sound.pitch))
  lap = notes_in(tab).split(' ').list()
  expect pitches[..lap.size].join(" ") == "{lap[2..].join(" ")} C4 D4"
}
