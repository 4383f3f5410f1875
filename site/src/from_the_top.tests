// Tests of the button "From the top", on each screen that has it.
import test_tabs { BrowserTab, css, open_tab, wait }
import ./helpers {
  FakeScroller, FakeSpeaker, StillPage, add_three_songs, catch_up, click_all, clock_in, copied_code,
  every_other, guess, heard_from_the_top, is_lit, jacques_pitches, joy_code, listen_for,
  set_address, sounds_heard, stop_after,
}
import ./mix { Sound }
import ./roll { Scroller }
import ./scrolling { PageWatcher }
import ./speaker { Speaker }

with test_tabs, Speaker = FakeSpeaker {}, Scroller = FakeScroller {}, PageWatcher = StillPage {}

fn pitches_of(sounds: [Sound]) -> List<Int> { sounds.map(sound => sound.pitch) }

test "after a pause, From the top plays from the first note, and goes round as usual" {
  tab = open_tab("/")
  tab.click("Play")
  listen_for(2s)
  tab.click("Pause")
  (sounds, starts) = heard_from_the_top(tab, 6s)
  expect tab.is_visible("Pause")
  expect pitches_of(sounds[..7]) == [65, 70, 67, 72, 69, 70, 65]
  expect starts[..7] == [0, 176, 352, 529, 705, 882, 1058]
  expect pitches_of(every_other(sounds, 14)) == jacques_pitches
  expect starts[28] == 5647 and sounds[28..30] == sounds[..2]
}

test "the top bead is the first to light, and the next follows when it sounds" {
  tab = open_tab("/")
  tab.click("Play")
  listen_for(2s)
  if each(false, true) { tab.click("Pause") }
  tab.click("From the top")
  expect tab.count(css(".lit")) == 0

  // The page sees the fake's clock one wait late. So it's 40 ms into the loop, then 140 and 240.
  listen_for(200ms)
  expect is_lit(tab, 0) and tab.count(css(".lit")) == 1
  listen_for(100ms)
  expect is_lit(tab, 0) and tab.count(css(".lit")) == 1
  listen_for(100ms)
  expect is_lit(tab, 1)
}

test "each press stops what was sounding, and starts again" {
  tab = open_tab("/")
  for presses, time in [2s, 1s, 1s] {
    (sounds, starts) = heard_from_the_top(tab, time)
    expect Speaker.hush.calls.size == presses
    expect pitches_of(sounds[..7]) == [65, 70, 67, 72, 69, 70, 65]
    expect starts == List.filled_by(sounds.size, step => step * 30_000 / 170)
  }
}

test "a second press before the first note has ended starts again too" {
  tab = open_tab("/")
  tab.click("From the top")
  wait(each(0ms, 50ms, 100ms))
  (sounds, starts) = heard_from_the_top(tab, 1s)
  expect Speaker.hush.calls.size == 1
  expect pitches_of(sounds[..3]) == [65, 70, 67] and starts[..3] == [0, 176, 352]
}

test "the sliders, their choices and Tune alone stay as they are" {
  tab = open_tab("/")
  tab.type("Pitch", "50")
  tab.type("Position", "100")
  tab.click("Play")
  listen_for(2s)
  (mixed, _) = heard_from_the_top(tab, 1s)
  expect mixed[..6].map(sound => (sound.pitch, sound.pan))
    == [(65, 0), (82, 100), (67, 0), (84, 100), (69, 0), (82, 100)]
  expect tab.value("Pitch") == "50" and tab.value("Position") == "100"
  expect tab.texts(css(`[aria-pressed="true"]`)) == ["higher", "pluck", "right"]

  tab.click("Tune alone")
  (alone, starts) = heard_from_the_top(tab, 1s)
  expect pitches_of(alone[..4]) == [65, 67, 69, 65] and starts[..4] == [0, 352, 705, 1058]
  expect tab.is_checked("Tune alone")
}

test "Play still goes on from where the sound last stopped" {
  tab = open_tab("/")
  tab.click("Play")
  listen_for(3s)

  // The third note sounds from 705 to 882 ms, and the page is then at 740.
  _ = heard_from_the_top(tab, 900ms)
  tab.click("Pause")
  before = sounds_heard().size
  tab.click("Play")
  listen_for(1s)
  expect pitches_of(sounds_heard()[before..][..2]) == [70, 65]
}

test "the work, the shelf, the set and the links stay as they were, and a preview keeps Rewind" {
  set_time_limit(120s)
  tab = open_tab("/")
  _ = add_three_songs(tab)
  click_all(tab, ["Write a tune", "C4", "Ode to Joy", "Your set"])
  set_link = copied_code(tab)
  tab.click("Challenge a friend")
  link = copied_code(tab)
  saved = tab.stored_keys(:unsent).map(key => (key, tab.stored(:unsent, key)))
  expect saved.size == 2

  tab.click("Listen")
  for _ in 0..2 { _ = heard_from_the_top(tab, 500ms) }
  click_all(tab, ["Challenge a friend", "Play"])
  listen_for(500ms)
  expect tab.is_visible("Rewind") and not tab.is_visible("From the top")
  expect copied_code(tab) == link
  tab.click("Your set")
  expect copied_code(tab) == set_link
  tab.click("Write a tune")
  expect tab.texts(css(".shelved")) == ["Jingle Bells 12 notes"]
  expect not tab.is_visible("From the top")
  expect tab.stored_keys(:unsent).map(key => (key, tab.stored(:unsent, key))) == saved
}

test "on a round's result, the way of hearing it stays chosen" {
  tab = open_tab("/#{joy_code}")
  click_all(tab, ["Start", "I know it!", "Show me the answer"])
  (choice, stride) = each(("Alone", 1), ("Hidden", 2), ("As you stopped it", 2))
  tab.click(choice)
  listen_for(2s)
  (sounds, starts) = heard_from_the_top(tab, 1s)
  expect List.filled_by(4, at => (sounds[stride * at].pitch, starts[stride * at]))
    == [(71, 0), (71, 333), (72, 666), (74, 1000)]
  expect tab.texts(css(`[aria-pressed="true"]`)) == [choice]
}

test "a browser with no sound says so, and stays paused" {
  tab = open_tab("/")
  Speaker.wake.answer_next(false)
  tab.click("From the top")
  expect tab.is_visible("This browser can’t make sound.") and tab.is_visible("Play")
  listen_for(500ms)
  expect sounds_heard().is_empty()
}

test "From the top comes just after the big button, and keeps the focus for another press" {
  tab = open_tab("/")
  tab.focus("Play")
  for key in ["tab", "enter", "enter"] { tab.press(key) }
  expect tab.is_focused("From the top") and tab.is_visible("Pause")
  expect Speaker.hush.calls.size == 1
}

test "in a round it's another way to keep listening, with no penalty and no time gained" {
  tab = open_tab("/#{joy_code}")
  stop_after(tab, 3s)
  tab.type("Its name", "Ode to")
  expect clock_in(tab) == "0:03.0"

  for clock in ["0:04.0", "0:05.0"] {
    (sounds, starts) = heard_from_the_top(tab, 1s)
    catch_up()
    expect pitches_of(every_other(sounds, 4)) == [71, 71, 72, 74]
    expect every_other(starts, 4) == [0, 333, 666, 1000] and clock_in(tab) == clock
  }

  tab.click("I know it!")
  before = sounds_heard().size
  listen_for(1s)
  expect Speaker.hush.calls.size == 3 and sounds_heard().size == before
  expect tab.value("Its name") == "Ode to"
  guess(tab, "Ode to Joy")
  expect clock_in(tab) == "0:05.0" and tab.is_visible("Copy my time")
}

test "the reveal goes on from where it was, in the sound and the picture" {
  set_time_limit(120s)
  tab = open_tab("/#{joy_code}")
  stop_after(tab, 16s)
  picture = tab.attribute(css(".decoys path:first-of-type"), "d")
  before = sounds_heard().size
  tab.click("From the top")
  expect tab.attribute(css(".decoys path:first-of-type"), "d") == picture
  listen_for(1s)

  // Tone moves from 13.5 to 36 seconds, and these decoys start at 16.17, 16.5 and 16.83.
  expect every_other(sounds_heard(), 3, from: before + 1).map(decoy => decoy.tone)
    == [:blend(:pluck, 11), :blend(:pluck, 13), :blend(:pluck, 14)]
}

test "on a phone, a round has it only once it's been started, and the scoreboard never does" {
  set_time_limit(120s)
  is_set = each(false, true)
  tab = open_tab(if is_set { set_address() } else { "/#{joy_code}" })
  tab.resize(360, 740)
  ways_on: List<Str> = if is_set { ["Next tune", "Next tune", "See my score"] } else { [""] }
  for way_on in ways_on {
    expect not tab.is_visible("From the top")
    panel = tab.bounding_box(css(".panel")).y - tab.bounding_box(css(".buzzer")).y
    for control in ["Start", "I know it!", "From the top", "I know it!"] {
      tab.click(control)
      expect tab.is_visible("From the top") and not tab.overflows_horizontally(css("html"))
      expect tab.bounding_box(css(".panel")).y - tab.bounding_box(css(".buzzer")).y == panel
    }

    tab.click("Show me the answer")
    expect tab.is_visible("From the top") and not tab.overflows_horizontally(css("html"))
    if is_set { tab.click(way_on) }
  }

  if is_set {
    expect tab.is_visible("Copy my result") and not tab.is_visible("From the top")
  }
}
