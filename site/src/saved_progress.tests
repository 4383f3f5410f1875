import json
import random
import test_tabs { BrowserTab, css, open_blank_tab, open_tab }
import ./helpers {
  FakeScroller, FakeSpeaker, StillPage, add_three_songs, catch_up, click_all, clock_in, every_other,
  guess, heard_from_the_top, jacques_pitches, listen, listen_for, set_address, sounds_heard,
  standing_in, start, stop_after, tenths_in, three_songs,
}
import ./roll { Scroller }
import ./round { Guess }
import ./scrolling { PageWatcher }
import ./speaker { Speaker }

with test_tabs, Speaker = FakeSpeaker {}, Scroller = FakeScroller {}, PageWatcher = StillPage {}

fn expect_silence() {
  before = sounds_heard().size
  listen_for(1s)
  expect sounds_heard().size == before
}

// The first tab finds the first tune, and is still playing the second, after one wrong guess.
fn two_tabs_in_mid_round() -> (BrowserTab, BrowserTab) {
  (first, second) = (open_tab(set_address()), open_tab(set_address()))
  stop_after(first, 2s)
  guess(first, "Frère Jacques")
  first.click("Next tune")
  stop_after(first, 8s)
  guess(first, "Yankee Doodle")
  listen(first, 7s)
  (first, second)
}

test "a reload and a second tab keep the place, the wrong guess and the listening" {
  set_time_limit(120s)
  (first, second) = two_tabs_in_mid_round()
  first.reload()
  expect_silence()
  for tab in [first, second] {
    expect standing_in(tab) == ["Tune 2 of 3", "Earlier rounds 0:02.0"]
    expect "0:19.0" <= clock_in(tab) <= "0:20.0" and tab.is_visible("Keep listening")
  }

  second.click("Keep listening")
  while clock_in(second) < "0:31.0" { listen_for(100ms) }
  click_all(second, ["I know it!", "Show me the answer"])
  for tab in [first, second] {
    tab.reload()
    expect tab.texts(css("h2")) == ["The tune was Ode to Joy"] and clock_in(tab) == "1:01.0"
    expect tab.count(css("input")) == 0
  }
}

test "after a reload the reveal goes on from where it was, with the sounds that were due" {
  set_time_limit(120s)
  alone = open_tab("/#{three_songs()[0].code()}", browser: "phone")
  stop_after(alone, 20s)
  whole = sounds_heard()

  tab = open_tab(set_address())
  stop_after(tab, 15s)
  picture = tab.attribute(css(".decoys path:first-of-type"), "d")
  tab.reload()
  expect clock_in(tab) == "0:15.0"
  expect tab.attribute(css(".decoys path:first-of-type"), "d") == picture

  // The first sound after 15 seconds is step 77, the third lap's eleventh decoy, at 15.18.
  before = sounds_heard().size
  stop_after(tab, 3s)
  expect sounds_heard()[before..][..10] == whole[77..87]
}

test "another order of the same tunes has its own progress, and Start over clears only one" {
  set_time_limit(120s)
  (first, second) = two_tabs_in_mid_round()
  first.click("I know it!")
  other = open_tab("/#{SetLink { puzzles: three_songs().reversed() }.code()}")
  expect standing_in(other)[0] == "Tune 1 of 3" and clock_in(other) == "0:00.0"
  click_all(other, ["Start over", "Clear my progress"])
  click_all(second, ["Start over", "Keep it"])
  second.reload()
  expect standing_in(second)[0] == "Tune 2 of 3" and clock_in(second) == "0:20.0"

  stop_after(other, 1s)
  listen(first, 1s)
  click_all(second, ["Start over", "Clear my progress"])
  expect_silence()
  second.reload()
  for tab in [first, second] {
    expect standing_in(tab) == ["Tune 1 of 3", "Earlier rounds 0:00.0"]
    expect clock_in(tab) == "0:00.0" and tab.is_visible(start())
  }

  expect clock_in(other) == "0:01.0"
}

test "playing changes none of the friend's own work, shelf or set" {
  tab = open_tab("/")
  _ = add_three_songs(tab)
  click_all(tab, ["Write a tune", "C4", "Ode to Joy", "G4"])
  saved = tab.stored_keys(:unsent).map(key => (key, tab.stored(:unsent, key)))
  expect saved.size == 2

  click_all(tab, ["Your set", "Let them play here"])
  for button in ["Next tune", "Next tune", "See my score"] {
    stop_after(tab, 1s)
    click_all(tab, ["Show me the answer", button])
  }

  click_all(tab, ["Start over", "Clear my progress", "Hide a tune of your own", "Write a tune"])
  for (key, text) in saved { expect tab.stored(:unsent, key) == text }
  expect tab.texts(css(".shelved")) == ["Jingle Bells 12 notes"]
}

test "a browser that can't save plays to the end, and says that a reload will lose it" {
  tab = open_blank_tab()
  tab.set_storage_full(true)
  tab.visit(set_address())
  for at, puzzle in three_songs() {
    stop_after(tab, 1s)
    guess(tab, "Yankee Doodle")
    stop_after(tab, 1s)
    guess(tab, puzzle.title)
    tab.click(if at < 2 { "Next tune" } else { "See my score" })
  }

  expect clock_in(tab) == "0:21.0"
  expect tab.is_visible("This browser can’t save your progress, so a reload will lose it.")
  click_all(tab, ["Start over", "Clear my progress"])
  expect standing_in(tab)[0] == "Tune 1 of 3" and clock_in(tab) == "0:00.0"
}

test "opening the link again in the same tab stops the clock, as a reload does" {
  tab = open_tab(set_address())
  listen(tab, 2s)
  tab.visit(set_address())
  expect_silence()
  expect "0:01.0" <= clock_in(tab) <= "0:02.0" and tab.is_visible("Keep listening")
}

// Saves as another tab would, a moment before this one hears of it.
fn save_unheard(tab: BrowserTab, slot: Str, text: Str) {
  id = SetLink { puzzles: three_songs() }.progress_id()
  tab.store(:unsent, "hidden-tune-{slot}/{id}", text, is_heard: false)
}

test "a tab that's behind adds its guess to the other's, at the later time" {
  tab = open_tab(set_address())
  stop_after(tab, 1s)
  var theirs = Progress()
  theirs.play(Place {}, :guess(Guess { name: "Yesterday", time: 9000 }), three_songs())
  save_unheard(tab, "rounds", json.encode(theirs))
  save_unheard(tab, "listening", json.encode(Listening { time: 9000 }))
  guess(tab, "Frère Jacques")
  expect clock_in(tab) == "0:14.0"
}

test "a tab that's behind can't change a round that the other has ended" {
  tab = open_tab(set_address())
  stop_after(tab, 1s)
  var theirs = Progress()
  has_gone_on = each(false, true)
  theirs.play(Place {}, :give_up(1000), three_songs())
  if has_gone_on { theirs.play(Place {}, :go_on, three_songs()) }
  save_unheard(tab, "rounds", json.encode(theirs))
  guess(tab, "Frère Jacques")
  expect clock_in(tab) == if has_gone_on { "0:00.0" } else { "1:15.0" }
}

test "a tab that's playing skips ahead to another that has listened much further" {
  tab = open_tab(set_address())
  listen(tab, 1s)
  save_unheard(tab, "listening", json.encode(Listening { time: 40_000 }))
  listen_for(2s)
  expect "0:41.0" <= clock_in(tab) <= "0:42.0"
  expect sounds_heard().reversed()[..2].any(sound => sound.pan == 100)
}

// Presses "Keep listening", and returns the first three pitches.
fn pitches_on_going_on(tab: BrowserTab) -> List<Int> {
  before = sounds_heard().size
  stop_after(tab, 1s)
  sounds_heard()[before..][..3].map(sound => sound.pitch)
}

test "after From the top, a reload or another tab goes on from where the sound stopped" {
  (first, second) = (open_tab(set_address()), open_tab(set_address()))
  stop_after(first, 3s)
  _ = heard_from_the_top(first, 800ms)
  catch_up()
  first.click("I know it!")
  is_reloaded = each(false, true)
  if is_reloaded { first.reload() }
  tab = if is_reloaded { first } else { second }

  // The third note was sounding, so its decoy is next. Without the press it would be the tenth's.
  expect clock_in(tab) == "0:03.8" and pitches_on_going_on(tab) == [70, 65, 67]
}

test "a press of From the top is saved even before its first sound" {
  tab = open_tab(set_address())
  listen(tab, 3s)
  tab.click("From the top")
  tab.reload()
  expect clock_in(tab) == "0:03.0" and pitches_on_going_on(tab) == [65, 70, 67]
}

test "the next round, and the first after Start over, begin at their first notes" {
  tab = open_tab(set_address())
  stop_after(tab, 1s)
  _ = heard_from_the_top(tab, 1s)
  click_all(tab, ["I know it!", "Show me the answer", "Next tune"])
  expect pitches_on_going_on(tab)[0] == 71 and clock_in(tab) == "0:01.0"
  _ = heard_from_the_top(tab, 1s)
  click_all(tab, ["Start over", "Clear my progress"])
  expect pitches_on_going_on(tab) == [65, 70, 67] and clock_in(tab) == "0:01.0"
}

test "listening that was saved before there was From the top goes on as it did" {
  tab = open_tab(set_address())
  save_unheard(tab, "listening", `{"place":{"attempt":0,"round":0},"time":800}`)
  tab.reload()
  expect clock_in(tab) == "0:00.8" and pitches_on_going_on(tab) == [70, 65, 67]
}

test "From the top loses no note when another tab turns out to have listened much further" {
  tab = open_tab(set_address())
  listen(tab, 1s)
  save_unheard(tab, "listening", json.encode(Listening { time: 40_000 }))
  before = Speaker.play.calls.size
  hushes = Speaker.hush.calls.size
  tab.click("From the top")
  listen_for(3s)
  expect "0:42.0" <= clock_in(tab) <= "0:43.0" and Speaker.hush.calls.size > hushes + 1

  // What was handed over before the clock skipped was cut off before it began, and is handed over
  // again.
  calls = Speaker.play.calls[before..]
  from =
    calls.find_last_where(call => call.args.at == calls[0].args.at) else panic("there's a first")
  expect every_other(calls[from..].map(call => call.args.sound.pitch), 8) == jacques_pitches[..8]
}

// The model has what a friend would note down: the wrong guesses, how long anything has played, and
// each score as it was first shown.
test "whatever two tabs do, even while both are playing, nothing is taken back" {
  set_time_limit(120s)
  seed = each(0..5)
  var rng = random.new(seed), rewinds = random.new(seed + 100)
  both = [open_tab(set_address()), open_tab(set_address())]
  var scores = List<Int>(), score: Int? = none, misses = 0, least = 0, most = 0
  while scores.size < 3 {
    tab = both[rng.below(2)]
    puzzle = three_songs()[scores.size]
    shown = tenths_in(clock_in(tab))
    is_naming = tab.count(css("input")) == 1
    match rng.below(12) {
      0 | 1 => tab.reload()
      2..=7 if score is none => tab.click(css(".buzzer"))
      8 | 9 if is_naming => {
        guess(tab, "Yankee Doodle")
        misses += 1
      }
      10 if is_naming => {
        guess(tab, puzzle.title)
        score = shown
      }
      11 if is_naming => {
        tab.click("Show me the answer")
        score = max(shown, 10 * puzzle.plan.seconds + 50 * misses) + 300
      }
      2..=4 if score is some(ended) => {
        tab.click(if scores.size < 2 { "Next tune" } else { "See my score" })
        scores.push(ended)
        score = none
        misses = 0
        least = 0
        most = 0
      }
      else => {}
    }

    if scores.size == 3 { break }
    if rewinds.below(4) == 0 and tab.is_visible("From the top") { tab.click("From the top") }
    if both.any(either => either.texts(css(".buzzer")) == ["I know it!"]) { most += 6 }
    listen_for(600ms)
    clocks = both.map(either => tenths_in(clock_in(either)))
    for either in both {
      expect standing_in(either)[0] == "Tune {scores.size + 1} of 3"
      expect tenths_in(either.texts(css(".standing b"))[0]) == scores.sum()
    }

    for clock in clocks {
      if score is some(ended) {
        expect clock == ended
      } else {
        expect least - 10 <= clock - 50 * misses <= most
      }
    }

    least = max(least, max(clocks[0], clocks[1]) - 50 * misses)
  }

  for tab in both {
    expect tab.texts(css("tbody td:last-child")).map(tenths_in) == scores
    expect tenths_in(clock_in(tab)) == scores.sum()
  }
}
