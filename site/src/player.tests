import random
import test_tabs { BrowserTab, css, open_tab, role, wait }
import ./helpers {
  FakeScroller, FakeSpeaker, StillPage, catch_up, click_all, is_lit, listen_for, slow_code,
  stop_after,
}
import ./mix { Sound }
import ./plan { Ramp }
import ./puzzle { Puzzle }
import ./roll { Scroller }
import ./scrolling { PageWatcher }
import ./separation { Cue, Direction, Instrument, Side }
import ./set_link { SetLink }
import ./songbook { Song }
import ./tune { Note, Tune }

with test_tabs, Speaker = FakeSpeaker {}, Scroller = FakeScroller {}, PageWatcher = StillPage {}

// The tune and its reveal are short, so that a few seconds reach another lap and move the decoys.
fn random_puzzle(edit rng: random.Rng) -> Puzzle {
  var notes = List<Note>()
  for _ in 0..rng.between(4, 12) {
    notes.push(Note { pitch: rng.between(60, 84), length: rng.between(1, 8) })
  }

  var plan = Plan { seconds: 15 }
  for cue in Cue.all {
    from = 10 * rng.below(4)
    ramp = Ramp { from, to: from + 20 * rng.below(3), is_used: rng.below(4) > 0 }
    plan = plan.with_ramp(cue, ramp) else plan
  }

  Puzzle {
    title: "Anything",
    tune: Tune { notes, tempo: rng.between(80, 240) },
    seed: u16(rng.below(65_536)),
    destination: Destination {
      direction: Direction.all[rng.below(2)],
      instrument: Instrument.all[rng.below(3)],
      side: Side.all[rng.below(2)],
    },
    plan,
  }
}

// The page sees the fake's clock one wait late, so a sound that had only just begun is heard again.
const clock_lag_ms = 120

// What should be heard is worked out by functions that are proved. This tests that it's played.
test "a friend hears a puzzle in order and in time, however often they stop the clock" {
  var rng = random.new(each(0..12))
  puzzle = random_puzzle(edit rng)
  weave = Weave(puzzle.tune, puzzle.seed)
  tab = open_tab("/#{puzzle.code()}")
  var earliest = 0, latest = 0
  for at in 0..5 {
    before = Speaker.play.calls.size
    tab.click(if at == 0 { "Start" } else { "Keep listening" })
    listen_for(100ms * rng.between(2, 30))
    tab.click("I know it!")
    stopped = Clock.now().ms()
    handed = Speaker.play.calls[before..].map(call => (call.args.sound, call.args.at))
    expect Speaker.hush.calls.size == at + 1

    // It goes on from the sound that was due, and skips none.
    resumed = List
      .filled_by(latest - earliest + 1, more => earliest + more)
      .filter(first => is_played_from(first, handed, puzzle, weave))
    expect not resumed.is_empty()
    earliest = resumed[0] + handed.count(((_, start)) => start < stopped - clock_lag_ms)
    latest = resumed[resumed.size - 1] + handed.count(((_, start)) => start < stopped)

    // It didn't fall silent before the clock was stopped.
    if handed.last() is some((sound, start)) { expect start + sound.milliseconds >= stopped }
    listen_for(300ms)
  }
}

// The page's clock, in milliseconds.
fn time_in(tab: BrowserTab) -> Int {
  (tab.attribute(css("progress"), "value") else "").to_int() else panic("the bar has a value")
}

test "each press of From the top plays from the first note, with the reveal where the clock is" {
  set_time_limit(120s)
  var rng = random.new(each(0..6))
  puzzle = random_puzzle(edit rng)
  weave = Weave(puzzle.tune, puzzle.seed)
  tab = open_tab("/#{puzzle.code()}")
  for at in 0..6 {
    is_from_the_top = at > 0 and (at % 2 == 1 or rng.below(2) == 0)
    if at > 0 and (not is_from_the_top or rng.below(2) == 0) { tab.click("I know it!") }
    (before, clock) = (Speaker.play.calls.size, time_in(tab))
    tab.click(if is_from_the_top { role(:button, "From the top") } else { css(".buzzer") })
    expect time_in(tab) == clock
    time = 100 * rng.between(2, 30)
    listen_for(Duration.from_ms(time))
    if is_from_the_top {
      handed = Speaker.play.calls[before..].map(call => (call.args.sound, call.args.at))
      expect is_played_from(0, handed, puzzle, weave, top: clock)
      expect start_of(puzzle.tune, handed.size) >= time
    }

    // Either way, the clock goes on from 60 ms after the press.
    expect 0 <= clock + time - 60 - time_in(tab) <= clock_lag_ms
  }
}

// `top` is what the clock read when the loop started.
fn is_played_from(
  first: Size,
  handed: [(Sound, Int)],
  puzzle: Puzzle,
  weave: Weave,
  top: Int = 0,
) -> Bool {
  for count, (sound, start) in handed {
    due = start_of(puzzle.tune, first + count)
    apart = puzzle.plan.separation_at(top + due)
    if sound != sound_at(weave, first + count, apart, puzzle.destination) { return false }
    if start - handed[0].1 != due - start_of(puzzle.tune, first) { return false }
  }

  true
}

// Presses a button. Returns how long its first sound took to start, and a step's bead to light.
fn waits_after(tab: BrowserTab, button: Str, step: Int) -> (Int, Int) {
  (pressed, before) = (Clock.now().ms(), Speaker.play.calls.size)
  tab.click(button)
  for _ in 0..100 {
    if is_lit(tab, step) { break }
    wait(20ms)
  }

  lit = Clock.now().ms()
  listen_for(2s)
  (Speaker.play.calls[before].args.at - pressed, lit - pressed)
}

test "after a pause in a friend's slow note, the next bead waits for its sound" {
  tab = open_tab("/#{slow_code}")
  stop_after(tab, 300ms)
  (sound, bead) = waits_after(tab, "Keep listening", 1)
  expect sound == 1260 and sound <= bead <= sound + 100
}

test "after a pause in a long note on Listen, the next bead waits for its sound" {
  tab = open_tab("/")
  click_all(tab, ["Write a tune", "When the Saints Go Marching In", "Hide it", "Play"])

  // The fourth note starts at 818 ms, and its decoy at 1363.
  listen_for(800ms)
  catch_up(40ms)
  tab.click("Pause")
  (sound, bead) = waits_after(tab, "Play", 7)
  expect sound == 583 and sound <= bead <= sound + 100
}

test "however a round goes on, a bead lights with its sound, and never before it" {
  set_time_limit(120s)
  var rng = random.new(each(0..6))
  puzzle = random_puzzle(edit rng)
  beads = 2 * puzzle.tune.notes.size
  tab = open_tab("/#{SetLink { puzzles: [puzzle, puzzle] }.code()}")
  var top = 0
  for way in ["Start", "Keep listening", "From the top", "reload", "Keep listening"] {
    if way == "reload" { tab.reload() }
    if way == "From the top" { top = time_in(tab) }
    var first = 0
    while top + start_of(puzzle.tune, first) < time_in(tab) { first += 1 }
    before = Speaker.play.calls.size
    tab.click(if way == "From the top" { way } else { css(".buzzer") })
    for _ in 0..rng.between(5, 80) {
      // The bead is that of the latest sound, either now or a tenth of a second ago.
      starts = Speaker.play.calls[before..].map(call => call.args.at)
      started = starts.count(start => start <= Clock.now().ms())
      long_started = starts.count(start => start <= Clock.now().ms() - 100)
      var is_right = long_started == 0 and tab.count(css(".lit")) == 0
      for count in max(long_started, 1)..=started {
        if is_lit(tab, (first + count - 1) % beads) { is_right = true }
      }

      expect is_right
      wait(20ms)
    }

    tab.click("I know it!")
  }
}

// A browser's audio clock stands still until its sound device has woken.
data SlowToWake {}

SlowToWake is Speaker {
  fn wake(self) -> Bool { true }
  fn now(self) -> Int { 0 }
  fn play(self, _sound: Sound, _at: Int) {}
  fn hush(self) {}
  fn play_aside(self, _sound: Sound, _at: Int) {}
}

test "no bead lights while the speaker has yet to start" with Speaker = SlowToWake {} {
  tab = open_tab("/")
  tab.click(each("Play", "From the top"))
  listen_for(500ms)
  expect tab.is_visible("Pause") and tab.count(css(".lit")) == 0
}

// A bead that was lit, and when. The top one is 0, and decoys' are odd.
data Glimpse { time: Int, bead: Int }

// Lets time pass, and notes which bead is lit every 20 ms.
fn watch(tab: BrowserTab, time: Duration, edit seen: List<Glimpse>) {
  end = Clock.now() + time
  while Clock.now() < end {
    if tab.count(css(".lit")) > 0 {
      beads = tab.count(css(".bead"))
      var bead = seen.last()?.bead else 0
      while not is_lit(tab, bead) { bead = (bead + 1) % beads }
      seen.push(Glimpse { time: Clock.now().ms(), bead })
    }

    wait(min(20ms, end - Clock.now()))
  }
}

fn is_lit_in_time(bead: Int, start: Int, seen: [Glimpse]) -> Bool {
  seen.any(glimpse => glimpse.bead == bead and start <= glimpse.time <= start + 100)
}

test "on a result, a decoy that Alone left out never lights after a switch" {
  (choice, after) = (each("Hidden", "As you stopped it"), each(1400ms, 2s))
  tab = open_tab("/#{slow_code}")
  click_all(tab, ["Start", "I know it!", "Show me the answer"])
  before = Speaker.play.calls.size
  var seen = List<Glimpse>()
  tab.click("Alone")
  watch(tab, after, edit seen)
  tab.click(choice)
  watch(tab, 5s - after, edit seen)

  calls = Speaker.play.calls[before..]
  top = calls[0].args.at
  expect calls.map(call => (call.args.sound.pitch, call.args.at - top))
    == [(60, 0), (64, 3000), (71, 4500)]
  expect seen.count(glimpse => glimpse.bead == 1) == 0
  expect is_lit_in_time(2, top + 3000, seen) and is_lit_in_time(3, top + 4500, seen)
}

// Checks the beads against the sounds since the top, which are the speaker's calls from `first` on.
// Each of `alone` is a span of time for which the decoys weren't on show.
fn expect_beads_follow_sounds(tune: Tune, first: Size, seen: [Glimpse], alone: [(Int, Int)]) {
  calls = Speaker.play.calls[first..]
  top = calls[0].args.at
  beads = 2 * tune.notes.size

  // Every note is played once, at its own time and pitch. Only a decoy may be missing.
  var sounds = List<Glimpse>(), step = 0
  for call in calls {
    if step % 2 == 1 and call.args.at != top + start_of(tune, step) { step += 1 }
    expect call.args.at == top + start_of(tune, step)
    if step % 2 == 0 {
      expect call.args.sound.pitch == tune.notes[step % beads / 2].pitch
    }

    sounds.push(Glimpse { time: call.args.at, bead: step % beads })
    step += 1
  }

  expect top + start_of(tune, step + step % 2) > Clock.now().ms()

  // A bead that's lit is that of the latest sound, either then or a tenth of a second before.
  for glimpse in seen {
    started = sounds.count(sound => sound.time <= glimpse.time)
    long_started = sounds.count(sound => sound.time <= glimpse.time - 100)
    expect sounds[max(long_started - 1, 0)..started].map(sound => sound.bead).has(glimpse.bead)
  }

  for sound in sounds {
    is_hidden = sound.bead % 2 == 1
      and alone.any(((from, to)) => from <= sound.time + 100 and sound.time < to)
    if not is_hidden and sound.time + 100 < Clock.now().ms() {
      expect is_lit_in_time(sound.bead, sound.time, seen)
    }
  }
}

test "whenever Tune alone is switched off, the beads are those of the sounds" {
  set_time_limit(120s)
  (control, moment) = (each("Tune alone", "Hide it again"), each(0..10))
  tab = open_tab("/")
  var seen = List<Glimpse>()
  click_all(tab, ["Tune alone", "Play"])
  watch(tab, 700ms + 35ms * moment, edit seen)
  tab.click(control)
  switched = Clock.now().ms()
  watch(tab, 1s, edit seen)
  expect_beads_follow_sounds(Song.jacques.tune(), 0, seen, [(0, switched)])
  expect seen.any(glimpse => glimpse.bead % 2 == 1) and Speaker.hush.calls.is_empty()
}

test "however the decoys come and go, the beads are those of the sounds, and the tune goes on" {
  set_time_limit(120s)
  var rng = random.new(each(0..8))
  puzzle = random_puzzle(edit rng)
  tab = open_tab("/#{puzzle.code()}")
  click_all(tab, ["Start", "I know it!", "Show me the answer"])
  (first, hushes) = (Speaker.play.calls.size, Speaker.hush.calls.size)
  var seen = List<Glimpse>(), alone = List<(Int, Int)>()
  for _ in 0..20 {
    choice = ["Alone", "Alone", "Hidden", "As you stopped it"][rng.below(4)]
    pressed = Clock.now().ms()
    tab.click(choice)
    watch(tab, 10ms * rng.between(1, 70), edit seen)
    if choice == "Alone" { alone.push((pressed, Clock.now().ms())) }
  }

  expect_beads_follow_sounds(puzzle.tune, first, seen, alone)
  expect Speaker.hush.calls.size == hushes
}
