import random
import test_tabs { open_tab }
import ./helpers { FakeSpeaker, listen_for }
import ./mix { Sound }
import ./plan { Ramp }
import ./puzzle { Puzzle }
import ./separation { Cue, Direction, Instrument, Side }
import ./tune { Note, Tune }

with test_tabs, Speaker = FakeSpeaker {}

// The tune and its reveal are short, so that a few seconds reach another lap and move the decoys.
fn random_puzzle(edit rng: random.Rng) -> Puzzle {
  var notes = List<Note>()
  for _ in 0..rng.between(4, 12) {
    notes.push(Note { pitch: rng.between(60, 84), length: rng.between(1, 8) })
  }

  var plan = Plan { seconds: 15 }
  for cue in Cue.all {
    from = 10 * rng.below(4)
    ramp = Ramp { from, to: from + 20 * rng.below(3), is_used: rng.below(4) > 0 }
    plan = plan.with_ramp(cue, ramp) else plan
  }

  Puzzle {
    title: "Anything",
    tune: Tune { notes, tempo: rng.between(80, 240) },
    seed: u16(rng.below(65_536)),
    destination: Destination {
      direction: Direction.all[rng.below(2)],
      instrument: Instrument.all[rng.below(3)],
      side: Side.all[rng.below(2)],
    },
    plan,
  }
}

// The page sees the fake's clock one wait late, so a sound that had only just begun is heard again.
const clock_lag_ms = 120

// What should be heard is worked out by functions that are proved. This tests that it's played.
test "a friend hears a puzzle in order and in time, however often they stop the clock" {
  var rng = random.new(each(0..12))
  puzzle = random_puzzle(edit rng)
  weave = Weave(puzzle.tune, puzzle.seed)
  tab = open_tab("/#{puzzle.code()}")
  var earliest = 0, latest = 0
  for at in 0..5 {
    before = Speaker.play.calls.size
    tab.click(if at == 0 { "Start" } else { "Keep listening" })
    listen_for(100ms * rng.between(2, 30))
    tab.click("I know it!")
    stopped = Clock.now().ms()
    handed = Speaker.play.calls[before..].map(call => (call.args.sound, call.args.at))
    expect Speaker.hush.calls.size == at + 1

    // It goes on from the sound that was due, and skips none.
    resumed = List
      .filled_by(latest - earliest + 1, more => earliest + more)
      .filter(first => is_played_from(first, handed, puzzle, weave))
    expect not resumed.is_empty()
    earliest = resumed[0] + handed.count(((_, start)) => start < stopped - clock_lag_ms)
    latest = resumed[resumed.size - 1] + handed.count(((_, start)) => start < stopped)

    // It didn't fall silent before the clock was stopped.
    if handed.last() is some((sound, start)) { expect start + sound.milliseconds >= stopped }
    listen_for(300ms)
  }
}

fn is_played_from(first: Size, handed: [(Sound, Int)], puzzle: Puzzle, weave: Weave) -> Bool {
  for count, (sound, start) in handed {
    due = start_of(puzzle.tune, first + count)
    apart = puzzle.plan.separation_at(due)
    if sound != sound_at(weave, first + count, apart, puzzle.destination) { return false }
    if start - handed[0].1 != due - start_of(puzzle.tune, first) { return false }
  }

  true
}
