// The sounds that a weave makes, and when. They're numbered by step: even steps are the tune's
// notes and odd steps are decoys, and the count goes on rising as the mixture loops.
import ./separation { Destination, Instrument, Percent, Separation, concealed, semitones }
import ./tune { Tune }
import ./weave { Weave, is_in_range }

// This is all that the synthesizer is told. It has no loudness, and doesn't say whether it's a
// decoy.
pub data Sound {
  pitch: Int,
  milliseconds: Int,
  tone: Tone = :plain,
  pan: Int = 0,  // This runs from -100 on the left to 100 on the right.
}

pub type Tone = plain | blend(Instrument, Percent)

// Returns the position in the tune of the note that a step plays or follows.
pub fn note_at(tune: Tune, step: Size) -> Size { step / 2 % tune.notes.size }

// A tick is a quarter of a beat. A note of n half beats sounds for n ticks, and so does its decoy.
fn ticks_to_ms(tune: Tune, ticks: Int) -> Int { ticks * 15_000 / tune.tempo }

// The ticks that all the earlier steps take, counted one by one.
spec fn ticks_before(tune: Tune, step: Int) -> Int {
  claim result >= 0

  if step <= 0 { return 0 }
  ticks_before(tune, step - 1) + tune.notes[(step - 1) / 2 % tune.notes.size].length
}

// Even the shortest steps take over 2,000 years to get this far. Much later, times would overflow.
const most_steps = 1 << 40

// When a step starts, in milliseconds from the start of the first. This takes only the tune, so no
// decoy or slider can move a note.
pub fn start_of(tune: Tune, step: Size) -> Int {
  require step <= most_steps
  claim never panics
  claim terminates

  // The time is rounded only once, so the loop never drifts, however many laps it plays.
  claim result == ticks_before(tune, step) * 15_000 / tune.tempo

  proof laps_add_up(tune, step)
  at = note_at(tune, step)
  laps = step / 2 / tune.notes.size
  half_beats =
    laps * tune.notes.sum(note => note.length) + tune.notes[..at].sum(note => note.length)
  ticks_to_ms(tune, 2 * half_beats + step % 2 * tune.notes[at].length)
}

// When the first lap ends and the second starts, in milliseconds.
pub fn lap_time(tune: Tune) -> Int {
  claim result == tune.notes.sum(note => note.length) * 30_000 / tune.tempo

  proof laps_add_up(tune, 2 * tune.notes.size)
  start_of(tune, 2 * tune.notes.size)
}

pub fn sound_at(weave: Weave, step: Size, apart: Separation, destination: Destination) -> Sound {
  spec place = step / 2 % weave.tune.notes.size
  spec entered = weave.tune.notes[place]
  claim never panics
  claim terminates

  // Wherever the sliders are, a note has the pitch that was entered, in the plain tone and the
  // middle.
  claim if step % 2 == 0 {
    result.pitch == entered.pitch and result.tone == :plain and result.pan == 0
  }

  // A decoy is the one that was woven after that note. Each slider moves it toward its destination
  // by its own share of the way, which for pitch is two octaves, rounded up to a semitone.
  spec rise = result.pitch - weave.decoys[place]
  spec moved = if destination.direction == :higher { rise } else { -rise }
  claim if step % 2 == 1 { 24 * apart.pitch <= 100 * moved < 24 * apart.pitch + 100 }
  claim if step % 2 == 1 {
    match result.tone {
      :plain => apart.tone == 0
      :blend(instrument, share) => instrument == destination.instrument and share == apart.tone
    }
  }

  claim if step % 2 == 1 {
    result.pan.abs() == apart.position
      and (if destination.side == :left { result.pan <= 0 } else { result.pan >= 0 })
  }

  claim result.milliseconds == entered.length * 15_000 / weave.tune.tempo

  // No sound is outside the pitches and lengths that the synthesizer is tested on.
  claim 36 <= result.pitch <= 108 and 62 <= result.milliseconds <= 1500

  // At full concealment, nothing marks a sound as a decoy.
  claim if apart == concealed {
    result.tone == :plain and result.pan == 0 and is_in_range(result.pitch, weave.tune)
  }

  at = note_at(weave.tune, step)
  note = weave.tune.notes[at]
  milliseconds = ticks_to_ms(weave.tune, note.length)
  if step % 2 == 0 { return Sound { pitch: note.pitch, milliseconds } }

  shift = semitones(apart.pitch)
  Sound {
    pitch: weave.decoys[at] + (if destination.direction == :higher { shift } else { -shift }),
    milliseconds,
    tone: if apart.tone == 0 { :plain } else { :blend(destination.instrument, apart.tone) },
    pan: if destination.side == :right { apart.position } else { -apart.position },
  }
}

// Steps start one after another, so in time too there's exactly one decoy between two notes.
pub proof fn steps_are_in_order(tune: Tune, step: Size) {
  require step < most_steps
  claim start_of(tune, step) < start_of(tune, step + 1)
}

pub proof fn earlier_steps_start_sooner(tune: Tune, earlier: Size, later: Size) {
  require earlier < later <= most_steps
  claim start_of(tune, earlier) < start_of(tune, later)

  if earlier < later - 1 { earlier_steps_start_sooner(tune, earlier, later - 1) }
}

// On every lap, the time from a note to the next is the length that was entered, to the
// millisecond.
pub proof fn notes_keep_their_rhythm(tune: Tune, count: Size) {
  require 2 * count + 2 <= most_steps

  spec gap = start_of(tune, 2 * count + 2) - start_of(tune, 2 * count)
  spec entered = tune.notes[count % tune.notes.size].length * 30_000 / tune.tempo
  claim entered <= gap <= entered + 1
}

// Each sound has its turn to itself, so a decoy never covers a note or adds to its loudness.
pub proof fn sounds_take_turns(weave: Weave, step: Size, apart: Separation, to: Destination) {
  require step < most_steps

  spec turn = start_of(weave.tune, step + 1) - start_of(weave.tune, step)
  claim 0 <= turn - sound_at(weave, step, apart, to).milliseconds <= 1

  spec length = weave.tune.notes[step / 2 % weave.tune.notes.size].length
  rounding_loses_one_at_most(
    ticks_before(weave.tune, step) * 15_000,
    length * 15_000,
    weave.tune.tempo,
  )
}

proof fn rounding_loses_one_at_most(first: Int, second: Int, divisor: Int) {
  require first >= 0 and second >= 0 and divisor > 0
  claim 0 <= (first + second) / divisor - first / divisor - second / divisor <= 1
}

// Counting whole laps gives the same as counting every step.
proof fn laps_add_up(tune: Tune, step: Size) {
  spec (laps, at) = (step / 2 / tune.notes.size, step / 2 % tune.notes.size)
  spec half_beats =
    laps * tune.notes.sum(note => note.length) + tune.notes[..at].sum(note => note.length)
  claim ticks_before(tune, step) == 2 * half_beats + step % 2 * tune.notes[at].length

  if step > 0 { laps_add_up(tune, step - 1) }
}
