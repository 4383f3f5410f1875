// The sounds that a weave makes, and when. They're numbered by step: even steps are the tune's
// notes and odd steps are decoys, and the count goes on rising as the mixture loops.
import ./separation { Destination, Instrument, Percent, Separation, concealed, semitones }
import ./tune { Tune }
import ./weave { Weave, is_in_range }

// This is all that the synthesizer is told. It has no loudness, and doesn't say whether it's a
// decoy.
pub data Sound {
  pitch: Int,
  milliseconds: Int,
  tone: Tone = :plain,
  pan: Int = 0,  // This runs from -100 on the left to 100 on the right.
}

pub type Tone = plain | blend(Instrument, Percent)

// Returns the position in the tune of the note that a step plays or follows.
pub fn note_at(tune: Tune, step: Size) -> Size { step / 2 % tune.notes.size }

// A tick is a quarter of a beat. A note of n half beats sounds for n ticks, and so does its decoy.
fn ticks_to_ms(tune: Tune, ticks: Int) -> Int { ticks * 15_000 / tune.tempo }

// When a step starts, in milliseconds from the start of the first. This takes only the tune, so no
// decoy or slider can move a note.
pub fn start_of(tune: Tune, step: Size) -> Int {
  at = note_at(tune, step)
  laps = step / 2 / tune.notes.size
  half_beats =
    laps * tune.notes.sum(note => note.length) + tune.notes[..at].sum(note => note.length)
  ticks_to_ms(tune, 2 * half_beats + step % 2 * tune.notes[at].length)
}

pub fn sound_at(weave: Weave, step: Size, apart: Separation, destination: Destination) -> Sound {
  spec entered = weave.tune.notes[step / 2 % weave.tune.notes.size]

  // Wherever the sliders are, a note has the pitch that was entered, in the plain tone and the
  // middle.
  claim if step % 2 == 0 {
    result.pitch == entered.pitch and result.tone == :plain and result.pan == 0
  }

  claim result.milliseconds == entered.length * 15_000 / weave.tune.tempo

  // At full concealment, nothing marks a sound as a decoy.
  claim if apart == concealed {
    result.tone == :plain and result.pan == 0 and is_in_range(result.pitch, weave.tune)
  }

  at = note_at(weave.tune, step)
  note = weave.tune.notes[at]
  milliseconds = ticks_to_ms(weave.tune, note.length)
  if step % 2 == 0 { return Sound { pitch: note.pitch, milliseconds } }

  shift = semitones(apart.pitch)
  Sound {
    pitch: weave.decoys[at] + (if destination.direction == :higher { shift } else { -shift }),
    milliseconds,
    tone: if apart.tone == 0 { :plain } else { :blend(destination.instrument, apart.tone) },
    pan: if destination.side == :right { apart.position } else { -apart.position },
  }
}

// Steps start one after another, so in time too there's exactly one decoy between two notes.
pub proof fn steps_are_in_order(tune: Tune, step: u32) {
  claim start_of(tune, step) < start_of(tune, Int(step) + 1)
}

// On every lap, the time from a note to the next is the length that was entered, to the
// millisecond.
pub proof fn notes_keep_their_rhythm(tune: Tune, count: u32) {
  spec gap = start_of(tune, 2 * Int(count) + 2) - start_of(tune, 2 * Int(count))
  spec entered = tune.notes[count % tune.notes.size].length * 30_000 / tune.tempo
  claim entered <= gap <= entered + 1
}
