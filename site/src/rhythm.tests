import random
import ./mix { start_of }
import ./songbook { read_notes }
import ./tune { Note, Tune }

fn tapped(taps: [Int]) -> Sheet { with_rhythm(Sheet { notes: read_notes("C4 D4 E4") }, taps) }

// These are uneven, fast, slow, interrupted, and all at once.
expect tapped([0, 270, 765, 1730]) == Sheet { notes: read_notes("C4:1 D4 E4:4"), tempo: 120 }
expect tapped([0, 200, 400, 800]) == Sheet { notes: read_notes("C4:1 D4:1 E4"), tempo: 150 }
expect tapped([0, 1000, 2000, 2500]) == Sheet { notes: read_notes("C4:4 D4:4 E4"), tempo: 120 }
expect tapped([0, 400, 800, 60_000]) == Sheet { notes: read_notes("C4 D4 E4:8"), tempo: 150 }
expect tapped([0, 0, 0, 0]).notes == read_notes("C4:1 D4:1 E4:1")

// The tempo, and the lengths in half beats, for notes that were held for these milliseconds.
fn written(gaps: [Int]) -> (Int, List<Int>) {
  notes = List.filled(gaps.size, Note { pitch: 60, length: 2 })
  sheet = with_rhythm(Sheet { notes }, List.filled_by(gaps.size + 1, at => gaps[..at].sum()))
  (sheet.tempo, sheet.notes.map(note => Int(note.length)))
}

test written {
  // "Here Comes the Bride" and "Happy Birthday" keep their skips, even if a long note is cut.
  [600, 450, 150, 1200, 600, 450, 150, 1200] => (200, [4, 3, 1, 8, 4, 3, 1, 8])
  [450, 150, 600, 600, 600, 1200]            => (200, [3, 1, 4, 4, 4, 8])
  [600, 450, 150, 2400, 600]                 => (200, [4, 3, 1, 8, 4])
  // The first of these has no skip, and the second is too fast to double.
  [620, 580, 310, 290, 600, 1200]            => (100, [2, 2, 1, 1, 2, 4])
  [400, 300, 100, 800, 400]                  => (150, [2, 2, 1, 4, 2])
}

// At tempo 100, three eighths of a beat are 225 ms.
expect written([600, 600, 224]) == (200, [4, 4, 1])
expect written([600, 600, 225]) == (100, [2, 2, 1])

// With no skip in the tune, a beat and a quarter is rounded.
expect written([937, 750, 750, 750, 750, 750]) == (80, [2, 2, 2, 2, 2, 2])

// The tempo is rounded before it's doubled. These are tapped at 122.4, 122.7 and 102.6.
expect written([490, 490, 120]) == (240, [4, 4, 1])
expect written([489, 489, 120]) == (125, [2, 2, 1])
expect written([585, 585, 150]) == (210, [4, 4, 1])

// Notes of up to two beats, in quarter beats.
type QuarterBeats = Int where 1 <= it <= 8
type Figure = List<QuarterBeats> where it.size <= 22

test "a rhythm in quarter beats, at any tempo up to 120, plays as it was tapped" (figure: Figure) {
  // Most of the notes are one beat long, so that the beat is plain. A figure that leaves the half
  // beats is kept only if the tune has a skip.
  var quarters = figure + List.filled(figure.size + 3, 4)
  quarters.push(if figure.any(length => length % 2 == 1) { 1 } else { 4 })
  for tempo in 80..=120 by 5 {
    taps = List.filled_by(quarters.size + 1, at => quarters[..at].sum() * 15_000 / tempo)
    sheet = with_rhythm(Sheet { notes: read_notes("C4 ".repeat(quarters.size)) }, taps)
    tune = Tune { notes: sheet.notes, tempo: sheet.tempo }
    expect List.filled_by(taps.size, at => start_of(tune, 2 * at)) == taps
  }
}

test "any tapping gets the nearest lengths, and only a skip doubles its tempo" (seed: u64) {
  var rng = random.new(seed)
  longest = 1 + rng.below(3000)
  gaps = List.filled_by(1 + rng.below(8), _ => 1 + rng.below(longest))

  // A beat lasts from 250 to 750 ms.
  var beat = F64(gaps.sorted()[gaps.size / 2])
  while beat < 250.0 { beat *= 2.0 }
  while beat > 750.0 { beat /= 2.0 }
  var expected = (12_000.0 / beat).round() * 5.0
  if expected <= 120.0 and gaps.any(gap => F64(gap) * expected / 60_000.0 < 0.375) {
    expected *= 2.0
    beat /= 2.0
  }

  (tempo, lengths) = written(gaps)
  expect F64(tempo) == expected
  for at, gap in gaps {
    errors = List.filled_by(9, length => (F64(length) * beat / 2.0 - F64(gap)).abs())
    expect errors[1..].all(error => errors[lengths[at]] <= error)
  }
}
