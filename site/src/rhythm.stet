// Works out a tune's rhythm and tempo from the way that it was tapped.
import ./sheet { Sheet }
import ./tune { Tempo, fastest_tempo, slowest_tempo }

// There's a tap for each note, and one more to end the last. They're in milliseconds.
pub fn with_rhythm(take sheet: Sheet, taps: [Int]) -> Sheet {
  require taps.size == sheet.notes.size + 1 and taps.size >= 2

  // Tapping never changes a pitch, the number of notes or the title.
  claim result.title == old sheet.title and result.is_title_typed == old sheet.is_title_typed
  claim result.notes.size == old sheet.notes.size
  claim every at, note in old sheet.notes { result.notes[at].pitch == note.pitch }

  gaps = List.filled_by(sheet.notes.size, at => max(1, taps[at + 1] - taps[at]))
  var pace = tempo_of(gaps.sorted()[gaps.size / 2])

  // The tempo's slider moves in fives, but lengths are measured at the pace that was tapped.
  sheet.tempo = ((pace / 5.0).round() * 5.0).to_int_clamped(slowest_tempo, fastest_tempo)

  // No note is shorter than half a beat, so a quarter beat can only be written at twice the tempo.
  if 2 * sheet.tempo <= fastest_tempo and gaps.any(gap => is_skip(gap, sheet.tempo)) {
    sheet.tempo *= 2
    pace *= 2.0
  }

  for at, gap in gaps {
    sheet.notes[at].length = (F64(gap) * pace / 30_000.0).round().to_int_clamped(1, 8)
  }

  sheet
}

// A skip is under three eighths of a beat, and so nearer to a quarter beat than to a half.
fn is_skip(gap: Int, tempo: Tempo) -> Bool { gap * tempo < 60_000 * 3 / 8 }

// The usual gap is taken for a beat, unless that would be too fast or too slow.
fn tempo_of(usual_gap: Int) -> F64 {
  var tempo = 60_000.0 / F64(usual_gap)
  while tempo > F64(fastest_tempo) { tempo /= 2.0 }
  while tempo < F64(slowest_tempo) { tempo *= 2.0 }
  tempo
}
