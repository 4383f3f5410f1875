import ./songbook { read_notes }
import ./tune { Note }

fn tapped(taps: [Int]) -> Sheet { with_rhythm(Sheet { notes: read_notes("C4 D4 E4") }, taps) }

// These are uneven, fast, slow, interrupted, and all at once.
expect tapped([0, 270, 765, 1730]) == Sheet { notes: read_notes("C4:1 D4 E4:4"), tempo: 120 }
expect tapped([0, 200, 400, 800]) == Sheet { notes: read_notes("C4:1 D4:1 E4"), tempo: 150 }
expect tapped([0, 1000, 2000, 2500]) == Sheet { notes: read_notes("C4:4 D4:4 E4"), tempo: 120 }
expect tapped([0, 400, 800, 60_000]) == Sheet { notes: read_notes("C4 D4 E4:8"), tempo: 150 }
expect tapped([0, 0, 0, 0]).notes == read_notes("C4:1 D4:1 E4:1")

// The tempo, and the lengths in half beats, for notes that were held for these milliseconds.
fn written(gaps: [Int]) -> (Int, List<Int>) {
  notes = List.filled(gaps.size, Note { pitch: 60, length: 2 })
  sheet = with_rhythm(Sheet { notes }, List.filled_by(gaps.size + 1, at => gaps[..at].sum()))
  (sheet.tempo, sheet.notes.map(note => Int(note.length)))
}

test written {
  // "Here Comes the Bride" and "Happy Birthday" keep their skips, even if a long note is cut.
  [600, 450, 150, 1200, 600, 450, 150, 1200] => (200, [4, 3, 1, 8, 4, 3, 1, 8])
  [450, 150, 600, 600, 600, 1200]            => (200, [3, 1, 4, 4, 4, 8])
  [600, 450, 150, 2400, 600]                 => (200, [4, 3, 1, 8, 4])
  // The first of these has no skip, and the second is too fast to double.
  [620, 580, 310, 290, 600, 1200]            => (100, [2, 2, 1, 1, 2, 4])
  [400, 300, 100, 800, 400]                  => (150, [2, 2, 1, 4, 2])
}
