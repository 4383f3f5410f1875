import ./songbook { read_notes }

fn tapped(taps: [Int]) -> Sheet { with_rhythm(Sheet { notes: read_notes("C4 D4 E4") }, taps) }

// These are uneven, fast, slow, interrupted, and all at once.
expect tapped([0, 270, 765, 1730]) == Sheet { notes: read_notes("C4:1 D4 E4:4"), tempo: 120 }
expect tapped([0, 200, 400, 800]) == Sheet { notes: read_notes("C4:1 D4:1 E4"), tempo: 150 }
expect tapped([0, 1000, 2000, 2500]) == Sheet { notes: read_notes("C4:4 D4:4 E4"), tempo: 120 }
expect tapped([0, 400, 800, 60_000]) == Sheet { notes: read_notes("C4 D4 E4:8"), tempo: 150 }
expect tapped([0, 0, 0, 0]).notes == read_notes("C4:1 D4:1 E4:1")
