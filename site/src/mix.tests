import ./songbook { read_notes }

// At this tempo a beat lasts half a second.
fn sample() -> Weave {
  Weave(Tune { notes: read_notes("C4 G4:1 E4:3 A4:4"), tempo: 120 }, 1)
}

test "notes keep their rhythm across the seam of the loop, with a decoy halfway between" {
  starts = List.filled_by(11, step => start_of(sample().tune, step))
  expect starts == [0, 250, 500, 625, 750, 1125, 1500, 2000, 2500, 2750, 3000]
}

test "the tune sounds the same wherever the decoys go" (
  apart: Separation,
  destination: Destination,
) {
  expect [0, 2, 4, 6, 8].map(step => sound_at(sample(), step, apart, destination)) == [
    Sound { pitch: 60, milliseconds: 250 },
    Sound { pitch: 67, milliseconds: 125 },
    Sound { pitch: 64, milliseconds: 375 },
    Sound { pitch: 69, milliseconds: 500 },
    Sound { pitch: 60, milliseconds: 250 },
  ]
}

test "each cue moves a decoy toward its destination" {
  apart = Separation { pitch: 50, tone: 30, position: 70 }
  decoy = sample().decoys[1]
  expect sound_at(sample(), 3, apart, Destination {})
    == Sound { pitch: decoy + 12, milliseconds: 125, tone: :blend(:pluck, 30), pan: 70 }

  elsewhere = Destination { direction: :lower, instrument: :bell, side: :left }
  expect sound_at(sample(), 3, apart, elsewhere)
    == Sound { pitch: decoy - 12, milliseconds: 125, tone: :blend(:bell, 30), pan: -70 }
}
