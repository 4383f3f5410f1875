import ./songbook { Song, read_notes }

test "two tunes of the same size have one picture until they're separated" (
  destination: Destination,
) {
  (jacques, twinkle) = (Weave(Song.jacques.tune(), 1), Weave(Song.twinkle.tune(), 2))
  expect picture_of(jacques, concealed, destination) == picture_of(twinkle, concealed, destination)

  apart = Separation { tone: 20 }
  expect picture_of(jacques, apart, destination) != picture_of(twinkle, apart, destination)
}

test "a tune's outline grows as the picture opens" {
  weave = Weave(Tune { notes: read_notes("C4 D4 E4 G♯4"), tempo: 120 }, 1)
  expect picture_of(weave, Separation { tone: 50 }, Destination {}).tune.lifts == [-16, -8, 0, 16]
  expect picture_of(weave, Separation { pitch: 100 }, Destination {}).tune.lifts
    == [-32, -16, 0, 32]
}

test "the decoys are drawn toward their destination" {
  weave = Weave(Tune { notes: read_notes("C4 C4 C4 C4"), tempo: 120 }, 1)
  apart = Separation { pitch: 50, tone: 10, position: 25 }
  expect picture_of(weave, apart, Destination {}).decoys
    == Strand { lifts: [38, 38, 38, 38], shift: 12, pointedness: 10 }

  opposite = picture_of(weave, apart, Destination { direction: :lower, side: :left })
  expect opposite.decoys == Strand { lifts: [0, 0, 0, 0], shift: -12, pointedness: 10 }
  expect opposite.tune == Strand { lifts: [38, 38, 38, 38] }
}

test "the tune alone has the shape that Tone gives at 100" (
  tune: Tune,
  seed: u16,
  to: Destination,
) {
  weave = Weave(tune, seed)
  expect picture_of_tune_alone(weave) == picture_of(weave, Separation { tone: 100 }, to)
}
