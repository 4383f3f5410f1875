import codec
import random
import sha256
import ./songbook { Song, read_notes }
import ./tune { Note }

fn tune_of(notation: Str) -> Tune { Tune { notes: read_notes(notation), tempo: 120 } }

test "each note gets one decoy from the tune's own range" (tune: Tune, seed: u16) {
  pitches = tune.notes.map(note => note.pitch).sorted()
  decoys = Weave(tune, seed).decoys
  expect decoys.size == pitches.size
  expect decoys.all(decoy => pitches[0] <= decoy <= pitches[pitches.size - 1])
}

test "a tune on one pitch leaves its decoys no other" {
  expect Weave(tune_of("E4 E4 E4 E4"), 1).decoys == [64, 64, 64, 64]
}

test "a seed repeats its decoys, and another seed changes them" {
  tune = Song.joy.tune()
  expect Weave(tune, 1).decoys == Weave(tune, 1).decoys
  expect Weave(tune, 1).decoys != Weave(tune, 2).decoys
}

// A link carries only its seed, so the next three tests have the decoys that links already sent are
// heard with. To choose decoys in another way, give links a new version, and keep this way for the
// old.
test "the songs keep the decoys that they were sent with" {
  expect Song.all.map(song => Weave(song.tune(), 1).decoys) == [
    [70, 72, 70, 67, 69, 65, 72, 70, 67, 69, 67, 65, 69, 67],
    [65, 69, 65, 62, 65, 64, 62, 64, 62, 60, 67, 65, 67, 62],
    [72, 69, 67, 69, 71, 67, 74, 71, 69, 71, 67, 69, 72, 71, 74],
    [67, 66, 67, 69, 62, 67, 64, 66, 67, 64, 66, 69],
    [72, 71, 72, 67, 69, 67, 74, 71, 72, 67, 69, 71, 69],
    [70, 67, 65, 67, 65, 67, 65, 69, 70, 65, 67],
    [65, 62, 60, 62, 67, 60, 62, 64, 67, 62, 64, 62, 65, 67, 65, 67],
    [69, 71, 69, 67, 66, 67, 64, 66, 64, 66, 64, 71, 69],
  ]
}

test "tunes of every range and size keep the decoys that they were sent with" {
  var rng = random.new(1)
  var decoys = List<u8>()
  for span in 0..=24 {
    for size in 4..=48 {
      lowest = 60 + rng.below(25 - span)
      var notes = List<Note>()
      for _ in 0..size {
        notes.push(Note { pitch: lowest + rng.below(span + 1), length: 2 })
      }

      weave = Weave(Tune { notes, tempo: 120 }, u16(rng.below(65_536)))
      decoys.extend(weave.decoys.map(decoy => u8(decoy)))
    }
  }

  expect codec.hex(sha256.sha256(decoys))
    == "00e7d7e68c24ce3ef2ee68e473a5f9618db7ef6d7fd253bd2a32cd030b126752"
}

// The cost of an echo decides a decoy only here, where there's little else to choose, and by luck.
test "a narrow tune keeps the decoys that it was sent with" {
  tune = tune_of("C4 C4 D4 D4 ".repeat(6) + "C4 D4 ".repeat(12))
  decoys = List
    .filled_by(500, seed => Weave(tune, u16(seed)).decoys)
    .flat_map(it => it.map(decoy => u8(decoy)))
  expect codec.hex(sha256.sha256(decoys))
    == "e7136b48193bd04699bd02039de9b9551909989eec88fab2fcf9adef73a941ba"
}

test "no decoy in a song echoes a note beside it" (song: Song, seed: u16) {
  tune = song.tune()
  for at, decoy in Weave(tune, seed).decoys {
    expect decoy != tune.notes[at].pitch and decoy != tune.notes[(at + 1) % tune.notes.size].pitch
  }
}

const seeds_tried = 20

test "most decoys in each song make the line take a wrong turn" {
  for song in Song.all {
    tune = song.tune()
    var wrong_turns = 0
    for seed in 0..seeds_tried {
      for at, decoy in Weave(tune, u16(seed)).decoys {
        if (decoy - tune.notes[at].pitch) * (tune.pitch_after(at) - decoy) < 0 { wrong_turns += 1 }
      }
    }

    expect wrong_turns * 100 >= 80 * seeds_tried * tune.notes.size
  }
}

// Decoys that ignored the tune would total about zero here, and ones that followed it would total
// more.
test "decoys lean against each song's outline" {
  for song in Song.all {
    pitches = song.tune().notes.map(note => F64(note.pitch))
    middle = pitches.sum() / F64(pitches.size)
    var agreement = 0.0
    for seed in 0..seeds_tried {
      for at, decoy in Weave(song.tune(), u16(seed)).decoys {
        agreement += (pitches[at] - middle) * (F64(decoy) - middle)
      }
    }

    spread = pitches.sum(pitch => (pitch - middle) * (pitch - middle))
    expect agreement / F64(seeds_tried) < -0.1 * spread
  }
}

test "a tune's scale is found from its notes" {
  expect likely_tonic(tune_of("F♯4 G4 A4 B4 C5 D5")) % 12 == 7
}
