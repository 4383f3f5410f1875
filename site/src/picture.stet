// What the ring may show of a weave. The view that draws it is given this, and never the tune.
import ./separation { Destination, Percent, Separation, concealed }
import ./tune { Pitch, Tune }
import ./weave { Weave }

// These distances are in the drawing's units.
const outline_height = 32
const farthest_lift = 76
const farthest_shift = 48

// One voice, as beads on a loop of thread. Each bead is lifted away from the ring's center by its
// pitch, the loop is shifted sideways by its position, and the beads are more pointed with its
// tone.
pub data Strand { lifts: List<Int>, shift: Int = 0, pointedness: Percent = 0 }

// As `openness` grows, the strands untwist, and take on their own colors and outlines.
pub data Picture { openness: Percent, tune: Strand, decoys: Strand }

spec fn is_blank(strand: Strand, beads: Int) -> Bool {
  strand.lifts.size == beads
    and strand.shift == 0
    and strand.pointedness == 0
    and every lift in strand.lifts { lift == 0 }
}

pub fn picture_of(weave: Weave, apart: Separation, destination: Destination) -> Picture {
  // At full concealment, all that's left of the tune is how many notes it has.
  spec beads = weave.tune.notes.size
  claim if apart == concealed {
    result.openness == 0 and is_blank(result.tune, beads) and is_blank(result.decoys, beads)
  }

  // Any separation opens it, and there's always a bead for each note and each decoy.
  claim (result.openness == 0) == (apart == concealed)
  claim result.tune.lifts.size == beads and result.decoys.lifts.size == beads
  claim never panics

  openness = openness_of(apart)
  rightward = if destination.side == :right { 1 } else { -1 }

  // Whichever strand is the higher moves outward, which keeps the middle clear for a button.
  gap = farthest_lift * apart.pitch / 100
  (tune_base, decoy_base) = if destination.direction == :higher { (0, gap) } else { (gap, 0) }
  Picture {
    openness,
    tune: Strand {
      lifts: weave.tune.notes.map(note => tune_base + lift_of(note.pitch, weave.tune, openness)),
    },
    decoys: Strand {
      lifts: weave.decoys.map(decoy => decoy_base + lift_of(decoy, weave.tune, openness)),
      shift: rightward * farthest_shift * apart.position / 100,
      pointedness: apart.tone,
    },
  }
}

// Both strands are wide open, and neither is moved aside. The page's styles hide the decoys.
pub fn picture_of_tune_alone(weave: Weave) -> Picture {
  Picture {
    openness: 100,
    tune: Strand { lifts: weave.tune.notes.map(note => lift_of(note.pitch, weave.tune, 100)) },
    decoys: Strand {
      lifts: weave.decoys.map(decoy => lift_of(decoy, weave.tune, 100)),
      pointedness: 100,
    },
  }
}

// Each cue opens its share of what the others have left closed.
fn openness_of(apart: Separation) -> Percent {
  100 - (100 - apart.pitch) * (100 - apart.tone) * (100 - apart.position) / 10_000
}

fn lift_of(pitch: Pitch, tune: Tune, openness: Percent) -> Int {
  (lowest, highest) = (tune.lowest(), tune.highest())
  if lowest == highest { return 0 }
  (2 * pitch - lowest - highest) * outline_height * openness / ((highest - lowest) * 100)
}
