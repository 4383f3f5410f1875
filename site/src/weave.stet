// A tune with a decoy after each of its notes, and how the decoys are chosen.
import random
import ./tune { Pitch, Tune, highest_key, is_black_key, lowest_key }

// The decoy at each position lies between the note there and the next. The last one lies between
// the last note and the first, so that the loop has no seam to show where the tune begins.
pub type Weave { pub readonly tune: Tune, pub readonly decoys: List<Pitch> }
  claim @decoys.size == @tune.notes.size
  claim every decoy in @decoys { is_in_range(decoy, @tune) }

pub spec fn is_in_range(pitch: Int, tune: Tune) -> Bool {
  (any note in tune.notes { note.pitch <= pitch })
    and (any note in tune.notes { pitch <= note.pitch })
}

// Whether a tune's notes are so close in pitch that a decoy may have to echo one beside it.
pub fn is_narrow(tune: Tune) -> Bool { tune.highest() - tune.lowest() < 3 }

// The same tune and seed always give the same decoys, so a link has to carry only the seed.
pub fn Weave.new(tune: Tune, seed: u16) -> Weave {
  claim result.tune == tune
  claim never panics
  claim terminates

  // An echo would make a real note stand out. Only a tune that spans under three semitones, which
  // the page warns of, can have one.
  claim if tune.highest() - tune.lowest() >= 3 {
    every at, decoy in result.decoys {
      decoy != tune.notes[at].pitch and decoy != tune.notes[(at + 1) % tune.notes.size].pitch
    }
  }

  compass = Compass { lowest: tune.lowest(), highest: tune.highest(), tonic: likely_tonic(tune) }
  var rng = random.new(seed)
  var decoys = List<Pitch>()
  for at, note in tune.notes {
    gap = Gap { from: note.pitch, to: tune.pitch_after(at), last_decoy: decoys.last() }
    decoys.push(choose_decoy(gap, compass, edit rng))
  }

  Weave { tune, decoys }
}

// The page warns of every tune that could have an echo.
pub proof fn only_a_narrow_tune_echoes(tune: Tune, seed: u16) {
  require not is_narrow(tune)
  claim every at, decoy in Weave(tune, seed).decoys {
    decoy != tune.notes[at].pitch and decoy != tune.notes[(at + 1) % tune.notes.size].pitch
  }
}

// The place between two neighboring notes.
data Gap { from: Pitch, to: Pitch, last_decoy: Pitch? }

// A scale is named by its first note, counting up from the tune's lowest.
type Tonic = Int where lowest_key <= it < highest_key + 12

// The pitches that a tune moves among: its range, and the first note of its scale.
data Compass { lowest: Pitch, highest: Pitch, tonic: Tonic } where lowest <= highest

fn is_in_scale(pitch: Pitch, tonic: Tonic) -> Bool { not is_black_key(pitch - tonic) }

// Finds the major scale that has the most of the tune's notes. A minor tune shares one's pitches.
fn likely_tonic(tune: Tune) -> Tonic {
  tonics: List<Tonic> = List.filled_by(12, step => tune.lowest() + step)
  tonics.max_by(tonic => tune.notes.count(note => is_in_scale(note.pitch, tonic)))
    else panic("there are twelve")
}

fn choose_decoy(gap: Gap, compass: Compass, edit rng: random.Rng) -> Pitch {
  claim compass.lowest <= result <= compass.highest
  claim if compass.highest - compass.lowest >= 3 { result != gap.from and result != gap.to }

  var best = compass.lowest, least_cost = Int.max_value()
  for pitch in compass.lowest..=compass.highest {
    invariant least_cost >= giveaway(best, gap, compass) or pitch == compass.lowest
    invariant every tried in compass.lowest..pitch {
      least_cost < giveaway(tried, gap, compass) + luck
    }

    cost = giveaway(pitch, gap, compass) + rng.below(luck)
    if cost < least_cost { (best, least_cost) = (pitch, cost) }
  }

  proof an_echo_loses(best, gap, compass)
  best
}

// Of four pitches in a row that include an echo, one is neither an echo nor the last decoy. That
// costs so much less that no luck can make up for it.
proof fn an_echo_loses(echo: Pitch, gap: Gap, compass: Compass) {
  require compass.lowest <= echo <= compass.highest
  claim if compass.highest - compass.lowest >= 3 and (echo == gap.from or echo == gap.to) {
    any other in compass.lowest..=compass.highest {
      giveaway(other, gap, compass) + luck <= giveaway(echo, gap, compass)
    }
  }

  if compass.highest - compass.lowest >= 3 and (echo == gap.from or echo == gap.to) {
    first = min(echo, compass.highest - 3)
    other = if is_fresh(first, gap) {
      first
    } else if is_fresh(first + 1, gap) {
      first + 1
    } else if is_fresh(first + 2, gap) {
      first + 2
    } else {
      first + 3
    }

    prove giveaway(other, gap, compass) + luck <= giveaway(echo, gap, compass)
  }
}

spec fn is_fresh(pitch: Int, gap: Gap) -> Bool {
  pitch != gap.from and pitch != gap.to and gap.last_decoy != pitch
}

// Chance adds up to this much to a cost, so that each seed gives different decoys.
const luck = 14

// The ear follows a line across this many semitones. A wider leap starts to split it in two.
const widest_smooth_step = 4

// How much a decoy would help the ear to find the tune.
fn giveaway(pitch: Pitch, gap: Gap, compass: Compass) -> Int {
  var cost = 0

  // An echo makes a real note stand out, and a pitch on the way to the next only smooths the real
  // step. Any other pitch makes the line take a wrong turn.
  if pitch == gap.from or pitch == gap.to {
    cost += 60
  } else if min(gap.from, gap.to) < pitch < max(gap.from, gap.to) {
    cost += 22
  }

  // A wrong turn is easier to believe if it stays in the tune's key.
  if not is_in_scale(pitch, compass.tonic) { cost += 14 }

  // Decoys that drone on one pitch, or keep their distance, are heard as a second voice.
  if gap.last_decoy == pitch { cost += 12 }
  nearest_step = min((pitch - gap.from).abs(), (pitch - gap.to).abs())
  cost += 4 * max(0, nearest_step - widest_smooth_step)

  // Going low where the tune is high, and high where it's low, flattens its outline.
  mirror_image = compass.lowest + compass.highest - (gap.from + gap.to) / 2
  cost + (pitch - mirror_image).abs()
}
