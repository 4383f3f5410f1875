// How far the decoys have been moved away from the tune, and where to.
import json { Json }

pub type Percent = Int where 0 <= it <= 100

// The three ways in which the ear can tell two streams apart.
pub table Cue | label: Str {
  pitch       | "Pitch"
  tone        | "Tone"
  position    | "Position"
}

pub data Separation { pitch: Percent = 0, tone: Percent = 0, position: Percent = 0 }

pub const concealed = Separation {}

pub fn Separation.by(self, cue: Cue) -> edit Percent {
  match cue {
    :pitch => @pitch
    :tone => @tone
    :position => @position
  }
}

pub type Direction = higher | lower
pub type Instrument = pluck | reed | bell
pub type Side = left | right

// Where the decoys go as each cue moves them away.
pub data Destination {
  direction: Direction = :higher,
  instrument: Instrument = :pluck,
  side: Side = :right,
}

Direction is Json
Instrument is Json
Side is Json
Destination is Json

const widest_shift = 24

// The number of semitones that the decoys move. It's rounded up, so that any separation is heard.
pub fn semitones(percent: Percent) -> Int {
  claim 0 <= result <= widest_shift and (result == 0) == (percent == 0)

  (percent * widest_shift + 99) / 100
}

// Says where one cue has put the decoys, as in "7 semitones higher".
pub fn describe(cue: Cue, percent: Percent, destination: Destination) -> Text {
  match cue {
    :pitch if percent == 0 => "same register"
    :tone if percent == 0 => "same instrument"
    :position if percent == 0 => "same place"
    :pitch => "{semitones(percent).with_noun("semitone", "semitones")} {destination.direction.name}"
    :tone => "{percent}% {destination.instrument.name}"
    :position => "{percent}% {destination.side.name}"
  }
}

expect [0, 1, 50, 100].map(percent => semitones(percent)) == [0, 1, 12, 24]
