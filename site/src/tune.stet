// A tune, as its player entered it.
import json { Json }

pub const lowest_key = 60
pub const highest_key = 84
pub const fewest_notes = 4
pub const most_notes = 48
pub const slowest_tempo = 80
pub const fastest_tempo = 240

// A MIDI note number on the page's keyboard, which has the two octaves above middle C.
pub type Pitch = Int where lowest_key <= it <= highest_key

// The time from the start of a note to the start of the next, in half beats.
pub type Length = Int where 1 <= it <= 8

// Beats a minute.
pub type Tempo = Int where slowest_tempo <= it <= fastest_tempo

pub data Note { pitch: Pitch, length: Length }
Note is Json

pub data Tune { notes: List<Note>, tempo: Tempo } where fewest_notes <= notes.size <= most_notes
Tune is Json

// Returns none if there are too few notes or too many.
pub fn Tune.from_notes(notes: [Note], tempo: Tempo) -> Tune? {
  claim (result is none) == (notes.size < fewest_notes or notes.size > most_notes)
  claim if result is some(tune) { tune.notes == notes and tune.tempo == tempo }

  if notes.size < fewest_notes or notes.size > most_notes { return none }
  Tune { notes, tempo }
}

pub fn Tune.lowest(self) -> Pitch {
  claim every note in @notes { result <= note.pitch }
  claim any note in @notes { result == note.pitch }

  @notes.min_by(note => note.pitch)?.pitch else panic("a tune has notes")
}

pub fn Tune.highest(self) -> Pitch {
  claim every note in @notes { result >= note.pitch }
  claim any note in @notes { result == note.pitch }

  @notes.max_by(note => note.pitch)?.pitch else panic("a tune has notes")
}

// The tune is played in a loop, so the first note follows the last.
pub fn Tune.pitch_after(self, at: Size) -> Pitch {
  @notes[if at + 1 < @notes.size { at + 1 } else { 0 }].pitch
}

const letters: List<Text> = ["C", "C♯", "D", "D♯", "E", "F", "F♯", "G", "G♯", "A", "A♯", "B"]

// Gives a name such as "C4", which is middle C.
pub fn pitch_name(pitch: Pitch) -> Text { "{letters[pitch % 12]}{pitch / 12 - 1}" }

pub fn is_black_key(pitch: Int) -> Bool { pitch.floor_mod(12) is 1 | 3 | 6 | 8 | 10 }

// Gives a number of beats, such as "1½".
pub fn length_name(length: Length) -> Text {
  if length == 1 { return "½" }
  if length % 2 == 0 { "{length / 2}" } else { "{length / 2}½" }
}

expect [60, 70, 84].map(pitch => pitch_name(pitch)) == ["C4", "A♯4", "C6"]
expect [1, 2, 3, 8].map(length => length_name(length)) == ["½", "1", "1½", "4"]
