// Tunes to start from, which most people know and nobody owns.
import ./tune { Length, Note, Pitch, Tempo, Tune, highest_key, lowest_key, pitch_name }

pub table Song | title: Str                       | tempo: Tempo {
  jacques      | "Frère Jacques"                  | 170
  twinkle      | "Twinkle, Twinkle, Little Star"  | 190
  joy          | "Ode to Joy"                     | 180
  birthday     | "Happy Birthday"                 | 140
  lamb         | "Mary Had a Little Lamb"         | 190
  bells        | "Jingle Bells"                   | 200
  saints       | "When the Saints Go Marching In" | 220
  macdonald    | "Old MacDonald"                  | 190
}

table notation(song: Song) -> Str {
  :jacques   => "F4 G4 A4 F4 F4 G4 A4 F4 A4 A♯4 C5:4 A4 A♯4 C5:4"
  :twinkle   => "C4 C4 G4 G4 A4 A4 G4:4 F4 F4 E4 E4 D4 D4 C4:4"
  :joy       => "B4 B4 C5 D5 D5 C5 B4 A4 G4 G4 A4 B4 B4:3 A4:1 A4:4"
  :birthday  => "D4:1 D4:1 E4 D4 G4 F♯4:4 D4:1 D4:1 E4 D4 A4 G4:4"
  :lamb      => "B4 A4 G4 A4 B4 B4 B4:4 A4 A4 A4:4 B4 D5 D5:4"
  :bells     => "A4 A4 A4:4 A4 A4 A4:4 A4 C5 F4:3 G4:1 A4:8"
  :saints    => "C4 E4 F4 G4:8 C4 E4 F4 G4:8 C4 E4 F4 G4:4 E4:4 C4:4 E4:4 D4:8"
  :macdonald => "G4 G4 G4 D4 E4 E4 D4:4 B4 B4 A4 A4 G4:6 D4"
}

pub fn Song.tune(self) -> Tune { Tune { notes: read_notes(notation(self)), tempo: @tempo } }

// Reads notes that are written in the source. Each lasts a beat, unless it gives its half beats
// after a colon.
pub fn read_notes(text: Str) -> List<Note> {
  text.words().list().map(word => read_note(word) else panic("a note is misspelled"))
}

fn read_note(word: Str) -> Note? {
  (name, halves) = word.cut(':')
  length = try Length.of(try (halves else "2").to_int())
  for pitch in lowest_key..=highest_key {
    if pitch_name(pitch) == name { return Note { pitch, length } }
  }

  none
}

expect read_notes("C4 A♯4:3") == [Note { pitch: 60, length: 2 }, Note { pitch: 70, length: 3 }]
expect Song.all.map(song => song.tune().notes.size) == [14, 14, 15, 12, 13, 11, 16, 13]
