// A tune that's being written, which may not have enough notes yet.
import json { Json }
import ./songbook { Song }
import ./tune { Length, Note, Pitch, Tempo, most_notes }

// A field counts characters, and each can take several bytes.
pub const most_title_characters = 60
pub type Title = Text where it.size <= 4 * most_title_characters

pub data Sheet {
  title: Title = "",
  is_title_typed: Bool = false,  // This is false if the title came with a borrowed song.
  notes: List<Note> = [],
  tempo: Tempo = 180,
} where notes.size <= most_notes

Sheet is Json

pub fn sheet_of(song: Song) -> Sheet {
  Sheet { title: song.title, notes: song.tune().notes, tempo: song.tempo }
}

// Adds a note of one beat. Returns false if the sheet is full.
pub fn Sheet.insert(edit self, at: Size, pitch: Pitch) -> Bool {
  claim result == (old @notes.size < 48)
  claim if result {
    @notes == (old @notes)[..at] + [Note { pitch, length: 2 }] + (old @notes)[at..]
  } else {
    @notes == old @notes
  }

  claim identical(self, Sheet { ..old self, notes: @notes })

  if @notes.size == most_notes { return false }
  @notes.insert(at, Note { pitch, length: 2 })
  true
}

pub fn Sheet.remove(edit self, at: Size) {
  claim @notes == (old @notes).without(at) and @tempo == old @tempo
  claim @is_title_typed == old @is_title_typed

  // A name that the player typed is never lost. Only a song's goes, and only with its last note.
  claim if @title != old @title {
    not @is_title_typed and @notes.is_empty() and any song: Song { song.title == old @title }
  }

  _ = @notes.remove(at)

  // Otherwise the song's name would be taken for the answer to whatever is written next.
  is_borrowed = not @is_title_typed and Song.all.any(song => song.title == @title)
  if @notes.is_empty() and is_borrowed { @title = "" }
}

pub table Nudge | label: Str | semitones: Int | half_beats: Int {
  lower         | "Lower"    | -1             | 0
  higher        | "Higher"   | 1              | 0
  shorter       | "Shorter"  | 0              | -1
  longer        | "Longer"   | 0              | 1
}

// Returns none if the note can go no further that way.
pub fn nudged(note: Note, nudge: Nudge) -> Note? {
  Note {
    pitch: try Pitch.of(note.pitch + nudge.semitones),
    length: try Length.of(note.length + nudge.half_beats),
  }
}
