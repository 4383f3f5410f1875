// The tunes that the player has written and then replaced. Each is under a key that sorts after
// those of the older ones.
import uuid
import ./sheet { Sheet, sheet_of }
import ./songbook { Song }

pub data Shelved { key id: Text, sheet: Sheet }

pub fn is_same_tune(first: Sheet, second: Sheet) -> Bool {
  first.title == second.title and first.notes == second.notes and first.tempo == second.tempo
}

// Whether a tune would be lost if it were replaced.
pub fn is_only_copy(sheet: Sheet, shelf: Map<Text, Sheet>) -> Bool {
  // Nothing but an exact copy can stand in for a tune, however short it is and whatever its name.
  spec written = (sheet.title, sheet.notes, sheet.tempo)
  spec is_a_song = any song: Song { (song.title, song.tune().notes, song.tempo) == written }
  spec is_shelved = any _, kept in shelf { (kept.title, kept.notes, kept.tempo) == written }
  claim result == (sheet.notes.size > 0 and not is_a_song and not is_shelved)

  not sheet.notes.is_empty()
    and not Song.all.any(song => is_same_tune(sheet_of(song), sheet))
    and not shelf.any((_, kept) => is_same_tune(kept, sheet))
}

// The new key comes last even if the clock has been set back.
pub fn next_key(shelf: Map<Text, Sheet>, now: Moment, random: [u8]) -> Text {
  require random.size >= 16

  newest = shelf.keys().max() else ""
  "{uuid.v7_after(uuid.parse(newest), now, random)}"
}

pub fn newest_first(shelf: Map<Text, Sheet>) -> List<Shelved> {
  shelf.map((id, sheet) => Shelved { id, sheet }).sorted_by(tune => tune.id).reversed()
}
