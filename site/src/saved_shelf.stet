// The player's shelf, which the browser keeps and all of its tabs share.
import storage
import ./sheet { Sheet }
import ./shelf { is_only_copy, newest_first, next_key }
import ./studio

// Each tune is a record of its own, so there's room for any number, and two tabs can add at once.
live shelf = storage.records<Sheet>("hidden-tune-shelf")

pub live tunes = newest_first(@shelf.all)
pub live has_loaded = not @shelf.is_loading

// Replaces the tune that's being written, once that's safe on the shelf. Returns false, and leaves
// the tune as it is, if it couldn't be put there.
pub fn shelve_and_open(opened: Sheet) -> Bool {
  // Even a song waits, since work that a crash took may be about to come back in its place.
  // `saved_set.add` says why the shelf can tell when that's over.
  await until @has_loaded

  // The tune may change while it's being shelved, here or in another tab.
  loop {
    studio.read_again()
    if not is_only_copy(studio.sheet, @shelf.all) { break }
    if not await shelve(studio.sheet) { return false }
  }

  studio.revise(opened)
  true
}

// Waits until the tune is on disk, and returns false if it can't be saved.
fn shelve(written: Sheet) -> Bool {
  id = next_key(@shelf.all, Clock.now(), Random.bytes(16))
  @shelf.set(id, written)
  await until @shelf.is_saved or @shelf.has_failed

  // In a browser that saves nothing at all, the shelf lasts as long as the editor would have.
  if @shelf.is_saved or (@shelf.is_unavailable and studio.has_failed_to_save) { return true }

  // A copy that's not on disk mustn't pass for one that is.
  @shelf.remove(id)
  false
}

pub fn remove(id: Str) { @shelf.remove(id) }
