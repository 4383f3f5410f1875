// The player's set, which the browser keeps and all of its tabs share.
import storage
import ./puzzle { Puzzle }
import ./saved_shelf
import ./tune_set { Addition, TuneSet }

live tune_set = storage.slot("hidden-tune-set", TuneSet(), area: :unsent)

pub live puzzles = @tune_set.value.puzzles

pub fn add(puzzle: Puzzle, may_replace: Bool) -> Addition {
  // A set that a crash took is put back from IndexedDB a moment after the page opens, and adding to
  // it before then would lose it. A slot doesn't say when that's over. But the shelf is read from
  // IndexedDB too, and that read ends later, so once the shelf has loaded the set is back. Stet's
  // guides don't promise that order, so test/sets.py checks it.
  await until saved_shelf.has_loaded

  @tune_set.change(it => it.add(puzzle, may_replace))
}

pub fn move(title: Str, to: Size) { @tune_set.change(it => it.move(title, to)) }

pub fn remove(title: Str) { @tune_set.change(it => it.remove(title)) }
