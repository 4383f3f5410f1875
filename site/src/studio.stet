// What the player has made so far, which the browser keeps between visits.
import json { Json }
import storage
import extra/undo
import ./plan { Plan, first_plan }
import ./puzzle { Puzzle }
import ./separation { Destination }
import ./sheet { Sheet, sheet_of }
import ./shelf { is_only_copy, newest_first, next_key }
import ./songbook { Song }
import ./tune { Tune }
import ./tune_set { Addition, TuneSet }
import ./weave { Weave }

data Work {
  sheet: Sheet,
  seed: u16 = 1,
  destination: Destination = Destination {},
  plan: Plan = Plan {},
}

Work is Json

// Several changes in a row to one of these fields are undone together.
pub type Field = title | tempo

var history = undo.History<Sheet>.new()
var last_field: Field? = none

// The sheet that the history leads up to.
var last_saved: Sheet? = none

// Earlier versions of the page saved here. It stands in until something is changed.
live earlier_work =
  storage.slot("hidden-tune", Work { sheet: sheet_of(Song.jacques), plan: first_plan })

// This area outlasts a browser that's killed, where the usual one can lose a minute of saves.
live work = storage.slot(
  "hidden-tune-work",
  @earlier_work.value,
  area: :unsent,
  on.outside_change: forget_stale_history(),
)

// Each tune is a record of its own, so there's room for any number, and two tabs can add at once.
live shelf = storage.records<Sheet>("hidden-tune-shelf")

live tune_set = storage.slot("hidden-tune-set", TuneSet(), area: :unsent)

pub live set_puzzles = @tune_set.value.puzzles
pub live shelved = newest_first(@shelf.all)
pub live sheet = @work.value.sheet
pub live seed = @work.value.seed
pub live destination = @work.value.destination
pub live plan = @work.value.plan
pub live weave = Tune.from_notes(@sheet.notes, @sheet.tempo).map(tune => Weave(tune, @seed))
pub live can_undo = @history.can_undo()
pub live can_redo = @history.can_redo()

pub fn revise(revised: Sheet, field: Field? = none) {
  if revised == @sheet { return }
  if field is none or field != @last_field { @history.record(@sheet) }
  save(revised, field)
}

// Replaces the tune that's being written, once that's safe on the shelf. Returns false, and leaves
// the tune as it is, if it couldn't be put there.
pub fn open(opened: Sheet) -> Bool {
  // Even a song waits, since work that a crash took may be about to come back in its place.
  await until not @shelf.is_loading

  // The tune may change while it's being shelved, here or in another tab.
  loop {
    @work.read_again()
    if not is_only_copy(@sheet, @shelf.all) { break }
    if not await shelve(@sheet) { return false }
  }

  revise(opened)
  true
}

// Waits until the tune is on disk, and returns false if it can't be saved.
fn shelve(written: Sheet) -> Bool {
  id = next_key(@shelf.all, Clock.now(), Random.bytes(16))
  @shelf.set(id, written)
  await until @shelf.is_saved or @shelf.has_failed

  // In a browser that saves nothing at all, the shelf lasts as long as the editor would have.
  if @shelf.is_saved or (@shelf.is_unavailable and @work.has_failed) { return true }

  // A copy that's not on disk mustn't pass for one that is.
  @shelf.remove(id)
  false
}

pub fn remove_shelved(id: Str) { @shelf.remove(id) }

pub fn add_to_set(puzzle: Puzzle, may_replace: Bool) -> Addition {
  // As in `open`, a set that a crash took may be about to come back.
  await until not @shelf.is_loading

  @tune_set.change(it => it.add(puzzle, may_replace))
}

pub fn move_in_set(title: Str, to: Size) { @tune_set.change(it => it.move(title, to)) }

pub fn remove_from_set(title: Str) { @tune_set.change(it => it.remove(title)) }

pub fn undo_revision() {
  var revised = copy @sheet
  if @history.undo(edit revised) { save(revised, none) }
}

pub fn redo_revision() {
  var revised = copy @sheet
  if @history.redo(edit revised) { save(revised, none) }
}

fn save(revised: Sheet, field: Field?) {
  @last_field = field
  @last_saved = revised
  @work.change(it => it.sheet = revised)
}

// Undo would erase a tune that another tab has written.
fn forget_stale_history() {
  if @last_saved == @sheet { return }
  @history.clear()
  @last_field = none
}

pub fn arrange(arranged: Plan) { @work.change(it => it.plan = arranged) }

pub fn reweave() { @work.change(it => it.seed = it.seed +% 1) }

pub fn send_decoys(chosen: Destination) { @work.change(it => it.destination = chosen) }

pub fn hide_as_in(puzzle: Puzzle) {
  @work.change(it => {
    it.seed = puzzle.seed
    it.destination = puzzle.destination
    it.plan = puzzle.plan
  })
}
