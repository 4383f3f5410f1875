// The tune that the player is working on, and how it's hidden, which the browser keeps between
// visits.
import json { Json }
import storage
import ./plan { Plan, first_plan }
import ./puzzle { Puzzle }
import ./revisions { Field, Revisions }
import ./separation { Destination }
import ./sheet { Sheet, sheet_of }
import ./songbook { Song }
import ./tune { Tune }
import ./weave { Weave }

data Work {
  sheet: Sheet,
  seed: u16 = 1,
  destination: Destination = Destination {},
  plan: Plan = Plan {},
}

Work is Json

var history = Revisions()

// Earlier versions of the page saved here. It stands in until something is changed.
live earlier_work =
  storage.slot("hidden-tune", Work { sheet: sheet_of(Song.jacques), plan: first_plan })

// This area outlasts a browser that's killed, where the usual one can lose a minute of saves.
live work = storage.slot(
  "hidden-tune-work",
  @earlier_work.value,
  area: :unsent,
  on.outside_change: forget_stale_history(),
)

pub live sheet = @work.value.sheet
pub live seed = @work.value.seed
pub live destination = @work.value.destination
pub live plan = @work.value.plan
pub live weave = Tune.from_notes(@sheet.notes, @sheet.tempo).map(tune => Weave(tune, @seed))
pub live has_failed_to_save = @work.has_failed
pub live can_undo = @history.can_undo()
pub live can_redo = @history.can_redo()

// Takes in what another tab has saved, in case this one hasn't heard of it yet.
pub fn read_again() { @work.read_again() }

pub fn revise(revised: Sheet, field: Field? = none) {
  if revised == @sheet { return }
  @history.record(@sheet, revised, field)
  save(revised)
}

pub fn undo_revision() {
  if @history.undo(@sheet) is some(earlier) { save(earlier) }
}

pub fn redo_revision() {
  if @history.redo(@sheet) is some(later) { save(later) }
}

fn forget_stale_history() { @history.forget_if_stale(@sheet) }

fn save(revised: Sheet) { @work.change(it => it.sheet = revised) }

pub fn arrange(arranged: Plan) { @work.change(it => it.plan = arranged) }

pub fn reweave() { @work.change(it => it.seed = it.seed +% 1) }

pub fn send_decoys(chosen: Destination) { @work.change(it => it.destination = chosen) }

pub fn hide_as_in(puzzle: Puzzle) {
  @work.change(it => {
    it.seed = puzzle.seed
    it.destination = puzzle.destination
    it.plan = puzzle.plan
  })
}
