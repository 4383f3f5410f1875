// The earlier and later forms of the tune that Undo and Redo lead to.
import extra/undo
import ./sheet { Sheet }

// Several changes in a row to one of these fields are undone together.
pub type Field = title | tempo

pub type Revisions {
  history: undo.History<Sheet>,
  last_field: Field? = none,

  // The sheet that the history leads up to.
  latest: Sheet? = none,
}

pub fn Revisions.new() -> Revisions { Revisions { history: undo.History<Sheet>.new() } }

pub fn Revisions.can_undo(self) -> Bool { @history.can_undo() }

pub fn Revisions.can_redo(self) -> Bool { @history.can_redo() }

pub fn Revisions.record(edit self, current: Sheet, revised: Sheet, field: Field?) {
  if field is none or field != @last_field { @history.record(current) }
  @arrive_at(revised, field)
}

// These two return the sheet to go to, or none if there isn't one.
pub fn Revisions.undo(edit self, take sheet: Sheet) -> Sheet? {
  if not @history.undo(edit sheet) { return none }
  @arrive_at(sheet, none)
  sheet
}

pub fn Revisions.redo(edit self, take sheet: Sheet) -> Sheet? {
  if not @history.redo(edit sheet) { return none }
  @arrive_at(sheet, none)
  sheet
}

// Undo would erase a tune that another tab has written.
pub fn Revisions.forget_if_stale(edit self, current: Sheet) {
  if @latest == current { return }
  @history.clear()
  @last_field = none
}

fn Revisions.arrive_at(edit self, sheet: Sheet, field: Field?) {
  @last_field = field
  @latest = sheet
}
