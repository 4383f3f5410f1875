// Where the next note will go, and the commands that change the notes.
import widgets/shortcuts
import widgets/toasts
import ./mix { Sound }
import ./puzzle { Puzzle }
import ./saved_shelf
import ./sheet { Nudge, Sheet, nudged }
import ./speaker { Speaker }
import ./studio
import ./tune { Note, Pitch, most_notes }

// While this is none, the cursor stays at the end.
var placed_cursor: Size? = none

// The number of notes before the cursor. The last of those is the selected one.
pub live cursor: Size = min(@placed_cursor else most_notes, studio.sheet.notes.size)
pub live selected: Note? = studio.sheet.notes[..@cursor].last()

pub fn move_cursor(to: Int) {
  @placed_cursor = if to >= studio.sheet.notes.size { none } else { max(to, 0) }
}

pub fn audition(pitch: Pitch) {
  if Speaker.wake() {
    Speaker.play_aside(Sound { pitch, milliseconds: 300 }, Speaker.now())
  }
}

// A tune from the set brings its puzzle's decoys and reveal with it.
pub action start_from(sheet: Sheet, hidden_as: Puzzle? = none) {
  queue if running

  if await saved_shelf.shelve_and_open(sheet) {
    @placed_cursor = none
    if hidden_as is some(puzzle) { studio.hide_as_in(puzzle) }
  } else {
    toasts.show("This browser couldn’t save your tune, so it hasn’t been replaced.", kind: :error)
  }
}

pub fn add_note(pitch: Pitch) {
  audition(pitch)
  at = @cursor
  var sheet = copy studio.sheet
  if not sheet.insert(at, pitch) {
    return toasts.show("A tune can have {most_notes} notes at most.")
  }

  studio.revise(sheet)
  move_cursor(at + 1)
}

pub fn replace_selected(note: Note) {
  if @selected is none { return }
  var sheet = copy studio.sheet
  sheet.notes[@cursor - 1] = note
  studio.revise(sheet)
}

fn remove_selected() {
  at = @cursor - 1
  var sheet = copy studio.sheet
  sheet.remove(at)
  studio.revise(sheet)
  move_cursor(at)
}

fn after_nudge(nudge: Nudge) -> Note? { nudged(try @selected, nudge) }

pub type Command = nudge(Nudge) | previous | next | delete | undo | redo | clear

pub fn can_run(command: Command) -> Bool {
  match command {
    :nudge(nudge) => after_nudge(nudge) is not none
    :previous | :delete => @cursor > 0
    :next => @cursor < studio.sheet.notes.size
    :undo => studio.can_undo
    :redo => studio.can_redo
    :clear => not studio.sheet.notes.is_empty()
  }
}

pub fn run(command: Command) {
  if not can_run(command) { return }
  match command {
    :nudge(nudge) => replace_selected(after_nudge(nudge) else return)
    :previous => move_cursor(@cursor - 1)
    :next => move_cursor(@cursor + 1)
    :delete => remove_selected()
    :undo => studio.undo_revision()
    :redo => studio.redo_revision()
    :clear => start_from(Sheet {})
  }

  if (command is :nudge(_) | :previous | :next) and @selected is some(note) { audition(note.pitch) }
}

pub const shortcut_list: List<shortcuts.Command<Command>> = [
  shortcuts.Command { id: :previous, label: "Previous note", keys: "left" },
  shortcuts.Command { id: :next, label: "Next note", keys: "right" },
  shortcuts.Command { id: :nudge(:higher), label: "Higher", keys: "up" },
  shortcuts.Command { id: :nudge(:lower), label: "Lower", keys: "down" },
  shortcuts.Command { id: :nudge(:shorter), label: "Shorter", keys: "shift+left" },
  shortcuts.Command { id: :nudge(:longer), label: "Longer", keys: "shift+right" },
  shortcuts.Command { id: :delete, label: "Delete", keys: "backspace" },
  shortcuts.Command { id: :delete, label: "Delete", keys: "delete" },
  shortcuts.Command { id: :undo, label: "Undo", keys: "mod+z" },
  shortcuts.Command { id: :redo, label: "Redo", keys: "mod+shift+z" },
]
