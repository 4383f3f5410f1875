// Passes the piano's events to the rules in presses.stet, and writes the notes that they let
// through.
import browser
import ./editor
import ./presses { Presses, pitch_of_key }
import ./scrolling
import ./tune { Pitch }

// This belongs to the page, since a letter is heard wherever the focus is.
var pressed = Presses()

// Returns false if the key doesn't play a note.
pub fn press_letter(key: KeyEvent) -> Bool {
  strike(pitch_of_key(key) else return false)
  true
}

pub fn click(pointer: PointerEvent, pitch: Pitch) {
  if @pressed.is_new_press(pointer) { strike(pitch) }
}

pub fn put_down(pointer: PointerEvent, pitch: Pitch) {
  is_alone = browser.event_of(pointer.handle)?.as<browser.PointerEvent>()?.is_primary == true
  @pressed.put_down(pointer, pitch, is_alone, scrolling.movement)
}

pub fn follow(pointer: PointerEvent) {
  if @pressed.is_swipe(pointer) { cancel(pointer) }
}

pub fn lift(pointer: PointerEvent) {
  @pressed.lift(pointer)
  write_finished()
}

pub fn cancel(pointer: PointerEvent) {
  @pressed.cancel(pointer)
  write_finished()
}

pub fn cancel_all() { @pressed.cancel_all() }

pub fn could_click_astray() -> Bool { @pressed.could_click_astray(scrolling.movement) }

fn strike(pitch: Pitch) {
  @pressed.strike(pitch)
  write_finished()
}

fn write_finished() {
  for press in @pressed.take_finished() { editor.add_note(press.pitch) }
}
