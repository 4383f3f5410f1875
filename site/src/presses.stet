// The rules for when a finger, a click or a computer's key writes a note.
//
// A finger writes when it's lifted, unless it has swiped, or went down to stop the page. A click,
// Enter, Space or a letter always writes. Notes are written in the order that their presses began,
// and a finger that's still down may turn out to be a swipe, so any press after it has to wait.
import ./tune { Pitch, lowest_key }

// A finger that moves this far is swiping. A browser says so only if it takes over to scroll.
const swipe_pixels = 20.0

// A page that's coasting to rest may go several frames without moving a pixel.
const settling_ms = 200.0

// When the page last moved, on the clock of an event's `time_stamp`.
pub data PageMovement { latest: F64? = none }

fn PageMovement.has_moved_since(self, time: F64) -> Bool {
  @latest is some(moved) and moved >= time
}

// A browser makes no click of a finger that stops the page, but does send its pointer events.
pub fn PageMovement.is_stopped_by(self, pointer: PointerEvent) -> Bool {
  pointer.touch and @has_moved_since(pointer.time_stamp - settling_ms)
}

// `x` and `y` are where it went down.
pub data Finger { id: Int, x: F64, y: F64 }

// `finger` is none once it's been lifted, and for a click or a computer's key.
pub data Press { pitch: Pitch, finger: Finger? = none }

pub type Presses {
  // Those that haven't been written yet, in the order that they began.
  waiting: List<Press> = [],

  // Whether the last pointer to let go of a key was a finger. Not every browser's click says so.
  was_touched: Bool = false,

  // When the latest finger went down.
  touched_at: F64 = 0.0,
}

pub fn Presses.new() -> Presses { Presses {} }

pub fn Presses.strike(edit self, pitch: Pitch) { @waiting.push(Press { pitch }) }

// A finger's own click would write its note again. Enter and Space make clicks that count as 0.
pub fn Presses.is_new_press(self, click: PointerEvent) -> Bool {
  click.click_count == 0 or not @was_touched
}

// Fingers that overlap make no clicks, so each is followed from when it goes down. `is_alone` is
// whether no other finger is down.
pub fn Presses.put_down(
  edit self,
  pointer: PointerEvent,
  pitch: Pitch,
  is_alone: Bool,
  page: PageMovement,
) {
  if not pointer.touch { return }
  @touched_at = pointer.time_stamp

  // A finger whose lifting went unheard mustn't hold up the rest.
  if is_alone { @waiting.retain(press => press.finger is none) }

  if page.is_stopped_by(pointer) { return }
  finger = Finger { id: pointer.id, x: pointer.client_x, y: pointer.client_y }
  @waiting.push(Press { pitch, finger })
}

pub fn Presses.is_swipe(self, pointer: PointerEvent) -> Bool {
  finger = @waiting.filter_map(press => press.finger).first_where(it => it.id == pointer.id)
    else return false
  max((pointer.client_x - finger.x).abs(), (pointer.client_y - finger.y).abs()) > swipe_pixels
}

pub fn Presses.lift(edit self, pointer: PointerEvent) {
  @was_touched = pointer.touch
  for edit press in @waiting {
    if press.finger?.id == pointer.id { press.finger = none }
  }
}

pub fn Presses.cancel(edit self, pointer: PointerEvent) {
  @waiting.retain(press => press.finger?.id != pointer.id)
}

pub fn Presses.cancel_all(edit self) { @waiting.clear() }

// Whether the latest finger's click could go to something that the page has moved under it, such as
// "Delete".
pub fn Presses.could_click_astray(self, page: PageMovement) -> Bool {
  page.has_moved_since(@touched_at)
}

// Removes the presses that can be written now, and returns them.
pub fn Presses.take_finished(edit self) -> List<Press> {
  // None is lost, repeated or moved.
  claim identical(result + @waiting, old @waiting)

  // A swipe is never written, and nothing waits longer than it has to.
  claim every press in result { press.finger is none }
  claim if @waiting.first() is some(next) { next.finger is not none }

  count = @waiting.find_where(press => press.finger is not none) else @waiting.size
  finished: List<Press> = @waiting[..count]
  @waiting.remove_range(0, count)
  finished
}

// The computer's keys, from the lowest pitch up, in the shape of a piano's.
const letters: List<Text> =
  "A W S E D F T G Y H U J K O L P".words().list().map(letter => "{letter}")

pub fn letter_of(pitch: Pitch) -> Text? { letters.get(pitch - lowest_key) }

// This goes by where a key is, so the shape is the same on any layout.
pub fn pitch_of_key(key: KeyEvent) -> Pitch? {
  if key.in_text_field or key.repeat or key.ctrl or key.meta or key.alt { return none }
  Pitch.of(lowest_key + try letters.find_where(letter => key.code == "Key{letter}"))
}
