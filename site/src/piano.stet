// A keyboard to play notes on, which the computer's own keys can play too.
import browser
import ./editor
import ./presses { Finger, Press, take_finished }
import ./scrolling { has_moved_since, stops_the_page }
import ./tune { Pitch, highest_key, is_black_key, lowest_key, pitch_name }

// The computer's keys, from the lowest pitch up, in the shape of a piano's.
const letters: List<Text> =
  "A W S E D F T G Y H U J K O L P".words().list().map(letter => "{letter}")

// This goes by where a key is, so the shape is the same on any layout.
pub fn pitch_of_key(key: KeyEvent) -> Pitch? {
  if key.in_text_field or key.repeat or key.ctrl or key.meta or key.alt { return none }
  Pitch.of(lowest_key + try letters.find_where(letter => key.code == "Key{letter}"))
}

// A finger that moves this far is swiping. A browser says so only if it takes over to scroll.
const swipe_pixels = 20.0

var waiting = List<Press>()

// Whether the last pointer to let go of a key was a finger. Not every browser's click says so.
var was_touched = false

// When the latest finger went down.
var touched_at = 0.0

pub fn strike(pitch: Pitch) {
  @waiting.push(Press { pitch })
  write_finished()
}

fn write_finished() {
  for press in take_finished(edit @waiting) { editor.add_note(press.pitch) }
}

// Fingers that overlap make no clicks, so each is followed from when it goes down.
fn put_down(pointer: PointerEvent, pitch: Pitch) {
  if not pointer.touch { return }
  @touched_at = pointer.time_stamp

  // No other finger is down, so one whose lifting went unheard mustn't hold up the rest.
  if browser.event_of(pointer.handle)?.as<browser.PointerEvent>()?.is_primary == true {
    @waiting.retain(press => press.finger is none)
  }

  if stops_the_page(pointer) { return }
  finger = Finger { id: pointer.id, x: pointer.client_x, y: pointer.client_y }
  @waiting.push(Press { pitch, finger })
}

fn follow(pointer: PointerEvent) {
  finger =
    @waiting.filter_map(press => press.finger).first_where(it => it.id == pointer.id) else return
  moved = max((pointer.client_x - finger.x).abs(), (pointer.client_y - finger.y).abs())
  if moved > swipe_pixels { cancel(pointer) }
}

fn lift(pointer: PointerEvent) {
  @was_touched = pointer.touch
  for edit press in @waiting {
    if press.finger?.id == pointer.id { press.finger = none }
  }

  write_finished()
}

fn cancel(pointer: PointerEvent) {
  @waiting.retain(press => press.finger?.id != pointer.id)
  write_finished()
}

// A finger's own click would write its note again. Enter and Space make clicks that count as 0.
fn click(pointer: PointerEvent, pitch: Pitch) {
  if pointer.click_count == 0 or not @was_touched { strike(pitch) }
}

pub view Piano() {
  // A finger may have been down when this screen was last left.
  task forget_presses { @waiting.clear() }

  <div
    class="piano"
    role="group"
    aria-label="Piano"
    on.pointermove={follow(event)}
    on.pointerup={lift(event)}
    on.pointercancel={cancel(event)}
    // The finger's click would go to whatever the page has moved under it, such as "Delete".
    on.touchend={if has_moved_since(@touched_at) { event.prevent_default() }}
  >
    <Octave from={lowest_key} to={lowest_key + 11}/>
    <Octave from={lowest_key + 12} to={highest_key}/>
  </div>
}

view Octave(from: Pitch, to: Pitch) {
  <div class="octave">
    for pitch in from..=to {
      <button
        type="button"
        class="plain"
        class.black={is_black_key(pitch)}
        aria-label={pitch_name(pitch)}
        on.pointerdown={put_down(event, pitch)}
        on.click={click(event, pitch)}
      >
        <span class="letter">{letters.get(pitch - lowest_key) else ""}</span>
        if not is_black_key(pitch) { <span>{pitch_name(pitch)}</span> }
      </button>
    }
  </div>
}
