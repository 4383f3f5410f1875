// Draws the notes that are being written, from left to right. One can be picked, or dragged to
// another pitch.
import browser
import ./editor
import ./scrolling
import ./tune { Note, Pitch, highest_key, length_name, lowest_key, pitch_name }

const semitone_pixels = 6
const pixels_beside_cursor = 80

// This is a port so that a test can do without it, since measuring needs a real browser.
pub port Scroller {
  show_cursor()
}

pub data MeasuredScroller {}

pub MeasuredScroller is Scroller {
  // Only the notes scroll. `scroll_into_view` would move the page too, and the piano with it.
  fn show_cursor(self) {
    roll = document.element("div#roll")
    cursor = document.element("span#cursor").offset_left
    least = F64(cursor + pixels_beside_cursor - roll.client_width)
    most = F64(cursor - pixels_beside_cursor)
    roll.scroll_left = min(max(roll.scroll_left, least), most)
  }
}

// This scrolls nothing, so the piano stays where it is.
pub fn focus_roll() { document.element("div#roll").focus(prevent_scroll: true) }

// A drag changes the tune only when it's let go.
data Drag { at: Size, start_y: F64, pitch: Pitch }

pub view Roll(notes: [Note], sounding: Int?) {
  var drag: Drag? = none

  fn pick(at: Size) {
    editor.move_cursor(at + 1)
    editor.audition(notes[at].pitch)
  }

  fn follow(y: F64) {
    held = @drag else return
    note = notes.get(held.at) else return
    reached = F64(note.pitch) + (held.start_y - y) / F64(semitone_pixels)
    pitch: Pitch = reached.round().to_int_clamped(lowest_key, highest_key)
    if pitch != held.pitch { editor.audition(pitch) }
    @drag = Drag { ..held, pitch }
  }

  fn let_go() {
    held = @drag.take() else return
    note = notes.get(held.at) else return
    editor.move_cursor(held.at + 1)
    editor.replace_selected(Note { ..note, pitch: held.pitch })
  }

  task keep_in_view {
    restart on editor.cursor

    await next_draw()
    Scroller.show_cursor()
  }

  <div class="roll" id="roll" role="group" aria-label="Notes" tabindex="-1">
    if editor.cursor == 0 { <span id="cursor"></span> }
    if notes.is_empty() { <p class="muted">"Play a key to write the first note."</p> }
    for at, note in notes key at {
      pitch = if @drag is some(held) and held.at == at { held.pitch } else { note.pitch }
      <button
        type="button"
        class="plain column"
        class.sounding={sounding == at}
        aria-label="Note {at + 1}: {pitch_name(note.pitch)}, length {length_name(note.length)}"
        aria-pressed={editor.cursor == at + 1}
        style.--length={note.length}
        on.click={pick(at)}
      >
        <span
          class="note"
          style.bottom="{(pitch - lowest_key) * semitone_pixels}px"
          on.pointerdown={
            if event.button == 0 and not scrolling.movement.is_stopped_by(event) {
              @drag = Drag { at, start_y: event.client_y, pitch: note.pitch }
            }
          }
          on.pointermove={follow(event.client_y)}
          on.pointerup={let_go()}
          on.pointercancel={@drag = none}
        >
          {pitch_name(pitch)}
        </span>
      </button>
      if editor.cursor == at + 1 { <span id="cursor"></span> }
    }
  </div>
}
