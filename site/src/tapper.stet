// A dialog in which the player taps out the rhythm, so that they needn't count beats.
import widgets/dialog
import ./editor
import ./rhythm { with_rhythm }
import ./sheet { Sheet }

pub view Tapper(sheet: Sheet, on.finish: Sheet, on.close) {
  var taps = List<Int>()

  // The dialog then stays open, so that a tap too many can't land on what's under it.
  live is_done = @taps.size > sheet.notes.size

  fn tap(time: F64) {
    if @is_done { return }
    if sheet.notes.get(@taps.size) is some(note) { editor.audition(note.pitch) }
    @taps.push(time.round().to_int() else panic("an event's time is finite"))
    if @is_done { on.finish(with_rhythm(sheet, @taps)) }
  }

  <dialog.Dialog aria-label="Tap the rhythm" on.close={on.close()}>
    <div class="stack">
      <p>"Sing the tune in your head, and tap once for each note. The space bar works too."</p>
      <Pad is_spent={@is_done} on.strike={tap(value)}/>
      <progress aria-label="Notes tapped" max={sheet.notes.size} value={@taps.size}></progress>
      <div class="row spread">
        <p class="muted">
          if @taps.size < sheet.notes.size { "{@taps.size} of {sheet.notes.size} notes" }
          <span role="status">
            if @taps.size == sheet.notes.size { "Tap once more to end the last note." }
            if @is_done { "The rhythm is set." }
          </span>
        </p>
        <button
          type="button"
          class={if @is_done { "primary" } else { "ghost" }}
          on.click={on.close()}
        >
          if @is_done { "Done" } else { "Cancel" }
        </button>
      </div>
    </div>
  </dialog.Dialog>
}

// A click comes only when a button is let go, so this reports the time at which it goes down.
view Pad(is_spent: Bool, on.strike: F64) {
  // A screen reader may click it with no pointer. Once one has been used, its clicks are left out.
  var has_pointer = false

  fn point(pointer: PointerEvent) {
    @has_pointer = true
    if pointer.button == 0 { on.strike(pointer.time_stamp) }
  }

  fn press(key: KeyEvent) {
    if key.key is not " " | "Enter" { return }
    key.prevent_default()
    if not key.repeat { on.strike(key.time_stamp) }
  }

  <button
    type="button"
    class="primary pad"
    autofocus
    aria-disabled={is_spent}
    on.pointerdown={point(event)}
    on.keydown={press(event)}
    on.keyup={if event.key == " " { event.prevent_default() }}
    on.click={if not @has_pointer { on.strike(event.time_stamp) }}
  >
    "Tap"
  </button>
}
