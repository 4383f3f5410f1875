// A dialog in which the player taps out the rhythm, so that they needn't count beats.
import widgets/dialog
import ./editor
import ./rhythm { with_rhythm }
import ./sheet { Sheet }

pub view Tapper(sheet: Sheet, on.finish: Sheet, on.close) {
  var taps = List<Int>()

  fn tap() {
    if sheet.notes.get(@taps.size) is some(note) { editor.audition(note.pitch) }
    @taps.push(Clock.now().ms())
    if @taps.size > sheet.notes.size {
      on.finish(with_rhythm(sheet, @taps))
      on.close()
    }
  }

  <dialog.Dialog aria-label="Tap the rhythm" on.close={on.close()}>
    <div class="stack">
      <p>"Sing the tune in your head, and tap once for each note. The space bar works too."</p>
      <button type="button" class="primary pad" autofocus on.click={tap()}>"Tap"</button>
      <progress aria-label="Notes tapped" max={sheet.notes.size} value={@taps.size}></progress>
      <div class="row spread">
        <p class="muted">
          if @taps.size < sheet.notes.size {
            "{@taps.size} of {sheet.notes.size} notes"
          } else {
            "Tap once more to end the last note."
          }
        </p>
        <button type="button" class="ghost" on.click={on.close()}>"Cancel"</button>
      </div>
    </div>
  </dialog.Dialog>
}
