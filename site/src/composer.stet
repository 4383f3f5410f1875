// The notes of the tune, the piano that adds to them, and the buttons that change them.
import icons { Icon }
import widgets/shortcuts
import ./editor { Command }
import ./keyboard
import ./piano { Piano }
import ./player { player, wake_speaker }
import ./roll { Roll, focus_roll }
import ./sheet { Nudge }
import ./studio
import ./tapper { Tapper }
import ./tune { fewest_notes, length_name, most_notes, pitch_name }
import ./weave { Weave, is_narrow }

// The page's outermost element has to call this while the composer shows, since only that hears a
// key wherever the focus is.
pub fn play_letter(key: KeyEvent) {
  // The arrow keys then go to the new note, and not to the tabs or the tempo.
  if keyboard.press_letter(key) { focus_roll() }
}

pub view Composer() {
  var listener = shortcuts.Listener()
  var sounding: Int? = none
  var is_tapping = false

  fn press(key: KeyEvent) {
    editor.run(@listener.press(key, editor.shortcut_list) else return)
  }

  // A phone allows sound after a click, but not when a finger first touches the pad.
  fn start_tapping() {
    _ = wake_speaker()
    @is_tapping = true
  }

  <section class="panel composer" aria-label="The tune" on.keydown={press(event)}>
    <div class="row">
      if studio.weave is some(weave) and not @is_tapping {
        <Playback weave={weave} sounding={edit @sounding}/>
      } else {
        <button class="small" disabled><Icon name={icons.play}/>"Hear it"</button>
      }
      <button class="small" disabled={studio.weave is none} on.click={start_tapping()}>
        "Tap the rhythm"
      </button>
      <p class="muted" role="status">
        <Steady longest={narrow_warning(most_notes)}>{summary()}</Steady>
      </p>
      <div class="tools end">
        <Tool command={:undo}>"Undo"</Tool>
        <Tool command={:redo}>"Redo"</Tool>
        <Tool command={:clear}>"Start afresh"</Tool>
      </div>
    </div>
    <Roll
      notes={studio.sheet.notes}
      sounding={if studio.weave is none or @is_tapping { none } else { @sounding }}
    />
    <NoteTools/>
    <Piano/>
  </section>

  // If another tab changes the number of notes, the key starts the tapping over.
  if @is_tapping and studio.weave is not none {
    <Tapper
      key={studio.sheet.notes.size}
      sheet={studio.sheet}
      on.finish={studio.revise(value)}
      on.close={@is_tapping = false}
    />
  }
}

view NoteTools() {
  <div class="row">
    <div class="tools">
      <Tool command={:previous} aria-label="Previous note"><Icon name={icons.chevron_left}/></Tool>
      <output><Steady longest="G♯4, 3½ beats">{selection()}</Steady></output>
      <Tool command={:next} aria-label="Next note"><Icon name={icons.chevron_right}/></Tool>
      <Tool command={:delete}>"Delete"</Tool>
    </div>
    <div class="tools">
      for nudge in Nudge.all { <Tool command={:nudge(nudge)}>{nudge.label}</Tool> }
    </div>
    <small class="muted end wide-only">"← → pick a note · ↑ ↓ pitch · Shift ← → length"</small>
  </div>
}

fn summary() -> Text {
  count = studio.sheet.notes.size
  weave = studio.weave
    else return "Add at least {(fewest_notes - count).with_noun("more note", "more notes")}."
  if is_narrow(weave.tune) { return narrow_warning(count) }
  "{count} notes"
}

fn narrow_warning(count: Int) -> Text {
  "{count} notes, too close in pitch for decoys to hide them well"
}

fn selection() -> Text {
  note = editor.selected else return "At the start"
  "{pitch_name(note.pitch)}, {length_name(note.length)} {if note.length > 2 { "beats" } else { "beat" }}"
}

// Takes the room of `longest`, whatever it shows. Any words above the piano that can change go in
// one of these, or their row might wrap another way, and move the keys from under a finger.
view Steady(longest: Str, children: view()) {
  <span class="steady" data-longest={longest}><span>children()</span></span>
}

view Tool(command: Command, children: view(), ...button) {
  <button
    type="button"
    class="small"
    disabled={not editor.can_run(command)}
    on.click={editor.run(command)}
    ...
  >
    children()
  </button>
}

// Plays the tune with no decoys, and keeps `sounding` at the note that's being heard.
view Playback(weave: Weave, edit sounding: Int?) {
  live looper = player(weave, studio.destination, :tune_alone)

  task report {
    restart on @looper.lit

    @sounding = @looper.lit.map(step => step / 2)
  }

  <button class="small" on.click={if @looper.is_playing { @looper.stop() } else { @looper.play() }}>
    <Icon name={if @looper.is_playing { icons.square } else { icons.play }}/>
    <Steady longest="Hear it">
      if @looper.is_playing { "Stop" } else { "Hear it" }
    </Steady>
  </button>
}
