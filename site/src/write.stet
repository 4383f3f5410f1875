// The screen where the player enters a tune.
import icons { Icon }
import ./composer { Composer }
import ./editor
import ./scrolling { PageWatcher }
import ./sheet { Sheet, Title, most_title_characters, sheet_of }
import ./songbook { Song }
import ./studio
import ./tune { Tempo, fastest_tempo, slowest_tempo }
import ./your_tunes { YourTunes }

pub view Write(on.done) {
  task watch_page { PageWatcher.watch() }

  <div class="write">
    <hgroup>
      <h2>"Write a tune that your friend knows."</h2>
      <p>"Play its first line or two on the keys, or borrow one of these."</p>
    </hgroup>
    <div class="songs" role="group" aria-label="Songs to borrow">
      for song in Song.all {
        <button
          class="small"
          aria-pressed={studio.sheet.title == song.title}
          on.click={editor.start_from(sheet_of(song))}
        >
          {song.title}
        </button>
      }
    </div>
    <Composer/>
    <div class="details">
      <TitleField/>
      <TempoField/>
      <button class="primary" disabled={studio.weave is none} on.click={on.done()}>
        "Hide it"<Icon name={icons.arrow_right}/>
      </button>
    </div>
    <YourTunes/>
  </div>
}

view TitleField() {
  fn rename(typed: Str) {
    title = Title.of(typed) else return
    studio.revise(Sheet { ..studio.sheet, title, is_title_typed: true }, field: :title)
  }

  <label>
    "Its name, for your friend to guess"
    <input
      autocomplete="off"
      maxlength={most_title_characters}
      value={studio.sheet.title}
      on.input={rename(value)}
    />
  </label>
}

view TempoField() {
  // A browser's slider jumps to any finger that lands on it.
  var is_stopping_page = false

  fn set_tempo(tempo: Tempo) {
    if not @is_stopping_page {
      studio.revise(Sheet { ..studio.sheet, tempo }, field: :tempo)
    }
  }

  <label>
    "Tempo: {studio.sheet.tempo} beats a minute"
    <input
      type="range"
      aria-label="Tempo"
      min={slowest_tempo}
      max={fastest_tempo}
      step="5"
      value={studio.sheet.tempo}
      on.pointerdown={@is_stopping_page = scrolling.movement.is_stopped_by(event)}
      on.pointerup={@is_stopping_page = false}
      on.pointercancel={@is_stopping_page = false}
      on.input={set_tempo(value)}
    />
  </label>
}
