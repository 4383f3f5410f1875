// Shows the shelf, from which the player opens a tune again.
import unicode
import ./editor
import ./sheet { Sheet }
import ./shelf { is_same_tune }
import ./studio

pub view YourTunes() {
  if studio.shelved.is_empty() { return }

  <section class="shelf" aria-labelledby="your-tunes">
    <h3 id="your-tunes">"Your tunes"</h3>
    <ul>
      for tune in studio.shelved {
        <li>
          <button
            class="ghost shelved"
            aria-pressed={is_same_tune(tune.sheet, studio.sheet)}
            on.click={editor.start_from(tune.sheet)}
          >
            <span>"{name_of(tune.sheet)} "</span>
            <small class="muted">{tune.sheet.notes.size.with_noun("note", "notes")}</small>
          </button>
        </li>
      }
    </ul>
  </section>
}

fn name_of(sheet: Sheet) -> Text {
  if unicode.trim(sheet.title).is_empty() { "Untitled" } else { sheet.title }
}
