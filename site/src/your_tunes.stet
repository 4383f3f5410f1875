// Shows the shelf, from which the player opens a tune again.
import unicode
import widgets/dialog
import ./editor
import ./saved_shelf
import ./sheet { Sheet }
import ./shelf { Shelved, is_same_tune }
import ./studio

pub view YourTunes() {
  if saved_shelf.tunes.is_empty() { return }

  <section class="shelf" aria-labelledby="your-tunes">
    <h3 id="your-tunes">"Your tunes"</h3>
    <ul tabindex="-1">
      for tune in saved_shelf.tunes {
        <li>
          <button
            class="ghost shelved"
            aria-pressed={is_same_tune(tune.sheet, studio.sheet)}
            on.click={editor.start_from(tune.sheet)}
          >
            <span>"{name_of(tune.sheet)} "</span>
            <small class="muted">{size_of(tune.sheet)}</small>
          </button>
          <button
            class="ghost small"
            aria-label="Remove {name_of(tune.sheet)}, {size_of(tune.sheet)}"
            on.click={ask_to_remove(tune)}
          >
            "Remove"
          </button>
        </li>
      }
    </ul>
  </section>
}

action ask_to_remove(tune: Shelved) {
  skip if running

  is_agreed = await dialog.confirm(
    "Remove “{name_of(tune.sheet)}” from your tunes?",
    detail: "It has {size_of(tune.sheet)}. Undo won’t put it back on the shelf.",
    accept: "Remove",
    decline: "Keep it",
    is_destructive: true,
  )
  if is_agreed { saved_shelf.remove(tune.id) }
}

fn size_of(sheet: Sheet) -> Text { sheet.notes.size.with_noun("note", "notes") }

fn name_of(sheet: Sheet) -> Text {
  if unicode.trim(sheet.title).is_empty() { "Untitled" } else { sheet.title }
}
