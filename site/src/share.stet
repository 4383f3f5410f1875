// Hands a puzzle to a friend, by a link or on this device, or keeps it for a set.
import icons { Icon }
import widgets/dialog
import widgets/toasts
import ./controls
import ./link { link_to }
import ./puzzle { Puzzle }
import ./saved_set
import ./tune_set { most_tunes }

pub view Share(puzzle: Puzzle, on.name) {
  <div class="row">
    if puzzle.title.is_blank() {
      <p class="muted">"Your friend needs a name to guess."</p>
      <button class="primary" on.click={on.name()}>"Name the tune"</button>
    } else {
      <Send code={puzzle.code()}/>
      <button on.click={add_to_set(puzzle)}><Icon name={icons.list_plus}/>"Add to the set"</button>
    }
  </div>
}

pub view Send(code: Str) {
  <button class="primary" on.click={controls.copy_text(link_to(code))}>
    <Icon name={icons.link}/>"Copy the link"
  </button>
  <a class="button" href="#{code}">"Let them play here"</a>
}

// A friend may be looking at "Challenge a friend", so nothing here shows the tune's name.
action add_to_set(puzzle: Puzzle) {
  skip if running

  var addition = await saved_set.add(puzzle, may_replace: false)
  if addition == :name_is_taken {
    is_agreed = await dialog.confirm(
      "Replace the tune of this name in your set?",
      detail: "This one will take its place, with its decoys and its reveal.",
      accept: "Replace it",
      decline: "Keep the old one",
    )
    if is_agreed { addition = await saved_set.add(puzzle, may_replace: true) }
  }

  match addition {
    :added => toasts.show("Added to your set.", kind: :success)
    :replaced => toasts.show("Replaced in your set.", kind: :success)
    :full => toasts.show("A set can have {most_tunes} tunes at most.", kind: :error)
    :name_is_taken => {}
  }
}
