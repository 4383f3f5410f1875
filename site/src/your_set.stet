// The screen that lists the player's set.
import icons { Icon }
import extra/sortable { Sortable }
import widgets/dialog
import ./editor
import ./plan { early_warning }
import ./puzzle { Puzzle }
import ./saved_set
import ./set_link { SetLink }
import ./share { Send }

pub view YourSet(on.open) {
  <section class="panel set">
    <hgroup>
      <h2>"Send several tunes in one link."</h2>
      <p>"Your friend plays them in this order, and gets one score for them all."</p>
    </hgroup>
    if saved_set.puzzles.is_empty() {
      <p class="empty">"Your set is empty. Press “Add to the set” in “Challenge a friend”."</p>
    } else {
      <Sortable
        items={saved_set.puzzles}
        id={puzzle => Text(puzzle.title)}
        name={puzzle => puzzle.title}
        label="Your set"
        tabindex="-1"
        on.move={saved_set.move(value.id, value.to.index)}
      >
        view row(puzzle) { <Entry puzzle={puzzle} on.open={on.open()}/> }
      </Sortable>
      if SetLink.of(saved_set.puzzles) is some(link) {
        <div class="row"><Send code={link.code()}/></div>
      } else {
        <p class="muted">"Add one more tune, and the set will have a link."</p>
      }
    }
  </section>
}

view Entry(puzzle: Puzzle, on.open) {
  fn open() {
    editor.start_from(puzzle.sheet(), hidden_as: puzzle)
    on.open()
  }

  at = saved_set.puzzles.find(puzzle) else return

  <div class="entry">
    <div class="summary">
      <h3>{puzzle.title}</h3>
      <p class="muted">
        "{puzzle.tune.notes.size} notes, revealed in {puzzle.plan.seconds} seconds"
      </p>
      if puzzle.plan.starts_early(puzzle.tune) { <p class="warning">{early_warning}</p> }
    </div>
    <div class="actions">
      <button class="small" aria-label="Open {puzzle.title}" on.click={open()}>"Open"</button>
      <button
        class="ghost small icon"
        aria-label="Move {puzzle.title} up"
        disabled={at == 0}
        on.click={saved_set.move(puzzle.title, at - 1)}
      >
        <Icon name={icons.arrow_up}/>
      </button>
      <button
        class="ghost small icon"
        aria-label="Move {puzzle.title} down"
        disabled={at == saved_set.puzzles.size - 1}
        on.click={saved_set.move(puzzle.title, at + 1)}
      >
        <Icon name={icons.arrow_down}/>
      </button>
      <button
        class="ghost small"
        aria-label="Remove {puzzle.title}"
        on.click={ask_to_remove(puzzle.title)}
      >
        "Remove"
      </button>
    </div>
  </div>
}

action ask_to_remove(title: Text) {
  skip if running

  is_agreed = await dialog.confirm(
    "Remove “{title}” from your set?",
    detail: "Links that you’ve already sent will still have it.",
    accept: "Remove",
    decline: "Keep it",
    is_destructive: true,
  )
  if is_agreed { saved_set.remove(title) }
}
