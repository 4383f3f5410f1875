// The screen that lists the player's set.
import ./arrange { early_warning }
import ./puzzle { Puzzle }
import ./studio

pub view YourSet() {
  <section class="panel set">
    <hgroup>
      <h2>"Send several tunes in one link."</h2>
      <p>"Your friend plays them in this order, and gets one score for them all."</p>
    </hgroup>
    if studio.set_puzzles.is_empty() {
      <p class="empty">"Your set is empty. Press “Add to the set” in “Challenge a friend”."</p>
    } else {
      <ul>
        for puzzle in studio.set_puzzles key puzzle.title { <li><Entry puzzle={puzzle}/></li> }
      </ul>
    }
  </section>
}

view Entry(puzzle: Puzzle) {
  <div class="entry">
    <div class="summary">
      <h3>{puzzle.title}</h3>
      <p class="muted">
        "{puzzle.tune.notes.size} notes, revealed in {puzzle.plan.seconds} seconds"
      </p>
      if puzzle.plan.starts_early(puzzle.tune) { <p class="warning">{early_warning}</p> }
    </div>
  </div>
}
