// Plays a set, a round at a time, and then shows its scoreboard.
import widgets/dialog
import ./game { Game }
import ./playhead { Playhead }
import ./progress { Move, Place }
import ./puzzle { Puzzle }
import ./result { Result }
import ./round { Round }
import ./saved_progress { saved_progress }
import ./score { Scores, give_up_seconds, score_of }
import ./scoreboard { Scoreboard }
import ./set_link { SetLink }
import ./tenths { clock_text }

pub view SetChallenge(link: SetLink) {
  live saved = saved_progress(link)
  live progress = @saved.progress
  live place = @progress.place()
  live scores = Scores(link.puzzles, @progress.passed)
  live is_over = @place.round == link.puzzles.size

  // A browser loads nothing if the link is opened again in this tab, or Back returns to it. So the
  // round's screen is made afresh, which stops its sound and its clock.
  var visits = 0

  task count_visits {
    loop {
      await Window.wait_for(["popstate", "pageshow"])
      @visits += 1
    }
  }

  // The button that was pressed has gone, and on a phone the next round starts far above it.
  fn show_top() { Window.focus("place") }

  fn play(place: Place, move: Move) {
    @saved.play(place, move)
    if move is :go_on { show_top() }
  }

  action ask_to_start_over() {
    skip if running

    is_agreed = await dialog.confirm(
      "Start this set over?",
      detail: "Your times and guesses in it will be cleared.",
      accept: "Clear my progress",
      decline: "Keep it",
      is_destructive: true,
    )
    if is_agreed { @saved.start_over() }
  }

  <div class="standing">
    <p id="place" class="place" tabindex="-1">
      if @is_over {
        "All {link.puzzles.size} tunes played"
      } else {
        "Tune {@place.round + 1} of {link.puzzles.size}"
      }
    </p>
    if not @is_over {
      <p>"Earlier rounds " <b>{clock_text(@scores.total)}</b></p>
    }
    if link.to_beat is some(score) { <p>"Score to beat " <b>{clock_text(score)}</b></p> }
    <button class="ghost small" on.click={ask_to_start_over()}>"Start over"</button>
  </div>
  if @saved.has_failed {
    <p class="warning unsaved" role="status">
      "This browser can’t save your progress, so a reload will lose it."
    </p>
  }
  if @is_over {
    <Scoreboard link={link} scores={@scores}/>
  } else {
    shown = @place
    <SetRound
      key={(shown, @visits)}
      puzzle={link.puzzles[@place.round]}
      round={@progress.current}
      listened={@saved.listened}
      is_last={@place.round == link.puzzles.size - 1}
      on.listen={@saved.listen(shown, value)}
      on.move={play(shown, value)}
    />
  }
}

view SetRound(
  puzzle: Puzzle,
  round: Round,
  listened: Playhead,
  is_last: Bool,
  on.listen: Playhead,
  on.move: Move,
) {
  if round.outcome is some(outcome) {
    <Result puzzle={puzzle} round={round} outcome={outcome} on.accept={on.move(:count_as_right)}>
      <div class="row">
        <p class="clock">{clock_text(score_of(round, outcome, puzzle.plan))}</p>
        <button class="primary end" on.click={on.move(:go_on)}>
          if is_last { "See my score" } else { "Next tune" }
        </button>
      </div>
    </Result>
  } else {
    <Game
      puzzle={puzzle}
      round={round}
      listened={listened}
      cost_of_giving_up="Giving up scores the time you’ve listened or the reveal’s {puzzle.plan.seconds} seconds, whichever is longer, plus {give_up_seconds} seconds."
      on.listen={on.listen(value)}
      on.guess={on.move(:guess(value))}
      on.give_up={on.move(:give_up(value))}
    />
  }
}
