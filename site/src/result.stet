// The end of a round: the answer, the friend's time, and a chance to hear it all again.
import ./controls { Choice, PlayButton }
import ./player { Course, player }
import ./puzzle { Puzzle }
import ./ring { FromTheTop, Ring }
import ./round { Outcome, Round }
import ./separation { Cue, concealed, describe }
import ./tenths { clock_text, whole_tenths }
import ./weave { Weave }

table Replay | label: Str {
  hidden     | "Hidden"
  stopped    | "As you stopped it"
  alone      | "Alone"
}

// The children go below the answer, and give the score.
pub view Result(puzzle: Puzzle, round: Round, outcome: Outcome, children: view(), on.accept) {
  var replay = Replay.stopped
  live weave = Weave(puzzle.tune, puzzle.seed)
  live time = match outcome {
    :solved(at) | :gave_up(at) => at
  }

  live reached = puzzle.plan.separation_at(@time)
  live course: Course = match @replay {
    :hidden => :held(concealed)
    :stopped => :held(@reached)
    :alone => :tune_alone
  }

  live looper = player(@weave, puzzle.destination, @course)

  <div class="stage" class.without-decoys={@replay == :alone}>
    <Ring picture={@looper.picture} lit={@looper.lit}>
      <PlayButton is_playing={@looper.is_playing} on.click={@looper.toggle()}/>
      view below() { <FromTheTop on.click={@looper.play_from_the_top()}/> }
    </Ring>
    <section class="panel">
      <h2 tabindex="-1" autofocus>
        <small>
          if outcome is :solved(_) { "You found it. " } else { "The tune was " }
        </small>
        <em>{puzzle.title}</em>
      </h2>
      children()
      if outcome is :solved(_) {
        if not round.misses.is_empty() {
          <p class="muted">
            "That’s {clock_text(whole_tenths(@time))} of listening, and {round.misses.size.with_noun("wrong guess", "wrong guesses")}."
          </p>
        }
      } else if round.misses.last() is some(miss) {
        <p>
          "Is “{miss.name}” another name for it? "
          <button class="link" on.click={on.accept()}>"Count it as right"</button>
        </p>
      }
      <div>
        <h3>"Where the decoys were when you stopped"</h3>
        <ul class="list">
          for cue in Cue.all {
            <li>
              <div>{cue.label}</div>
              <span class="reading">{describe(cue, @reached.by(cue), puzzle.destination)}</span>
            </li>
          }
        </ul>
      </div>
      <div>
        <h3>"Now that you know it, can you hear it even when it’s hidden?"</h3>
        <div class="segmented" role="group" aria-label="Hear it again">
          for choice in Replay.all {
            <Choice
              name={choice.label}
              is_chosen={@replay == choice}
              on.click={
                @replay = choice
                @looper.play()
              }
            />
          }
        </div>
      </div>
    </section>
  </div>
}
