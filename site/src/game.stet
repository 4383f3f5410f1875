// A round that hasn't ended, where the reveal plays against the clock.
import ./player { player }
import ./playhead { Playhead }
import ./puzzle { Puzzle }
import ./ring { FromTheTop, Ring }
import ./round { Guess, Round, penalty_seconds }
import ./tenths { clock_text, whole_tenths }
import ./weave { Weave }

table Phase | heading: Str                | advice: Str                                    | button: Str {
  ready     | "A tune is hidden in here." | "Every second note is a decoy, and the decoys slowly drift away. Stop the clock as soon as you know the tune. Headphones help." | "Start"
  listening | "Listen…"                   | "Stop the clock as soon as you know the tune." | "I know it!"
  naming    | "What’s the tune?"          | "The clock has stopped."                       | "Keep listening"
}

// A reload loses no more than this much of the listening.
const report_every_ms = 250

// `listened` is how far the round has got, by what `on.listen` has reported here or in other tabs.
pub view Game(
  puzzle: Puzzle,
  round: Round,
  listened: Playhead = Playhead {},
  cost_of_giving_up: Str = "",
  on.listen: Playhead,
  on.guess: Guess,
  on.give_up: Int,
) {
  var has_started = false
  var unsent_guess = ""
  live weave = Weave(puzzle.tune, puzzle.seed)
  live clock = player(@weave, puzzle.destination, :revealing(puzzle.plan), heard: listened)
  live phase: Phase = if @clock.is_playing {
    :listening
  } else if @has_started or listened.time > 0 or not round.misses.is_empty() {
    :naming
  } else {
    :ready
  }

  task report_listening {
    restart on @clock.elapsed / report_every_ms, @clock.is_playing, @clock.playhead.top

    on.listen(@clock.playhead)
  }

  fn start_or_stop() {
    @clock.toggle()
    if @clock.is_playing { @has_started = true }
  }

  <div class="stage">
    <Ring picture={@clock.picture} lit={@clock.lit}>
      <button class="round buzzer" class.primary={@phase != :naming} on.click={start_or_stop()}>
        {@phase.button}
      </button>
      view below() {
        <FromTheTop is_offered={@phase != :ready} on.click={@clock.play_from_the_top()}/>
      }
    </Ring>
    <section class="panel">
      <p class="clock" role="timer">
        {clock_text(whole_tenths(round.with_penalties(@clock.elapsed)))}
      </p>
      <progress
        aria-label="The reveal"
        max={puzzle.plan.time_at(100)}
        value={@clock.elapsed}
      ></progress>
      <hgroup><h2>{@phase.heading}</h2><p>{@phase.advice}</p></hgroup>
      if @phase == :naming {
        <Answer
          name={edit @unsent_guess}
          misses={round.misses}
          on.guess={on.guess(Guess { name: value, time: @clock.elapsed })}
          on.give_up={on.give_up(@clock.elapsed)}
        />
        if not cost_of_giving_up.is_empty() { <small class="muted">{cost_of_giving_up}</small> }
      }
    </section>
  </div>
}

view Answer(edit name: Text, misses: [Guess], on.guess: Text, on.give_up) {
  fn submit() {
    on.guess(@name.trim())
    @name = ""
  }

  <form on.submit={submit()}>
    <label>
      "Its name"
      <input autofocus autocomplete="off" maxlength="100" value={edit @name}/>
    </label>
    <p role="status" class={if misses.is_empty() { "muted" } else { "danger" }}>
      if misses.last() is some(miss) {
        "It isn’t “{miss.name}”. That added {penalty_seconds} seconds."
      } else {
        "A wrong guess adds {penalty_seconds} seconds."
      }
    </p>
    <div class="row">
      <button class="primary" disabled={@name.is_blank()}>"Guess"</button>
      <button type="button" class="ghost end" on.click={on.give_up()}>"Show me the answer"</button>
    </div>
  </form>
}
