// The screen where the player arranges a reveal, previews it and sends it.
import ./controls { PlayButton }
import ./mix { lap_time }
import ./plan { Plan, early_warning, fewest_seconds, most_seconds }
import ./player { player }
import ./puzzle { Puzzle, answer_of }
import ./ring { Ring }
import ./share { Share }
import ./studio
import ./tenths { clock_text, nearest_tenths, seconds_text, whole_tenths }
import ./timeline { Timeline }
import ./weave { Weave }

pub view Arrange(weave: Weave, on.name) {
  live puzzle = Puzzle {
    title: answer_of(studio.sheet.title),
    tune: weave.tune,
    seed: studio.seed,
    destination: studio.destination,
    plan: studio.plan,
  }

  live preview = player(weave, studio.destination, :revealing(studio.plan))

  <div class="stage">
    <Ring picture={@preview.picture} lit={@preview.lit}>
      <PlayButton is_playing={@preview.is_playing} on.click={@preview.toggle()}/>
      <p class="caption">
        if @preview.elapsed == 0 {
          "Preview"
        } else {
          <span role="timer">{clock_text(whole_tenths(@preview.elapsed))}</span>
          <button class="link" on.click={@preview.stop()}>"Rewind"</button>
        }
      </p>
    </Ring>
    <section class="panel">
      <hgroup>
        <h2>"Arrange the reveal."</h2>
        <p>
          "Choose when the decoys drift away. Your friend stops the clock once they know the tune."
        </p>
      </hgroup>
      <label>
        "It takes {studio.plan.seconds} seconds"
        <input
          type="range"
          aria-label="Length of the reveal"
          min={fewest_seconds}
          max={most_seconds}
          step="5"
          value={studio.plan.seconds}
          on.input={studio.arrange(Plan { ..studio.plan, seconds: value })}
        />
      </label>
      <Timeline
        plan={studio.plan}
        destination={studio.destination}
        time={@preview.elapsed}
        on.arrange={studio.arrange(value)}
      />
      <div class="lap">
        <p class="muted">
          "One lap of the tune takes {seconds_text(nearest_tenths(lap_time(weave.tune)))} seconds."
        </p>
        <p class="warning" role="status">
          if studio.plan.starts_early(weave.tune) { {early_warning} }
        </p>
      </div>
      <Share puzzle={@puzzle} on.name={on.name()}/>
    </section>
  </div>
}
