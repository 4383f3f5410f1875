// The screen where the mixture loops, and sliders pull it apart.
import ./controls { PlayButton }
import ./player { player }
import ./ring { FromTheTop, Ring }
import ./separation { Destination, concealed }
import ./sliders { Sliders }
import ./weave { Weave }

pub view Listen(weave: Weave, destination: Destination, on.choose: Destination, on.reweave) {
  var apart = concealed
  var is_alone = false
  live looper = player(weave, destination, if @is_alone { :tune_alone } else { :held(@apart) })

  fn conceal() {
    @apart = concealed
    @is_alone = false
  }

  <div class="stage" class.without-decoys={@is_alone}>
    <Ring picture={@looper.picture} lit={@looper.lit}>
      <PlayButton is_playing={@looper.is_playing} on.click={@looper.toggle()}/>
      view below() { <FromTheTop on.click={@looper.play_from_the_top()}/> }
    </Ring>
    <section class="panel">
      <hgroup>
        <h2>"There’s a tune in here."</h2>
        <p>
          "Every second note is a decoy. Press play, then slide the decoys away until the tune steps out."
        </p>
      </hgroup>
      <fieldset class="bare" disabled={@is_alone} aria-label="Separation">
        <Sliders apart={edit @apart} destination={destination} on.choose={on.choose(value)}/>
      </fieldset>
      <div class="row spread">
        <label><input type="checkbox" role="switch" checked={edit @is_alone}/>"Tune alone"</label>
        <div class="row">
          <button class="small" on.click={on.reweave()}>"New decoys"</button>
          <button class="small" disabled={@looper.is_concealed} on.click={conceal()}>
            "Hide it again"
          </button>
        </div>
      </div>
    </section>
  </div>
  <p class="about muted">
    "Your ear joins sounds that are alike into one stream, so the decoys pass for part of the tune. "
    "Set them apart, and the stream splits in two, just as the braid does: gold for the tune and blue for its decoys. "
    "Position works best on headphones."
  </p>
}
