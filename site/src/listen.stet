// The screen where the mixture loops, and sliders pull it apart.
import ./picture { picture_of }
import ./ring { Ring }
import ./separation { Destination, concealed }
import ./sliders { Sliders }
import ./weave { Weave }

pub view Listen(weave: Weave, destination: Destination, on.choose: Destination) {
  var apart = concealed

  <div class="stage">
    <Ring picture={picture_of(weave, @apart, destination)} lit={none}></Ring>
    <section class="panel">
      <hgroup>
        <h2>"There’s a tune in here."</h2>
        <p>
          "Every second note is a decoy. Press play, then slide the decoys away until the tune steps out."
        </p>
      </hgroup>
      <Sliders apart={edit @apart} destination={destination} on.choose={on.choose(value)}/>
      <div class="row">
        <button disabled={@apart == concealed} on.click={@apart = concealed}>
          "Hide it again"
        </button>
      </div>
    </section>
  </div>
}
