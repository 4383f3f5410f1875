// The three sliders that separate the decoys, each with a choice of where it takes them.
import ./controls { Choice }
import ./separation { Cue, Destination, Direction, Instrument, Percent, Separation, Side, describe }

pub view Sliders(edit apart: Separation, destination: Destination, on.choose: Destination) {
  for cue in Cue.all {
    words = describe(cue, @apart.by(cue), destination)
    <div class="cue">
      <label for="slider-{cue.name}">{cue.label}</label>
      <span class="reading">{words}</span>
      <Choices cue={cue} destination={destination} on.choose={on.choose(value)}/>
      <input
        type="range"
        id="slider-{cue.name}"
        min="0"
        max="100"
        aria-valuetext={words}
        value={@apart.by(cue)}
        on.input={@apart.by(cue) = value}
      />
    </div>
  }
}

view Choices(cue: Cue, destination: Destination, on.choose: Destination) {
  <div class="segmented" role="group" aria-label="Decoy {cue.name}">
    match cue {
      :pitch => for direction in Direction.all {
        <Choice
          name={direction.name}
          is_chosen={destination.direction == direction}
          on.click={on.choose(Destination { ..destination, direction })}
        />
      }
      :tone => for instrument in Instrument.all {
        <Choice
          name={instrument.name}
          is_chosen={destination.instrument == instrument}
          on.click={on.choose(Destination { ..destination, instrument })}
        />
      }
      :position => for side in Side.all {
        <Choice
          name={side.name}
          is_chosen={destination.side == side}
          on.click={on.choose(Destination { ..destination, side })}
        />
      }
    }
  </div>
}
