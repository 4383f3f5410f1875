// Draws the keys that notes are played on. presses.stet says which presses write one.
import ./keyboard
import ./presses { letter_of }
import ./tune { Pitch, highest_key, is_black_key, lowest_key, pitch_name }

pub view Piano() {
  // A finger may have been down when this screen was last left.
  task forget_presses { keyboard.cancel_all() }

  <div
    class="piano"
    role="group"
    aria-label="Piano"
    on.pointermove={keyboard.follow(event)}
    on.pointerup={keyboard.lift(event)}
    on.pointercancel={keyboard.cancel(event)}
    // The finger's click would go to whatever the page has moved under it, such as "Delete".
    on.touchend={if keyboard.could_click_astray() { event.prevent_default() }}
  >
    <Octave from={lowest_key} to={lowest_key + 11}/>
    <Octave from={lowest_key + 12} to={highest_key}/>
  </div>
}

view Octave(from: Pitch, to: Pitch) {
  <div class="octave">
    for pitch in from..=to {
      <button
        type="button"
        class="plain"
        class.black={is_black_key(pitch)}
        aria-label={pitch_name(pitch)}
        on.pointerdown={keyboard.put_down(event, pitch)}
        on.click={keyboard.click(event, pitch)}
      >
        <span class="letter">{letter_of(pitch) else ""}</span>
        if not is_black_key(pitch) { <span>{pitch_name(pitch)}</span> }
      </button>
    }
  </div>
}
