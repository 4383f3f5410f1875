// A keyboard to play notes on, which the computer's own keys can play too.
import ./tune { Pitch, highest_key, is_black_key, lowest_key, pitch_name }

// The computer's keys, from the lowest pitch up, in the shape of a piano's.
const letters: List<Text> =
  "A W S E D F T G Y H U J K O L P".words().list().map(letter => "{letter}")

// This goes by where a key is, so the shape is the same on any layout.
pub fn pitch_of_key(key: KeyEvent) -> Pitch? {
  if key.in_text_field or key.repeat or key.ctrl or key.meta or key.alt { return none }
  Pitch.of(lowest_key + try letters.find_where(letter => key.code == "Key{letter}"))
}

pub view Piano(on.play: Pitch) {
  <div class="piano" role="group" aria-label="Piano">
    <Octave from={lowest_key} to={lowest_key + 11} on.play={on.play(value)}/>
    <Octave from={lowest_key + 12} to={highest_key} on.play={on.play(value)}/>
  </div>
}

view Octave(from: Pitch, to: Pitch, on.play: Pitch) {
  <div class="octave">
    for pitch in from..=to {
      <button
        type="button"
        class="plain"
        class.black={is_black_key(pitch)}
        aria-label={pitch_name(pitch)}
        on.click={on.play(pitch)}
      >
        <span class="letter">{letters.get(pitch - lowest_key) else ""}</span>
        if not is_black_key(pitch) { <span>{pitch_name(pitch)}</span> }
      </button>
    }
  </div>
}
