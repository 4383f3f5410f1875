// Works out the samples of a sound, by adding up sine waves.
import math { tau }
import ./mix { Sound, Tone }
import ./separation { Instrument }

pub const sample_rate = 32_000

// Every sound is scaled to this root mean square, whatever its pitch, length or tone.
const level = 0.12

// A long note is followed by a silence, since a sound that drones on is tiring to hear in a loop.
const longest_ms = 520

const attack_seconds = 0.008
const release_seconds = 0.035

// A sine wave at a multiple of the pitch's frequency. A greater `decay` makes it fade sooner.
data Partial { multiple: F64, strength: F64, decay: F64 }

fn partial(multiple: F64, strength: F64, decay: F64) -> Partial {
  Partial { multiple, strength, decay }
}

const plain_partials: List<Partial> = [
  partial(1.0, 1.0, 3.0), partial(2.0, 0.25, 6.0), partial(3.0, 0.06, 9.0),
]

fn instrument_partials(instrument: Instrument) -> List<Partial> {
  match instrument {
    :pluck => List.filled_by(9, n => partial(F64(n + 1), 2.4 / F64(n + 3), F64(6 + 2 * n)))
    :reed => List.filled_by(6, n => partial(F64(2 * n + 1), 1.6 / F64(n + 3), 0.5))
    :bell => [
      partial(1.0, 0.5, 4.0), partial(2.76, 1.0, 5.0), partial(5.4, 0.6, 9.0),
      partial(8.93, 0.3, 14.0),
    ]
  }
}

fn scaled(partials: [Partial], share: F64) -> List<Partial> {
  partials.map(each => Partial { ..each, strength: each.strength * share })
}

fn partials_of(tone: Tone) -> List<Partial> {
  :blend(instrument, percent) = tone else return plain_partials
  share = F64(percent) / 100.0
  scaled(plain_partials, 1.0 - share) + scaled(instrument_partials(instrument), share)
}

fn frequency_of(pitch: Int) -> F64 { 440.0 * 2.0.pow(F64(pitch - 69) / 12.0) }

// The samples are for one channel. The speaker pans them.
pub fn render(sound: Sound) -> List<F32> {
  var wave = List.filled(min(sound.milliseconds, longest_ms) * sample_rate / 1000, 0.0)
  for each in partials_of(sound.tone) { add_partial(edit wave, each, frequency_of(sound.pitch)) }
  soften_ends(edit wave)
  gain = level / (wave.sum(sample => sample * sample) / F64(wave.size)).sqrt()
  wave.map(sample => F32(sample * gain))
}

fn add_partial(edit wave: [F64], added: Partial, fundamental: F64) {
  cycles_a_sample = fundamental * added.multiple / F64(sample_rate)

  // A wave that's too fast for the sample rate would be heard at a wrong pitch.
  if cycles_a_sample >= 0.45 { return }

  fade = (-added.decay / F64(sample_rate)).exp()
  var strength = added.strength
  for at in 0..wave.size {
    wave[at] += strength * (tau * cycles_a_sample * F64(at)).sin()
    strength *= fade
  }
}

// A sound that starts or stops abruptly clicks.
fn soften_ends(edit wave: [F64]) {
  for at in 0..wave.size {
    rising = F64(at) / F64(sample_rate) / attack_seconds
    falling = F64(wave.size - 1 - at) / F64(sample_rate) / release_seconds
    wave[at] *= min(1.0, min(rising, falling))
  }
}
