import ./separation { Percent }

// These cover every pitch and length that a note or a moved decoy can have.
type AnyPitch = Int where 36 <= it <= 108
type AnyLength = Int where 62 <= it <= 1500

test "every sound has the same power, and neither clips nor clicks" (
  pitch: AnyPitch,
  milliseconds: AnyLength,
  tone: Tone,
) {
  samples = render(Sound { pitch, milliseconds, tone }).map(sample => F64(sample))
  power = samples.sum(sample => sample * sample) / F64(samples.size)
  expect (power.sqrt() - 0.12).abs() < 0.0001
  expect samples.all(sample => sample.abs() < 1.0)
  expect samples.first() == 0.0 and samples.last() == 0.0
}

test "the A above middle C swings 440 times a second, and the octave above it twice as often" {
  (pitch, swings) = each((69, 220), (81, 440))
  samples = render(Sound { pitch, milliseconds: 500 })
  var crossings = 0
  for at in 1..samples.size {
    if samples[at - 1] > 0.0 and samples[at] <= 0.0 { crossings += 1 }
  }

  expect samples.size == 16_000 and crossings == swings
}

// The octave from middle C, in hertz, as a tuner's table gives it.
const middle_octave: List<F64> = [
  261.63, 277.18, 293.66, 311.13, 329.63, 349.23, 369.99, 392.0, 415.3, 440.0, 466.16, 493.88,
]

fn hertz_of(pitch: Int) -> F64 { middle_octave[pitch % 12] * F64(1 << (pitch / 12)) / 32.0 }

test "every pitch is in tune, to a fiftieth of a semitone" {
  pitch = each(36..=108)
  samples = render(Sound { pitch, milliseconds: 500 })

  // The last sample is always zero, wherever the wave had got to.
  var crossings = List<Int>()
  for at in 1..samples.size - 1 {
    if samples[at - 1] > 0.0 and samples[at] <= 0.0 { crossings.push(at) }
  }

  swings = crossings.size - 1
  hertz = F64(swings * sample_rate) / F64(crossings[swings] - crossings[0])
  expect (hertz / hertz_of(pitch) - 1.0).abs() < 0.001
}

// How much of the sound's power is at one frequency, from 0 to 1.
fn share_at(samples: [F32], hertz: F64) -> F64 {
  var across = 0.0, up = 0.0
  for at, sample in samples {
    angle = tau * hertz * F64(at) / F64(sample_rate)
    across += F64(sample) * angle.cos()
    up += F64(sample) * angle.sin()
  }

  energy = samples.sum(sample => F64(sample) * F64(sample))
  2.0 * (across * across + up * up) / F64(samples.size) / energy
}

test "a change of tone leaves a sound's pitch where it was" (
  pitch: AnyPitch,
  instrument: Instrument,
  percent: Percent,
) {
  samples = render(Sound { pitch, milliseconds: 500, tone: :blend(instrument, percent) })
  own = share_at(samples, hertz_of(pitch))
  expect own > 0.1
  for other in [pitch - 12, pitch - 1, pitch + 1] {
    expect share_at(samples, hertz_of(other)) < own / 5.0
  }
}

test "a sound is heard from its start to its end, or for 520 ms if it's longer" (
  pitch: AnyPitch,
  milliseconds: AnyLength,
  tone: Tone,
) {
  samples = render(Sound { pitch, milliseconds, tone })
  expect samples.size == min(milliseconds, 520) * 32
  expect samples[..8 * 32].any(sample => sample.abs() > 0.03)
  expect samples[samples.size - 35 * 32..].any(sample => sample.abs() > 0.005)
}

// Higher partials make neighboring samples differ more.
fn brightness(tone: Tone) -> F64 {
  samples = render(Sound { pitch: 65, milliseconds: 200, tone })
  List
    .filled_by(samples.size - 1, at => F64(samples[at + 1] - samples[at]))
    .sum(rise => rise * rise)
}

test "each instrument grows brighter than the plain tone as it's blended in" (
  instrument: Instrument,
) {
  expect brightness(:blend(instrument, 50)) > 2.0 * brightness(:plain)
  expect brightness(:blend(instrument, 100)) > 1.5 * brightness(:blend(instrument, 50))
}
