// These cover every pitch and length that a note or a moved decoy can have.
type AnyPitch = Int where 36 <= it <= 108
type AnyLength = Int where 62 <= it <= 1500

test "every sound has the same power, and neither clips nor clicks" (
  pitch: AnyPitch,
  milliseconds: AnyLength,
  tone: Tone,
) {
  samples = render(Sound { pitch, milliseconds, tone }).map(sample => F64(sample))
  power = samples.sum(sample => sample * sample) / F64(samples.size)
  expect (power.sqrt() - 0.12).abs() < 0.0001
  expect samples.all(sample => sample.abs() < 1.0)
  expect samples.first() == 0.0 and samples.last() == 0.0
}

test "the A above middle C swings 440 times a second, and the octave above it twice as often" {
  (pitch, swings) = each((69, 220), (81, 440))
  samples = render(Sound { pitch, milliseconds: 500 })
  var crossings = 0
  for at in 1..samples.size {
    if samples[at - 1] > 0.0 and samples[at] <= 0.0 { crossings += 1 }
  }

  expect samples.size == 16_000 and crossings == swings
}

// Higher partials make neighboring samples differ more.
fn brightness(tone: Tone) -> F64 {
  samples = render(Sound { pitch: 65, milliseconds: 200, tone })
  List
    .filled_by(samples.size - 1, at => F64(samples[at + 1] - samples[at]))
    .sum(rise => rise * rise)
}

test "each instrument grows brighter than the plain tone as it's blended in" (
  instrument: Instrument,
) {
  expect brightness(:blend(instrument, 50)) > 2.0 * brightness(:plain)
  expect brightness(:blend(instrument, 100)) > 1.5 * brightness(:blend(instrument, 50))
}
