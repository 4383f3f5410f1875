// The page's only way to make a noise. It's a port, so that a test can listen in.
import browser
import ./mix { Sound }
import ./synth

// Times are in milliseconds, on the speaker's own clock.
pub port Speaker {
  // A browser allows sound only after a click or a key press, so a handler has to call this first.
  // It returns false if the browser can't make sound at all.
  wake() -> Bool
  now() readonly -> Int
  play(sound: Sound, at: Int)

  // Cuts off what `play` has sounding, and what was still to come.
  hush()

  // Plays a sound to its end, whatever is hushed meanwhile.
  play_aside(sound: Sound, at: Int)
}

pub data WebAudio {}

var current: Output? = none

data Output { context: AudioContext, volume: GainNode }

fn Output.new(context: AudioContext) -> Output {
  volume = GainNode(context)
  volume.connect(context.destination)
  Output { context, volume }
}

pub WebAudio is Speaker {
  fn wake(self) -> Bool {
    if speaker.current is none and window.supports("AudioContext") {
      speaker.current = Output(AudioContext())
    }

    output = speaker.current else return false
    resume(output.context)
    true
  }

  fn now(self) -> Int {
    output = speaker.current else return 0
    (output.context.current_time * 1000.0).floor().to_int() else panic("a clock's time is finite")
  }

  fn play(self, sound: Sound, at: Int) {
    output = speaker.current else return
    start(sound, output.context, output.volume, at)
  }

  // The old volume fades out, to avoid a click, and later sounds go through a new one.
  fn hush(self) {
    output = speaker.current else return
    output.volume.gain.set_target_at_time(0, output.context.current_time, 0.01)
    speaker.current = Output(output.context)
  }

  fn play_aside(self, sound: Sound, at: Int) {
    context = speaker.current?.context else return
    start(sound, context, context.destination, at)
  }
}

fn start(sound: Sound, context: AudioContext, into: AudioNode, at: Int) {
  samples = synth.render(sound)
  buffer = AudioBuffer(length: samples.size, sample_rate: synth.sample_rate)
  buffer.copy_to_channel(samples, 0)
  source = AudioBufferSourceNode(context, buffer: buffer)

  // This node keeps a sound's power the same wherever it's panned.
  panner = StereoPannerNode(context, pan: F64(sound.pan) / 100.0)
  source.connect(panner)
  panner.connect(into)
  source.start(F64(at) / 1000.0)
}

// A phone suspends its audio for a call, or when it's locked.
action resume(context: AudioContext) {
  overlap if running

  await context.resume()
}
