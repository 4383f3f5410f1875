// Plays a weave in a loop, by handing each sound to the speaker a little before it's due.
import widgets/toasts
import ./bookmark { bookmark }
import ./mix { sound_at, start_of }
import ./picture { picture_of, picture_of_tune_alone }
import ./plan { Plan }
import ./playhead { Playhead }
import ./schedule { Schedule }
import ./separation { Destination, Separation, concealed }
import ./speaker { Speaker }
import ./tune { Tune }
import ./weave { Weave }

// What to do with the decoys. At `tune_alone` they're left out.
pub type Course = held(Separation) | revealing(Plan) | tune_alone

// How far the decoys have moved when the clock reads `time`, or none if they're left out.
fn Course.decoys_at(self, time: Int) -> Separation? {
  match self {
    :held(separation) => separation
    :revealing(plan) => plan.separation_at(time)
    :tune_alone => none
  }
}

// The first sound needs a moment to be made.
const lead_in_ms = 60

// While one of these exists the speaker may sound, so leaving a screen leaves nothing playing.
unique type Performance {} cleanup Speaker.hush()

// Returns false, and says so, if there can be no sound.
pub fn wake_speaker() -> Bool {
  is_awake = Speaker.wake()
  if not is_awake { toasts.show("This browser can’t make sound.", kind: :error) }
  is_awake
}

// A short reach lets a slider be heard soon. But a hidden tab's timers may run only once a second.
fn reach_ms() -> Int {
  if Window.is_visible() { 250 } else { 1500 }
}

// `origin` is when the loop's first step starts, on the speaker's clock.
fn play_step(weave: Weave, step: Size, apart: Separation, destination: Destination, origin: Int) {
  claim Speaker.play.calls.size == 1
  claim before Speaker.play(sound, at) {
    sound == sound_at(weave, step, apart, destination) and at == origin + start_of(weave.tune, step)
  }

  Speaker.play(sound_at(weave, step, apart, destination), origin + start_of(weave.tune, step))
}

// `heard` is how far the loop has been played before a reload, or in another tab. It goes on from
// there.
pub helper player(
  weave: Weave,
  destination: Destination,
  course: Course,
  heard: Playhead = Playhead {},
) {
  pub var is_playing = false

  live place = bookmark(weave.tune, heard)
  pub live playhead = @place.playhead

  // How long it has played, in milliseconds, leaving out any pauses.
  pub live elapsed = @playhead.time

  live lights = bead_lights(weave.tune)
  pub live lit = @lights.lit

  live decoys = course.decoys_at(@elapsed)
  pub live is_concealed = @decoys == concealed

  pub live picture = match @decoys {
    some(apart) => picture_of(weave, apart, destination)
    none => picture_of_tune_alone(weave)
  }

  pub fn play() {
    @place.catch_up()
    @is_playing = wake_speaker()
  }

  pub fn play_from_the_top() {
    play()
    @place.hold_from_the_top()
    perform.restart()
  }

  pub fn pause() {
    @is_playing = false
    @lights.put_out()
    @place.release()
  }

  pub fn toggle() {
    if @is_playing { pause() } else { play() }
  }

  pub fn stop() {
    pause()
    @place.reset()
  }

  task perform {
    run while @is_playing
    restart on weave.tune, @place.is_left_behind

    _performance = Performance {}
    @lights.put_out()
    var schedule = Schedule(weave.tune, @place.resume(), Speaker.now() + lead_in_ms)
    loop {
      now = Speaker.now()
      schedule.allow_for_stall(now)
      while schedule.take_step_before(now + reach_ms()) is some(step) {
        hand_over(step, schedule.origin)
      }

      position = schedule.position_at(now)
      @place.advance_to(position)
      @lights.advance_to(position)
      await sleep(20ms)
    }
  }

  fn hand_over(step: Size, origin: Int) {
    // A reveal goes by the clock, wherever the loop is.
    time = @place.time_at(start_of(weave.tune, step))

    // No course moves a note, or leaves one out.
    is_note = step % 2 == 0
    apart = if is_note { concealed } else { course.decoys_at(time) else return }
    play_step(weave, step, apart, destination, origin)
    @lights.light_when_due(step)
  }
}

// The course may change before a step is due, so the beads go by what was handed to the speaker.
helper bead_lights(tune: Tune) {
  var to_light = Deque<Size>()

  // This is none until the speaker reaches the first sound, which may be most of a long note away.
  var last_sounded: Size? = none

  // Which step of the lap was the last to sound.
  pub live lit: Int? = @last_sounded.map(step => step % (2 * tune.notes.size))

  pub fn light_when_due(step: Size) { @to_light.push_back(step) }

  pub fn advance_to(position: Int) {
    while @to_light.first() is some(step) and start_of(tune, step) <= position {
      @last_sounded = @to_light.pop_front()
    }
  }

  pub fn put_out() {
    @to_light.clear()
    @last_sounded = none
  }
}
