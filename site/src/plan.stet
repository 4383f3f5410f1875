// The gradual reveal that a player arranges: how long it takes, and when each cue moves.
import json { Json }
import ./mix { earlier_steps_start_sooner, lap_time, start_of }
import ./separation { Cue, Percent, Separation, concealed }
import ./tune { Tune }

pub const fewest_seconds = 15
pub const most_seconds = 120

pub type Seconds = Int where fewest_seconds <= it <= most_seconds

// A cue that's used goes from nothing to its fullest between these two shares of the whole time.
pub data Ramp { from: Percent, to: Percent, is_used: Bool = true } where from <= to

// With no cue in use, the tune would never step out.
pub data Plan {
  seconds: Seconds = 45,
  pitch: Ramp = Ramp { from: 40, to: 100 },
  tone: Ramp = Ramp { from: 20, to: 80 },
  position: Ramp = Ramp { from: 10, to: 70 },
} where pitch.is_used or tone.is_used or position.is_used

Ramp is Json
Plan is Json

// A first visit's reveal, which waits for a lap of any of the songs. Plan's own defaults can't
// change, since saved work that leaves out a part of its reveal is read with them.
pub const first_plan = Plan { tone: Ramp { from: 30, to: 80 }, position: Ramp { from: 20, to: 70 } }

pub fn Plan.ramp(self, cue: Cue) -> Ramp {
  match cue {
    :pitch => @pitch
    :tone => @tone
    :position => @position
  }
}

// Returns none if that would leave no cue in use.
pub fn Plan.with_ramp(self, cue: Cue, ramp: Ramp) -> Plan? {
  claim (result is none)
    == (not ramp.is_used and every other: Cue { other == cue or not @ramp(other).is_used })
  claim if result is some(plan) {
    plan.seconds == @seconds and every each: Cue {
      plan.ramp(each) == if each == cue { ramp } else { @ramp(each) }
    }
  }

  pitch = if cue == :pitch { ramp } else { @pitch }
  tone = if cue == :tone { ramp } else { @tone }
  position = if cue == :position { ramp } else { @position }
  if not (pitch.is_used or tone.is_used or position.is_used) { return none }
  Plan { seconds: @seconds, pitch, tone, position }
}

// Converts a share of the whole time to milliseconds.
pub fn Plan.time_at(self, share: Percent) -> Int { share * @seconds * 10 }

// A cue waits until its ramp starts, is at its fullest once that has ended, and in between has gone
// the same share of the way as the time has, rounded down.
spec fn follows(reached: Int, ramp: Ramp, seconds: Int, time: Int) -> Bool {
  (start, end) = (seconds * 1000 * ramp.from / 100, seconds * 1000 * ramp.to / 100)
  if not ramp.is_used or time <= 0 or time < start { return reached == 0 }
  if time >= end { return reached == 100 }
  reached * (end - start) <= 100 * (time - start) < (reached + 1) * (end - start)
}

pub fn Plan.separation_at(self, time: Int) -> Separation {
  claim never panics
  claim follows(result.pitch, @pitch, @seconds, time)
  claim follows(result.tone, @tone, @seconds, time)
  claim follows(result.position, @position, @seconds, time)

  // A reveal starts at full concealment, and ends with at least one cue at its fullest.
  claim if time <= 0 { result == concealed }
  claim if time >= @seconds * 1000 {
    result.pitch == 100 or result.tone == 100 or result.position == 100
  }

  Separation {
    pitch: @progress(@pitch, time),
    tone: @progress(@tone, time),
    position: @progress(@position, time),
  }
}

fn Plan.progress(self, ramp: Ramp, time: Int) -> Percent {
  (start, end) = (@time_at(ramp.from), @time_at(ramp.to))
  if not ramp.is_used or time <= 0 or time < start { return 0 }
  if time >= end { return 100 }
  (time - start) * 100 / (end - start)
}

pub proof fn never_hides_again(plan: Plan, cue: Cue, earlier: Int, later: Int) {
  require earlier <= later
  claim plan.separation_at(earlier).by(cue) <= plan.separation_at(later).by(cue)
}

// Whether a cue that's in use starts before the tune's first lap has ended.
pub fn Plan.starts_early(self, tune: Tune) -> Bool {
  claim result == any cue: Cue {
    @ramp(cue).is_used and @seconds * 1000 * @ramp(cue).from < 100 * lap_time(tune)
  }

  Cue.all.any(cue => @ramp(cue).is_used and @time_at(@ramp(cue).from) < lap_time(tune))
}

// What the player is told of a reveal that starts early.
pub const early_warning =
  "A slider starts before the first lap ends, so your friend won’t hear the whole tune hidden."

// Unless the player is warned, every note and decoy of the first lap is at full concealment.
pub proof fn first_lap_is_hidden(plan: Plan, tune: Tune, step: Size) {
  require not plan.starts_early(tune) and step < 2 * tune.notes.size
  claim plan.separation_at(start_of(tune, step)) == concealed

  earlier_steps_start_sooner(tune, step, 2 * tune.notes.size)
}

expect Plan { seconds: 100 }.separation_at(50_000)
  == Separation { pitch: 16, tone: 50, position: 66 }
