// How far a loop has been played. "From the top" moves the loop, and leaves the clock alone.

// `time` is the clock: how long it has played, leaving out any pauses. `top` is what the clock read
// when the loop last started from its first note. Both are in milliseconds.
pub data Playhead { time: Int = 0, top: Int = 0 }

// The greater is the later, since the clock never goes back and a press sets `top` from it.
pub Playhead is Ordered

// How far the loop has got from its first note, as `start_of` counts.
pub fn Playhead.position(self) -> Int { @time - @top }

pub fn Playhead.from_the_top(self) -> Playhead {
  claim result.position() == 0

  // A friend gains no time by it, and loses none.
  claim result.time == @time

  Playhead { time: @time, top: @time }
}

// Moves the clock, and keeps the place in the loop.
pub fn Playhead.with_time(self, time: Int) -> Playhead {
  claim result.time == time and result.position() == @position()

  Playhead { time, top: time - @position() }
}

// Forgets the laps that have gone by, and keeps the clock and the place in the lap.
pub fn Playhead.without_laps(self, lap_time: Int) -> Playhead {
  require lap_time > 0
  claim result.time == @time and result.position() == @position() % lap_time

  Playhead { time: @time, top: @time - @position() % lap_time }
}
