// Which step of a loop is to be handed to the speaker next, and when it's due. Times are in
// milliseconds on the speaker's clock, and a position counts from the loop's first step.
import ./mix { start_of }
import ./tune { Tune }

// `origin` is when the loop's first step starts, or would have.
pub type Schedule { tune: Tune, next: Size, pub readonly origin: Int }

// The loop will be at `position` at `time`. A step that starts before there isn't played.
pub fn Schedule.new(tune: Tune, position: Int, time: Int) -> Schedule {
  var next: Size = 0
  while start_of(tune, next) < position { next += 1 }
  Schedule { tune, next, origin: time - position }
}

pub fn Schedule.position_at(self, time: Int) -> Int { time - @origin }

// If the page was too busy to keep up, the loop goes on late, and loses no note.
pub fn Schedule.allow_for_stall(edit self, now: Int) {
  @origin = max(@origin, now - start_of(@tune, @next))
}

// Returns the next step if it starts before `time`, and moves on past it.
pub fn Schedule.take_step_before(edit self, time: Int) -> Size? {
  step = @next
  if @origin + start_of(@tune, step) >= time { return none }
  @next += 1
  step
}
