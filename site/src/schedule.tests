import ./songbook { read_notes }

// A step starts every 250 ms.
fn sample() -> Tune { Tune { notes: read_notes("C4 D4 E4 G4"), tempo: 120 } }

fn steps_before(edit schedule: Schedule, time: Int) -> List<Size> {
  var steps = List<Size>()
  while schedule.take_step_before(time) is some(step) { steps.push(step) }
  steps
}

test "a schedule gives each step once, from the first that hasn't started" {
  var schedule = Schedule(sample(), 300, 1000)
  expect schedule.position_at(1000) == 300
  expect steps_before(edit schedule, 1200) == []
  expect steps_before(edit schedule, 1451) == [2, 3]
  expect steps_before(edit schedule, 1701) == [4]
}

test "a stall makes the next step late, and loses none" {
  var schedule = Schedule(sample(), 250, 1000)
  schedule.allow_for_stall(900)
  expect schedule.origin == 750
  schedule.allow_for_stall(5000)
  expect schedule.position_at(5000) == 250 and steps_before(edit schedule, 5251) == [1, 2]
}
