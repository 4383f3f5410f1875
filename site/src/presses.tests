// piano.tests tries these rules in Chromium. These are the edges that it can't aim at.

fn finger(id: Int, time: F64 = 0.0, x: F64 = 0.0) -> PointerEvent {
  PointerEvent { touch: true, id, time_stamp: time, client_x: x }
}

test "a finger stops the page for just a fifth of a second after it has moved" {
  page = PageMovement { latest: 1000.0 }
  expect page.is_stopped_by(finger(1, time: 1200.0))
  expect not page.is_stopped_by(finger(1, time: 1201.0))
  expect not PageMovement {}.is_stopped_by(finger(1))
}

test "a finger swipes once it's over twenty pixels from where it went down" {
  var pressed = Presses()
  pressed.put_down(finger(1), 60, true, PageMovement {})
  expect not pressed.is_swipe(finger(1, x: -20.0)) and pressed.is_swipe(finger(1, x: -21.0))
}

test "a finger whose lifting went unheard holds nothing up once another goes down alone" {
  var pressed = Presses()
  pressed.put_down(finger(1), 60, true, PageMovement {})
  pressed.strike(62)
  expect pressed.take_finished().is_empty()
  pressed.put_down(finger(2), 64, true, PageMovement {})
  pressed.lift(finger(2))
  expect pressed.take_finished().map(press => press.pitch) == [62, 64]
}
