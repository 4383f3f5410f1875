// The presses of the piano's keys that haven't been written yet, in the order that they began. A
// finger that's still down may turn out to be a swipe, so any press after it has to wait.
import ./tune { Pitch }

// `x` and `y` are where it went down.
pub data Finger { id: Int, x: F64, y: F64 }

// `finger` is none once it's been lifted, and for a click or a computer's key.
pub data Press { pitch: Pitch, finger: Finger? = none }

// Removes the presses that can be written now, and returns them.
pub fn take_finished(edit waiting: List<Press>) -> List<Press> {
  // None is lost, repeated or moved.
  claim identical(result + waiting, old waiting)

  // A swipe is never written, and nothing waits longer than it has to.
  claim every press in result { press.finger is none }
  claim if waiting.first() is some(next) { next.finger is not none }

  count = waiting.find_where(press => press.finger is not none) else waiting.size
  finished: List<Press> = waiting[..count]
  waiting.remove_range(0, count)
  finished
}
