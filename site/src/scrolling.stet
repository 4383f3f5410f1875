// Tells a finger that's put down to stop the page from one that's meant to press something. A
// browser makes no click of the first kind, but does send its pointer events.
import browser

// A page that's coasting to rest may go several frames without moving a pixel.
const settling_ms = 200.0

// When the page last moved, on the clock of an event's `time_stamp`.
var moved_at: F64? = none

// This is a port so that a test can do without it, since watching needs a real browser.
pub port PageWatcher {
  // Keeps `moved_at` up to date, for as long as the task that calls it runs.
  watch()
}

pub data ScrollEvents {}

pub ScrollEvents is PageWatcher {
  fn watch(self) {
    // The window doesn't hear a box inside the page scroll, or the view move while it's zoomed in.
    window.on_scroll(_ => note_movement())
    if window.visual_viewport is some(zoomed) { zoomed.on_scroll(_ => note_movement()) }
  }
}

fn note_movement() { @moved_at = window.performance.now() }

pub fn has_moved_since(time: F64) -> Bool { @moved_at is some(moved) and moved >= time }

pub fn stops_the_page(pointer: PointerEvent) -> Bool {
  pointer.touch and has_moved_since(pointer.time_stamp - settling_ms)
}
