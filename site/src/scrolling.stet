// Notes when the page last moved. presses.stet says what that means for a finger.
import browser
import ./presses { PageMovement }

pub var movement = PageMovement {}

// This is a port so that a test can do without it, since watching needs a real browser.
pub port PageWatcher {
  // Keeps `movement` up to date, for as long as the task that calls it runs.
  watch()
}

pub data ScrollEvents {}

pub ScrollEvents is PageWatcher {
  fn watch(self) {
    // The window doesn't hear a box inside the page scroll, or the view move while it's zoomed in.
    window.on_scroll(_ => note_movement())
    if window.visual_viewport is some(zoomed) { zoomed.on_scroll(_ => note_movement()) }
  }
}

fn note_movement() { @movement.latest = window.performance.now() }
