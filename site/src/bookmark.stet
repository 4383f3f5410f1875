// Keeps a player's clock and its place in the loop, and decides where playing goes on from.
import ./mix { lap_time }
import ./playhead { Playhead }
import ./tune { Tune }

// Two tabs that are both playing stay closer than this.
const longest_lag_ms = 1000

// `heard` is how far the loop has been played before a reload, or in another tab.
pub helper bookmark(tune: Tune, heard: Playhead) {
  // How far it has been played here.
  var played = Playhead {}

  // The tune whose laps `played` counts.
  var counted_tune: Tune = tune

  // From a press of "From the top" until the next pause, another tab can move the clock but not the
  // place in the loop, so that no note is skipped.
  var holds_place = false

  pub live playhead = max(@played, heard)

  // A tab whose sound was suspended has to resume, or it would play with its clock standing still.
  pub live is_left_behind = heard.time - @played.time > longest_lag_ms

  pub fn catch_up() { @played = @playhead }

  // Returns how far into the loop to go on from, in milliseconds.
  pub fn resume() -> Int {
    if @holds_place { @played = @played.with_time(@playhead.time) } else { catch_up() }

    // If the laps gone by were counted again with other notes, the loop would jump.
    if tune.notes != @counted_tune.notes { @played = @played.without_laps(lap_time(@counted_tune)) }

    @counted_tune = tune
    @played.position()
  }

  // What the clock reads when the loop is at `position`.
  pub fn time_at(position: Int) -> Int { @played.top + position }

  // The clock stands still during the lead-in, while the loop is short of where it resumed.
  pub fn advance_to(position: Int) { @played.time = max(@played.time, time_at(position)) }

  pub fn hold_from_the_top() {
    @played = @played.from_the_top()
    @holds_place = true
  }

  pub fn release() { @holds_place = false }

  pub fn reset() { @played = Playhead {} }
}
