import test_tabs { BrowserTab, css, open_tab, role, wait }
import ./mix { Sound }
import ./plan { Plan, first_plan }
import ./puzzle { Puzzle, answer_of }
import ./roll { Scroller }
import ./scrolling { PageWatcher }
import ./separation { Destination, Instrument }
import ./set_link { ScoreToBeat, SetLink }
import ./songbook { Song }
import ./speaker { Speaker }

// A speaker that keeps the test's time. What it was asked to play is read from its calls.
pub data FakeSpeaker {}

pub FakeSpeaker is Speaker {
  fn wake(self) -> Bool { true }
  fn now(self) -> Int { Clock.now().ms() }
  fn play(self, _sound: Sound, _at: Int) {}
  fn hush(self) {}
  fn play_aside(self, _sound: Sound, _at: Int) {}
}

// These two do nothing, so that a test of "Write a tune" can stay in the simulated browser.
pub data FakeScroller {}

pub FakeScroller is Scroller {
  fn show_cursor(self) {}
}

pub data StillPage {}

pub StillPage is PageWatcher {
  fn watch(self) {}
}

// The fake's clock catches up only when a wait ends, so to the page, one long wait is a stall.
pub fn listen_for(time: Duration) {
  for _ in 0..time.ms() / 100 { wait(100ms) }
}

pub fn sounds_heard() -> List<Sound> { Speaker.play.calls.map(call => call.args.sound) }

// The single notes that were played while writing.
pub fn pitches_auditioned() -> List<Int> {
  Speaker.play_aside.calls.map(call => call.args.sound.pitch)
}

// When each sound started, counting from the first.
pub fn starts_heard() -> List<Int> {
  starts = Speaker.play.calls.map(call => call.args.at)
  starts.map(start => start - starts[0])
}

// Presses "From the top" and listens. Returns each sound since, and its start from the first one's.
pub fn heard_from_the_top(tab: BrowserTab, time: Duration) -> (List<Sound>, List<Int>) {
  before = Speaker.play.calls.size
  tab.click("From the top")
  listen_for(time)
  calls = Speaker.play.calls[before..]
  (calls.map(call => call.args.sound), calls.map(call => call.args.at - calls[0].args.at))
}

// Whether the bead for a step of the lap is lit. The top one is step 0.
pub fn is_lit(tab: BrowserTab, step: Int) -> Bool {
  strand = if step % 2 == 0 { "tune" } else { "decoys" }
  tab.count(css(".{strand} g:nth-of-type({step / 2 + 1}) .lit")) == 1
}

// Picks notes out of a mixture, or decoys if `from` is odd.
pub fn every_other<T: Copy>(items: [T], count: Size, from: Size = 0) -> List<T> {
  List.filled_by(count, at => items[from + 2 * at])
}

pub const jacques_pitches: List<Int> = [65, 67, 69, 65, 65, 67, 69, 65, 69, 70, 72, 69, 70, 72]

// These two are spelled out, since they stand for links that have already been sent.
//
// This has the song "Ode to Joy", at tempo 180. Its reveal takes 45 seconds, and moves Tone from
// 13.5 to 36 seconds and Pitch from 18 to the end. It doesn't use Position.
pub const joy_code = "AAEAAAEtKGQBHlABFEYAtA9ZWWFxcWFZSTk5SVlaSEtPZGUgdG8gSm95AQ"

// This has a tune named "Slow": C4 E4 G4 C5, each of four beats at tempo 80, so that a sound starts
// every 1.5 seconds. Nothing in its reveal moves for the first 4.5 seconds.
pub const slow_code = "AAEAAAEtKGQBFFABCkYBUAQHJz9nU2xvdwE"

pub fn click_all(tab: BrowserTab, controls: [Str]) {
  for control in controls { tab.click(control) }
}

pub const name_field = "Its name, for your friend to guess"

// Opens a tab on "Write a tune".
pub fn writing() -> BrowserTab {
  tab = open_tab("/")
  tab.click("Write a tune")
  tab
}

// Starts afresh on "Write a tune", and presses the piano's keys, as in "C4 G4".
pub fn write(tab: BrowserTab, keys: Str, name: Str? = none) {
  tab.click("Write a tune")
  if tab.count(css(".note")) > 0 { tab.click("Start afresh") }
  click_all(tab, keys.words().list())
  if name is some(typed) { tab.type(name_field, typed) }
}

// Opens a tab, and writes in it.
pub fn written(keys: Str, name: Str? = none) -> BrowserTab {
  tab = open_tab("/")
  write(tab, keys, name: name)
  tab
}

pub fn notes_in(tab: BrowserTab) -> Text { tab.texts(css(".note")).join(" ") }

// The button that says yes when the page asks about removing a tune.
pub fn agree() -> Text { css("dialog button", text: "Remove") }

// Copies the link that the screen offers, and returns its part after the "#".
pub fn copied_code(tab: BrowserTab, button: Str = "Copy the link") -> Text {
  tab.click(button)
  (tab.copied() else "").cut('#').1 else panic("a link was copied")
}

// On a first visit, adds three songs to the set. Returns the code of each one's own link.
pub fn add_three_songs(tab: BrowserTab) -> List<Text> {
  click_all(tab, ["Challenge a friend", "Add to the set"])
  jacques = copied_code(tab)

  click_all(tab, [
    "Write a tune", "Ode to Joy", "Listen", "New decoys", "bell", "Challenge a friend",
  ])
  tab.type("Length of the reveal", "20")
  tab.click("Add to the set")
  joy = copied_code(tab)

  click_all(tab, ["Write a tune", "Jingle Bells", "Listen", "reed", "Challenge a friend"])
  tab.type("Length of the reveal", "60")
  tab.click("Add to the set")
  [jacques, joy, copied_code(tab)]
}

// The puzzles that `add_three_songs` adds.
pub fn three_songs() -> List<Puzzle> {
  [
    puzzle_of(:jacques, 1, :pluck, 45), puzzle_of(:joy, 2, :bell, 20),
    puzzle_of(:bells, 2, :reed, 60),
  ]
}

fn puzzle_of(song: Song, seed: u16, instrument: Instrument, seconds: Int) -> Puzzle {
  Puzzle {
    title: answer_of(song.title),
    tune: song.tune(),
    seed,
    destination: Destination { instrument },
    plan: Plan { ..first_plan, seconds },
  }
}

pub fn start() -> Text { role(:button, "Start") }

pub fn set_address(to_beat: ScoreToBeat? = none) -> Text {
  "/#{SetLink { puzzles: three_songs(), to_beat }.code()}"
}

// The clock starts 60 ms after the press, and the page sees the fake's clock one wait late.
pub fn catch_up(more: Duration = 0ms) {
  wait(more + 60ms)
  wait(20ms)
}

pub fn listen(tab: BrowserTab, time: Duration) {
  tab.click(if tab.is_visible(start()) { "Start" } else { "Keep listening" })
  listen_for(time)
  catch_up(Duration.from_ms(time.ms() % 100))
}

pub fn stop_after(tab: BrowserTab, time: Duration) {
  listen(tab, time)
  tab.click("I know it!")
}

pub fn guess(tab: BrowserTab, name: Str) {
  tab.type("Its name", name)
  tab.press("enter")
}

pub fn clock_in(tab: BrowserTab) -> Text { tab.texts(css(".clock")).join(" ") }

// Reads a time such as "1:05.3".
pub fn tenths_in(clock: Str) -> Int {
  (minutes, some(rest)) = clock.cut(':') else panic("a clock has a colon")
  600 * (minutes.to_int() else panic("minutes"))
    + (rest.replace(".", "").to_int() else panic("seconds"))
}

pub fn standing_in(tab: BrowserTab) -> List<Text> { tab.texts(css(".standing p")) }
