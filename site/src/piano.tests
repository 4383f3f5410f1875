import random
import test_tabs { BoundingBox, BrowserTab, css, open_blank_tab, wait }
import ./helpers { FakeSpeaker, click_all, notes_in, pitches_auditioned, write, written }
import ./speaker { Speaker }
import ./tune { pitch_name }

with test_tabs, Speaker = FakeSpeaker {}

// Starts afresh on a touch screen, and scrolls until the whole piano shows.
fn blank_on_a_touch_screen(width: Int, height: Int) -> BrowserTab {
  tab = open_blank_tab()
  tab.add_touch_screen()
  tab.resize(width, height)
  tab.visit("/")
  write(tab, "")
  piano = tab.bounding_box(css(".piano"))
  tab.scroll_by(css(".roll"), 0, max(piano.y + piano.height + 20.0 - F64(height), 0.0))
  wait(1s)
  tab
}

fn keys_in(tab: BrowserTab) -> List<BoundingBox> { tab.bounding_boxes(css(".piano button")) }

test "no key moves while a tune is tapped on a touch screen" {
  set_time_limit(120s)
  (width, height) = each((360, 740), (390, 844), (430, 932), (768, 1024))
  tab = blank_on_a_touch_screen(width, height)
  places = keys_in(tab)
  for key in "C4 C4 G4 G4 A4 A4 G4".words() {
    tab.tap(key)
    expect keys_in(tab) == places
  }

  expect notes_in(tab) == "C4 C4 G4 G4 A4 A4 G4"
}

test "no key moves as the warning about a narrow tune comes and goes" {
  set_time_limit(120s)
  (width, height) = each((360, 740), (390, 844), (430, 932), (768, 1024))
  tab = blank_on_a_touch_screen(width, height)
  places = keys_in(tab)
  for control in ("E4 ".repeat(7) + "G4" + " Delete".repeat(8)).words() {
    tab.tap(control)
    expect keys_in(tab) == places and not tab.overflows_horizontally(css("html"))
    expect tab.has_text(css(".composer"), "too close in pitch")
      == (4 <= tab.count(css(".note")) <= 7)
  }

  expect notes_in(tab) == ""
}

test "the piano stays under the finger on a phone that's turned sideways" {
  tab = written("")
  tab.resize(800, 340)
  tab.hover("G5")
  tab.scroll_by("G5", 0, 60)
  wait(1s)
  place = tab.bounding_box("G5")
  tab.tap("G5")
  wait(1s)
  expect notes_in(tab) == "G5" and tab.bounding_box("G5") == place
}

test "whatever moves the cursor, the notes scroll to it and the page stays still" {
  set_time_limit(120s)
  (width, height) = each((800, 340), (340, 500))
  tab = written("")
  tab.click("When the Saints Go Marching In")
  tab.resize(width, height)
  for control in ["Previous note", "Next note", "C6", "Delete"] {
    tab.hover(control)
    tab.scroll_by(control, 0, tab.bounding_box(control).y - 20.0)
    wait(1s)
    place = tab.bounding_box(css(".piano"))
    for _ in 0..6 { tab.tap(control) }
    wait(1s)
    expect tab.bounding_box(css(".piano")) == place
    (roll, cursor) = (tab.bounding_box(css(".roll")), tab.bounding_box(css("#cursor")))
    expect roll.x < cursor.x < roll.x + roll.width
  }
}

// This is by its name, where a white key has no black one over it.
fn put_finger(tab: BrowserTab, key: Str, finger: Int) {
  tab.finger_down(key, 15, if key.contains("♯") { 30 } else { 80 }, finger: finger)
}

fn pitches_heard() -> Text {
  pitches_auditioned().map(pitch => pitch_name(pitch)).join(" ")
}

test "fingers that overlap each write their note, and a swipe writes none" {
  set_time_limit(120s)
  tab = blank_on_a_touch_screen(390, 844)
  tab.tap("C4")
  put_finger(tab, "D4", 1)
  put_finger(tab, "E4", 2)
  wait(30ms)
  for finger in [1, 2] { tab.finger_up(finger: finger) }
  tab.tap("F4")
  put_finger(tab, "G4", 1)
  put_finger(tab, "A4", 2)
  for finger in [2, 1] { tab.finger_up(finger: finger) }
  expect notes_in(tab) == "C4 D4 E4 F4 G4 A4" and pitches_heard() == notes_in(tab)

  top = tab.bounding_box("B4").y
  put_finger(tab, "B4", 1)
  tab.finger_move("B4", 15, 180)
  tab.finger_up()
  expect tab.bounding_box("B4").y > top + 50.0

  for key in ["enter", "space"] { tab.press_in("C4", key) }
  expect notes_in(tab) == "C4 D4 E4 F4 G4 A4 C4 C4" and pitches_heard() == notes_in(tab)
}

test "fingers that wobble as they overlap are still presses, but one that slides is a swipe" {
  set_time_limit(120s)
  tab = blank_on_a_touch_screen(390, 844)
  for at, key in ["C4", "E4", "G4"] { put_finger(tab, key, at + 1) }
  tab.finger_move("C4", 12, 83, finger: 1)
  tab.finger_move("G4", 18, 77, finger: 3)
  for y in [30.0, 80.0] { tab.finger_move("E4", 15, y, finger: 2) }
  for finger in [3, 2, 1] { tab.finger_up(finger: finger) }
  expect notes_in(tab) == "C4 G4" and pitches_heard() == "C4 G4"
}

test "a finger that was down when the screen was left holds nothing up" {
  set_time_limit(120s)
  tab = blank_on_a_touch_screen(390, 1200)
  put_finger(tab, "C4", 1)
  tab.click("Your set")
  tab.finger_up()
  click_all(tab, ["Write a tune", "D4"])
  expect notes_in(tab) == "D4"
}

// Each key is given with the letter that plays it.
const lettered_keys: List<(Text, Text)> = [
  ("C4", "a"), ("C♯4", "w"), ("E4", "d"), ("G4", "g"), ("A♯4", "u"), ("D5", "l"),
]

test "however the presses overlap, each sounds and is written once, in the order they began" {
  set_time_limit(120s)
  var rng = random.new(each(0..4))
  tab = blank_on_a_touch_screen(390, 1200)

  // Every press so far, and for each finger that's down, which of them it is.
  var pressed = List<Text?>(), held = Map<Int, Int>()
  for _ in 0..30 {
    (key, letter) = lettered_keys[rng.below(lettered_keys.size)]
    finger = rng.between(1, 3)
    match rng.below(12) {
      0 => tab.click(key)
      1 => tab.press_in(key, if finger == 1 { "enter" } else { "space" })
      2 => tab.press(letter)
      3 if not held.is_empty() => {
        tab.cancel_touch()
        for _, at in held { pressed[at] = none }
        held.clear()
        continue
      }
      _ if held.has(finger) => {
        tab.finger_up(finger: finger)
        _ = held.swap_remove(finger)
        continue
      }
      else => {
        put_finger(tab, key, finger)
        held[finger] = pressed.size
      }
    }

    pressed.push(key)
  }

  for finger, _ in held { tab.finger_up(finger: finger) }
  expect notes_in(tab) == pressed.filter_map(key => key).join(" ")
  expect pitches_heard() == notes_in(tab)
}

// Moves the page up or down, by little enough that all of the piano stays in sight at 390 by 844.
fn move_page(tab: BrowserTab) {
  before = tab.bounding_box(css(".piano")).y
  tab.scroll_by(css(".piano"), 0, if before > 500.0 { 60 } else { -60 })
  wait(20ms)
  expect tab.bounding_box(css(".piano")).y != before
}

test "however the page moves, only a finger that goes down within a fifth of a second is left out" {
  set_time_limit(120s)
  var rng = random.new(each(0..4))
  tab = blank_on_a_touch_screen(390, 844)

  // Every press that counts, and for each finger that's down, which of them it is, if any.
  var pressed = List<Text>(), held = Map<Int, Int?>()
  var moved = Clock.now() - 1s
  for _ in 0..24 {
    if rng.below(3) == 0 {
      move_page(tab)
      moved = Clock.now()
    }

    // The page hears of a move with its next frame, so the very edge isn't tried.
    wait([0ms, 50ms, 150ms][rng.below(3)])
    if 150ms < Clock.now() - moved < 220ms { wait(70ms) }

    (key, letter) = lettered_keys[rng.below(lettered_keys.size)]
    finger = rng.between(1, 2)
    match rng.below(9) {
      0 => tab.click(key)
      1 => tab.press_in(key, if finger == 1 { "enter" } else { "space" })
      2 => tab.press(letter)
      _ if held.has(finger) => {
        tab.finger_up(finger: finger)
        _ = held.swap_remove(finger)
        continue
      }
      else => {
        put_finger(tab, key, finger)
        held[finger] = if Clock.now() - moved < 200ms { none } else { pressed.size }
        if held[finger] is none { continue }
      }
    }

    pressed.push(key)

    // Only a finger that counts holds up the presses after it.
    expect notes_in(tab)
      == pressed[..held.values().filter_map(at => at).min() else pressed.size].join(" ")
  }

  for finger, _ in held { tab.finger_up(finger: finger) }
  expect notes_in(tab) == pressed.join(" ") and pitches_heard() == notes_in(tab)
}

test "no tap is lost while the notes scroll to follow them" {
  set_time_limit(120s)
  tab = blank_on_a_touch_screen(390, 844)
  keys = "C4 D4 E4 F4 G4 ".repeat(4)
  for key in keys.words() {
    tab.tap(key)
    wait(100ms)
  }

  expect notes_in(tab) == keys.trim() and pitches_heard() == notes_in(tab)
  expect tab.bounding_boxes(css(".note"))[0].x < 0.0
}

test "a click and a letter write just after the wheel has moved the page" {
  tab = written("")
  tab.resize(1280, 600)
  before = tab.bounding_box("G4").y
  tab.scroll_by(css("h2"), 0, 200)
  wait(30ms)
  expect tab.bounding_box("G4").y < before
  tab.click("G4")
  tab.press("a")
  expect notes_in(tab) == "G4 C4"
}

test "a finger that stops the page on a written note or the tempo changes nothing" {
  set_time_limit(120s)
  (target, is_moving) = (each(css(".note", text: "E4"), "Tempo"), each(true, false))
  tab = blank_on_a_touch_screen(390, 844)
  click_all(tab, ["C4", "E4", "G4"])
  tab.scroll_by(css(".piano"), 0, 200)
  wait(if is_moving { 50ms } else { 300ms })
  tab.finger_down(target, 20, 12)
  tab.finger_move(target, 20, -8)
  tab.finger_up()
  wait(1s)
  tab.tap("C5")
  is_unchanged = notes_in(tab) == "C4 E4 G4 C5"
    and pitches_heard() == notes_in(tab)
    and tab.value("Tempo") == "180"
  expect is_unchanged == is_moving
}

fn tap_slowest_tempo(tab: BrowserTab) {
  tab.finger_down("Tempo", 2, 12)
  tab.finger_up()
}

test "after a tap on the tempo has stopped the page, an arrow key or a later tap still sets it" {
  set_time_limit(120s)
  tab = blank_on_a_touch_screen(390, 844)
  tab.scroll_by(css(".piano"), 0, 200)
  wait(50ms)
  tap_slowest_tempo(tab)
  expect tab.value("Tempo") == "180" and tab.is_visible("Tempo: 180 beats a minute")
  tab.press_in("Tempo", "right")
  expect tab.value("Tempo") == "185" and tab.is_visible("Tempo: 185 beats a minute")
  wait(500ms)
  tap_slowest_tempo(tab)
  expect tab.value("Tempo") == "80" and tab.is_visible("Tempo: 80 beats a minute")
}

test "a finger on a key presses nothing else, though the page moves a button under it" {
  set_time_limit(120s)
  tab = blank_on_a_touch_screen(390, 844)
  move_page(tab)
  wait(1s)
  (key, button) = (tab.bounding_box("C♯4"), tab.bounding_box("Lower"))
  expect button.x < key.x + 15.0 < button.x + button.width
  put_finger(tab, "C♯4", 1)
  tab.scroll_by(css(".piano"), 0, button.y + button.height / 2.0 - (key.y + 30.0))
  wait(50ms)
  tab.finger_up()
  expect notes_in(tab) == "C♯4" and pitches_heard() == "C♯4"
}
