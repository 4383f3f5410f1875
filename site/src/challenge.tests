import random
import test_tabs { BrowserTab, css, open_blank_tab, open_tab }
import ./helpers {
  FakeScroller, FakeSpeaker, StillPage, click_all, clock_in, copied_code, every_other, guess,
  joy_code, listen_for, name_field, sounds_heard, starts_heard, stop_after, writing,
}
import ./roll { Scroller }
import ./scrolling { PageWatcher }
import ./speaker { Speaker }

with test_tabs, Speaker = FakeSpeaker {}, Scroller = FakeScroller {}, PageWatcher = StillPage {}

fn arranged() -> BrowserTab {
  tab = open_tab("/")
  click_all(tab, ["bell", "New decoys", "Write a tune", "Ode to Joy", "Challenge a friend"])

  tab.type("Length of the reveal", "20")
  tab.type("Tone starts", "20")
  tab.type("Position starts", "10")
  tab
}

fn handed_to_friend() -> BrowserTab {
  tab = arranged()
  tab.click("Let them play here")
  tab
}

test "a friend who opens the link hears what was previewed, and isn't shown the answer" {
  tab = arranged()
  tab.click("Play")
  listen_for(10s)
  tab.click("Pause")
  previewed = sounds_heard()
  code = copied_code(tab)

  friend = open_tab("/#{code}", browser: "phone")
  friend.click("Start")
  listen_for(10s)
  expect sounds_heard() == previewed + previewed
  friend.click("I know it!")
  expect not friend.screen().contains("Joy")
  friend.click("Show me the answer")
  expect friend.screen().contains("Ode to Joy") and friend.count(css(".clock")) == 0
}

// This has "B4 B4 C5 D5:3 C5:1 A4 G4:4" at tempo 200, so a lap takes 2.4 seconds. The decoys go
// left from 4.5 to 10.5 seconds, lower from 6 to 12, and turn to a reed all at once at 9.
const sent_link = "/#yv4BAQAPKFABPDwBHkYByAdZWWFyYEk7T2RlIHRvIEpveQE"

test "a link that was already sent plays as it did, to beyond the end of its reveal" {
  friend = open_tab(sent_link)
  friend.click("Start")
  listen_for(20s)
  sounds = sounds_heard()
  for lap in 0..8 {
    notes = every_other(sounds, 7, from: 14 * lap)
    expect notes.map(note => note.pitch) == [71, 71, 72, 74, 72, 69, 67]
    expect notes.all(note => note.tone == :plain and note.pan == 0)
    expect starts_heard()[14 * lap..][..14].map(start => start - 2400 * lap)
      == [0, 150, 300, 450, 600, 750, 900, 1125, 1350, 1425, 1500, 1650, 1800, 2100]
  }

  hidden = every_other(sounds, 7, from: 1)
  expect hidden.map(decoy => decoy.pitch) == [72, 69, 67, 69, 74, 71, 72]
  expect hidden.all(decoy => decoy.tone == :plain and decoy.pan == 0)

  // The fourth lap's decoys start from 7.35 to 9.3 seconds.
  moving = every_other(sounds, 7, from: 43)
  expect moving.map(decoy => decoy.pitch) == [66, 62, 59, 59, 63, 59, 58]
  expect moving.map(decoy => decoy.pan) == [-47, -52, -57, -63, -68, -72, -80]
  expect moving[..6].all(decoy => decoy.tone == :plain) and moving[6].tone == :blend(:reed, 100)

  moved = every_other(sounds, 7, from: 99)
  expect moved.map(decoy => decoy.pitch) == [48, 45, 43, 45, 50, 47, 48]
  expect moved.all(decoy => decoy.tone == :blend(:reed, 100) and decoy.pan == -100)

  friend.click("I know it!")
  guess(friend, "Ode to Joy")
  expect friend.texts(css("h2")) == ["You found it. Ode to Joy"]
}

test "a right guess ends with the time at which the clock was stopped" {
  tab = handed_to_friend()
  stop_after(tab, 9.92s)
  listen_for(3s)
  guess(tab, "ode to joy")
  expect tab.texts(css(".clock")) == ["0:09.9"]
  expect tab.texts(css(".reading")) == ["4 semitones higher", "49% bell", "66% right"]
  tab.click("Copy my time")
  expect tab.copied() == "I found your hidden tune in 0:09.9."

  before = sounds_heard().size
  tab.click("As you stopped it")
  listen_for(1s)
  expect sounds_heard()[before + 1].pan == 66
}

test "a wrong guess costs five seconds, and doesn't move the reveal on" {
  tab = handed_to_friend()
  stop_after(tab, 2.92s)
  guess(tab, "Yesterday")
  tab.press("enter")
  expect tab.is_visible("It isn’t “Yesterday”. That added 5 seconds.")
  expect tab.texts(css(".clock")) == ["0:07.9"]
  stop_after(tab, 0.92s)
  guess(tab, "Ode to Joy")
  expect tab.texts(css(".clock")) == ["0:08.8"]
  expect tab.is_visible("That’s 0:03.8 of listening, and 1 wrong guess.")
  expect tab.texts(css(".reading")) == ["same register", "same instrument", "15% right"]
}

test "a guess that's half typed is still there after listening some more" {
  tab = handed_to_friend()
  stop_after(tab, 1s)
  tab.type("Its name", "Ode to")
  stop_after(tab, 1s)
  expect tab.value("Its name") == "Ode to"
}

test "what a friend has typed stays until they send it, whatever they do in between" {
  var rng = random.new(each(0..4))
  tab = handed_to_friend()
  stop_after(tab, 1s)
  var unsent = ""
  for _ in 0..12 {
    match rng.below(4) {
      0 => {
        unsent.add("z")
        tab.type("Its name", unsent)
      }
      1 => {
        tab.press_in("Its name", "enter")
        unsent.clear()
      }
      2 => {
        tab.hide()
        tab.show()
      }
      else => stop_after(tab, 200ms)
    }

    expect tab.value("Its name") == unsent
  }
}

// Names the tune `title`, and makes one guess at it when the clock shows 0:00.9.
fn after_guessing(name: Str, title: Str) -> BrowserTab {
  tab = writing()
  tab.type(name_field, title)
  click_all(tab, ["Challenge a friend", "Let them play here"])
  stop_after(tab, 0.92s)
  guess(tab, name)
  tab
}

test "a longer name with a slip in it ends the round, and adds no seconds" {
  tab = after_guessing("Old McDonald had a farm", "Old MacDonald")
  expect tab.texts(css("h2")) == ["You found it. Old MacDonald"]
  expect tab.texts(css(".clock")) == ["0:00.9"]
}

test "a name with another number in it adds five seconds" {
  tab = after_guessing("Symphony No. 9", "Symphony No. 5")
  expect tab.is_visible("It isn’t “Symphony No. 9”. That added 5 seconds.")
  expect tab.texts(css(".clock")) == ["0:05.9"]
}

test "a friend who knew it by another name can count that as right" {
  tab = handed_to_friend()
  stop_after(tab, 1.92s)
  guess(tab, "Beethoven's Ninth")
  click_all(tab, ["Show me the answer", "Count it as right"])
  expect tab.texts(css(".clock")) == ["0:01.9"]
}

test "a single tune that's given up has no time, until the last guess is counted as right" {
  tab = open_tab("/#{joy_code}")
  stop_after(tab, 2s)
  expect clock_in(tab) == "0:02.0"
  guess(tab, "Freude")
  tab.click("Show me the answer")
  expect tab.count(css(".clock")) == 0 and not tab.is_visible("Copy my time")

  tab.click("Count it as right")
  expect clock_in(tab) == "0:02.0" and not tab.screen().contains("wrong guess")
  tab.click("Copy my time")
  expect tab.copied() == "I found your hidden tune in 0:02.0."
}

test "going back in mid-round stops the sound" {
  tab = handed_to_friend()
  stop_after(tab, 1s)
  tab.click("Keep listening")
  tab.back()
  expect Speaker.hush.calls.size == 2 and tab.is_visible("Write a tune")
}

test "a damaged link says so, and leads on to the rest of the page" {
  tab = open_tab("/#AAEAAAEt")
  expect tab.is_visible("This link has come unraveled.")
  tab.click("Hide a tune of your own")
  expect tab.is_visible("Write a tune")
}

test "a link that's cut short is refused, even if the version's byte was pasted into its title" {
  tab = writing()
  tab.type(name_field, "Ode\u{1} to Joy")
  tab.click("Challenge a friend")
  code = copied_code(tab)
  expect Puzzle.from_code(code) is not none
  for size in 0..code.size { expect Puzzle.from_code(code.first_bytes(size)) is none }
}

test "a link that's cut short is refused, even if its title was saved with the version's byte" {
  tab = open_blank_tab()
  notes = List.filled(4, `{"pitch":60,"length":2}`).join(",")
  sheet = `{"title":"Ode\u0001 to Joy","notes":[` + notes + "]}"
  tab.store(:local, "hidden-tune", `{"sheet":` + sheet + "}")
  tab.visit("/")
  tab.click("Challenge a friend")
  code = copied_code(tab)
  for size in 0..code.size { expect Puzzle.from_code(code.first_bytes(size)) is none }
  expect Puzzle.from_code(code)?.title == "Ode to Joy"
}

test "a tune with no name can't be sent" {
  tab = writing()
  tab.type(name_field, " ")
  tab.click("Challenge a friend")
  expect not tab.is_visible("Copy the link")
  tab.click("Name the tune")
  expect tab.is_visible("Hide it")
}

// Returns the words and the threads that a friend sees after listening to a song for a while.
fn seen_by_friend(song: Str, time: Duration) -> List<Text?> {
  tab = open_tab("/", browser: "{song} for {time}")
  click_all(tab, ["Write a tune", song, "Challenge a friend", "Let them play here"])

  stop_after(tab, time)
  [
    tab.texts(css("main")).join(""),
    tab.attribute(css(".tune path:first-of-type"), "d"),
    tab.attribute(css(".decoys path:first-of-type"), "d"),
  ]
}

test "two songs of fourteen notes look the same to a friend until the decoys start to move" {
  set_time_limit(120s)
  (first, second) = ("Frère Jacques", "Twinkle, Twinkle, Little Star")
  expect seen_by_friend(first, 8s) == seen_by_friend(second, 8s)
  expect seen_by_friend(first, 12s) != seen_by_friend(second, 12s)
}

test "afterward the tune can be heard hidden, or alone" {
  tab = handed_to_friend()
  stop_after(tab, 10s)
  tab.click("Show me the answer")
  before = sounds_heard().size
  (choice, stride) = each(("Hidden", 2), ("Alone", 1))
  tab.click(choice)
  listen_for(2s)
  sounds = sounds_heard()
  expect List.filled_by(4, at => sounds[before + stride * at].pitch) == [71, 71, 72, 74]
  expect sounds[before..].all(sound => sound.pan == 0 and sound.tone == :plain)
}
