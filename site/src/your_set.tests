import json
import test_tabs { BrowserTab, css, open_tab, wait }
import ./helpers {
  FakeScroller, FakeSpeaker, StillPage, add_three_songs, agree, click_all, copied_code, guess,
  name_field, three_songs, write,
}
import ./roll { Scroller }
import ./scrolling { PageWatcher }
import ./sheet { Sheet }
import ./speaker { Speaker }
import ./tune { Note }

with test_tabs, Speaker = FakeSpeaker {}, Scroller = FakeScroller {}, PageWatcher = StillPage {}

fn with_three_songs() -> BrowserTab {
  tab = open_tab("/")
  _ = add_three_songs(tab)
  tab
}

fn names_in(tab: BrowserTab) -> List<Text> {
  tab.click("Your set")
  tab.texts(css(".entry h3"))
}

fn sizes_in(tab: BrowserTab) -> List<Text> {
  tab.click("Your set")
  tab.texts(css(".entry .muted"))
}

fn add_as(tab: BrowserTab, name: Str) {
  tab.click("Write a tune")
  tab.type(name_field, name)
  click_all(tab, ["Challenge a friend", "Add to the set"])
}

test "the set lists its tunes as they were added, after a reload and in another tab" {
  other = open_tab("/")
  expect names_in(other).is_empty() and other.screen().contains("Your set is empty.")
  tab = with_three_songs()
  expect tab.is_visible("Added to your set.")
  for name in ["Jacques", "Joy", "Jingle"] { expect not tab.screen().contains(name) }

  tab.reload()
  for either in [tab, other] {
    expect names_in(either) == ["Frère Jacques", "Ode to Joy", "Jingle Bells"]
    expect sizes_in(either) == [
      "14 notes, revealed in 45 seconds",
      "15 notes, revealed in 20 seconds",
      "11 notes, revealed in 60 seconds",
    ]
    expect either.texts(css(".warning")) == [early_warning]
    expect either.count(css("li:nth-child(2) .warning")) == 1
  }
}

test "a tune can't be added until it's named, and the set shows while the editor is empty" {
  tab = with_three_songs()
  click_all(tab, ["Write a tune", "Start afresh"])
  expect names_in(tab).size == 3
  click_all(tab, ["Write a tune", "C4", "D4", "E4", "F4", "Challenge a friend"])
  expect not tab.is_visible("Add to the set")
  add_as(tab, "Mine")
  expect names_in(tab) == ["Frère Jacques", "Ode to Joy", "Jingle Bells", "Mine"]
}

test "a tune of the same name is replaced in its place, and only if the player agrees" {
  tab = with_three_songs()
  click_all(tab, ["Write a tune", "Ode to Joy", "Challenge a friend"])
  tab.type("Length of the reveal", "30")
  expect sizes_in(tab)[1] == "15 notes, revealed in 20 seconds"

  click_all(tab, ["Challenge a friend", "Add to the set"])
  expect tab.is_visible("Replace the tune of this name in your set?")
  expect not tab.screen().contains("Joy")
  tab.click("Keep the old one")
  expect sizes_in(tab)[1] == "15 notes, revealed in 20 seconds"

  click_all(tab, ["Challenge a friend", "Add to the set", "Replace it"])
  expect names_in(tab) == ["Frère Jacques", "Ode to Joy", "Jingle Bells"]
  expect sizes_in(tab)[1] == "15 notes, revealed in 30 seconds" and tab.count(css(".warning")) == 0

  add_as(tab, "Ode to joy")
  expect names_in(tab) == ["Frère Jacques", "Ode to Joy", "Jingle Bells", "Ode to joy"]
}

test "an eleventh name is refused, but one of the ten can be replaced" {
  tab = open_tab("/")
  names = List.filled_by(10, at => "Tune {at}")
  for name in names { add_as(tab, name) }
  add_as(tab, "One too many")
  expect tab.is_visible("A set can have 10 tunes at most.") and names_in(tab) == names

  click_all(tab, ["Write a tune", "C4"])
  add_as(tab, "Tune 3")
  tab.click("Replace it")
  expect names_in(tab) == names and sizes_in(tab)[3] == "15 notes, revealed in 45 seconds"
}

test "a tune moves up or down, but not off either end" {
  tab = with_three_songs()
  click_all(tab, ["Your set", "Move Jingle Bells up"])
  expect names_in(tab) == ["Frère Jacques", "Jingle Bells", "Ode to Joy"]
  tab.click("Move Frère Jacques down")
  tab.reload()
  expect names_in(tab) == ["Jingle Bells", "Frère Jacques", "Ode to Joy"]
  expect tab.is_disabled("Move Jingle Bells up") and tab.is_disabled("Move Ode to Joy down")
}

test "a tune can be moved by its handle too" {
  set_time_limit(120s)
  tab = with_three_songs()
  tab.click("Your set")
  tab.focus(css(".set li:first-child > button"))
  for key in ["space", "down", "down", "space"] { tab.press(key) }
  expect names_in(tab) == ["Ode to Joy", "Jingle Bells", "Frère Jacques"]
}

test "Remove asks, and takes the tune that it asked about though another tab has moved it" {
  (first, second) = (with_three_songs(), open_tab("/"))
  click_all(first, ["Your set", "Remove Ode to Joy", "Keep it"])
  expect names_in(first).size == 3

  first.click("Remove Ode to Joy")
  expect first.is_visible("Remove “Ode to Joy” from your set?")
  click_all(second, ["Your set", "Move Ode to Joy up"])
  first.click(agree())
  for tab in [first, second] { expect names_in(tab) == ["Frère Jacques", "Jingle Bells"] }
}

test "a tune that another tab removes while the page asks to replace it is added at the end" {
  (first, second) = (with_three_songs(), open_tab("/"))
  add_as(first, "Frère Jacques")
  click_all(second, ["Your set", "Remove Frère Jacques", agree()])
  first.click("Replace it")
  expect names_in(second) == ["Ode to Joy", "Jingle Bells", "Frère Jacques"]
}

test "Open shelves the editor's tune, and gives back the link that was added" {
  tab = open_tab("/")
  codes = add_three_songs(tab)
  write(tab, "C4 D4 E4 F4", name: "Mine")
  for (at, name) in [(1, "Ode to Joy"), (0, "Frère Jacques"), (2, "Jingle Bells")] {
    click_all(tab, ["Your set", "Open {name}"])
    expect tab.value(name_field) == name and tab.texts(css(".shelved")) == ["Mine 4 notes"]
    tab.click("Challenge a friend")
    expect copied_code(tab) == codes[at]
  }

  tab.type("Length of the reveal", "30")
  expect sizes_in(tab)[2] == "11 notes, revealed in 60 seconds"
}

test "Open changes nothing if the editor's tune can't be shelved" {
  tab = with_three_songs()
  write(tab, "C4 D4 E4 F4", name: "Mine")
  tab.click("Challenge a friend")
  code = copied_code(tab)
  tab.set_storage_full(true)
  click_all(tab, ["Your set", "Open Ode to Joy", "Challenge a friend"])
  expect tab.is_visible("This browser couldn’t save your tune, so it hasn’t been replaced.")
  expect copied_code(tab) == code
}

test "after Open, a song's name goes with its last note, and a typed one stays" {
  tab = with_three_songs()
  write(tab, "C4 D4 E4 F4", name: "Mine")
  add_as(tab, "Happy Birthday")
  (name, notes, left) = each(("Jingle Bells", 11, ""), ("Happy Birthday", 4, "Happy Birthday"))
  click_all(tab, ["Your set", "Open {name}"])
  for _ in 0..notes { tab.click("Delete") }
  expect tab.value(name_field) == left
}

test "a set has a link once it has two tunes" {
  tab = open_tab("/")
  click_all(tab, ["Challenge a friend", "Add to the set", "Your set"])
  expect not tab.is_visible("Copy the link") and not tab.is_visible("Let them play here")
  add_as(tab, "Brother John")
  tab.click("Your set")
  code = copied_code(tab)
  expect tab.attribute(css("a.button"), "href") == "#{code}"
}

test "the set's link holds just what each tune's own link did, in the order listed" {
  tab = open_tab("/")
  codes = add_three_songs(tab)
  expect codes == three_songs().map(puzzle => puzzle.code())
  click_all(tab, ["Your set", "Move Jingle Bells up"])
  expect SetLink.from_code(copied_code(tab))
    == SetLink { puzzles: [0, 2, 1].map(at => three_songs()[at]) }
}

test "the largest set plays in the order listed, and its list and scoreboard fit a phone" {
  set_time_limit(240s)
  tab = open_tab("/")
  tab.resize(360, 700)
  notes = List.filled_by(48, at => Note { pitch: 60 + at % 25, length: 8 })
  tab.store(:unsent, "hidden-tune-work", "\{\"sheet\":{json.encode(Sheet { notes })}}")
  names = List.filled_by(11, at => "{"W".repeat(58)}{at + 10}")
  for name in names { add_as(tab, name) }
  expect tab.is_visible("A set can have 10 tunes at most.")
  add_as(tab, names[4])
  click_all(tab, ["Replace it", "Your set"])

  // No time has passed, so all twelve notices are still up.
  wait(60s)
  click_all(tab, ["Move {names[9]} up", "Remove {names[0]}", agree()])

  listed = names[1..8] + [names[9], names[8]]
  expect names_in(tab) == listed and sizes_in(tab).all(size => size.starts_with("48 notes"))
  expect not tab.overflows_horizontally(css("html, [role=tablist], .entry"))

  tab.click("Let them play here")
  for at, name in listed {
    click_all(tab, ["Start", "I know it!"])
    guess(tab, "Yankee Doodle")
    tab.click("Show me the answer")
    expect tab.texts(css("h2 em")) == [name] and not tab.overflows_horizontally(css("html"))
    tab.click(if at < 8 { "Next tune" } else { "See my score" })
  }

  expect tab.texts(css("tbody td:first-child")) == listed
  expect tab.texts(css(".clock")) == ["12:00.0"]
  expect not tab.overflows_horizontally(css("html, td"))
  for cell in tab.bounding_boxes(css("th, td")) { expect cell.x + cell.width <= 344.0 }
}
