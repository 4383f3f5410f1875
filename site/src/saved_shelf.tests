import random
import test_tabs { BrowserTab, becomes_true, css }
import ./helpers {
  FakeScroller, FakeSpeaker, StillPage, agree, click_all, name_field, notes_in, write, writing,
  written,
}
import ./roll { Scroller }
import ./scrolling { PageWatcher }
import ./songbook { Song }
import ./speaker { Speaker }
import ./tune { length_name, pitch_name }

with test_tabs, Speaker = FakeSpeaker {}, Scroller = FakeScroller {}, PageWatcher = StillPage {}

fn reopen(tab: BrowserTab) {
  tab.reload()
  tab.click("Write a tune")
}

fn shelf_in(tab: BrowserTab) -> List<Text> { tab.texts(css(".shelved")) }

// The player has written a tune, borrowed a song over it, and reloaded.
fn after_the_bride() -> BrowserTab {
  tab = written("C4 F4 F4 F4 C4 G4 E4 F4", name: "Here Comes the Bride")
  tab.type("Tempo", "200")
  tab.click("Ode to Joy")
  reopen(tab)
  tab
}

test "a tune that a borrowed song replaced is on the shelf after a reload" {
  tab = after_the_bride()
  expect shelf_in(tab) == ["Here Comes the Bride 8 notes"] and tab.is_visible("Your tunes")
  expect tab.value(name_field) == "Ode to Joy"
  tab.click("Here Comes the Bride 8 notes")
  expect notes_in(tab) == "C4 F4 F4 F4 C4 G4 E4 F4"
  expect tab.value(name_field) == "Here Comes the Bride" and tab.value("Tempo") == "200"
  expect shelf_in(tab) == ["Here Comes the Bride 8 notes"]
}

test "a song is shelved only once it's been changed" {
  tab = writing()
  click_all(tab, ["Ode to Joy", "Start afresh", "Jingle Bells"])
  expect not tab.is_visible("Your tunes")
  tab.type("Tempo", "150")
  tab.click("Jingle Bells")
  expect shelf_in(tab) == ["Jingle Bells 11 notes"] and tab.value("Tempo") == "200"
  tab.click("Jingle Bells 11 notes")
  expect tab.value("Tempo") == "150"
}

test "editing a shelved tune makes another, and Undo takes neither off the shelf" {
  tab = after_the_bride()
  click_all(tab, ["Here Comes the Bride 8 notes", "G4", "Here Comes the Bride 8 notes"])

  both: List<Text> = ["Here Comes the Bride 9 notes", "Here Comes the Bride 8 notes"]
  expect notes_in(tab) == "C4 F4 F4 F4 C4 G4 E4 F4" and shelf_in(tab) == both
  expect tab.texts(css(".shelved[aria-pressed=true]")) == [both[1]]
  tab.click("Undo")
  expect notes_in(tab) == "C4 F4 F4 F4 C4 G4 E4 F4 G4" and shelf_in(tab) == both
  tab.click("Start afresh")
  expect notes_in(tab) == "" and shelf_in(tab) == both
}

test "Remove asks first, and then the tune is gone for good" {
  tab = after_the_bride()
  write(tab, "C4 D4", name: "")
  tab.click("Start afresh")
  click_all(tab, ["Remove Untitled, 2 notes", "Keep it"])
  expect shelf_in(tab) == ["Untitled 2 notes", "Here Comes the Bride 8 notes"]

  tab.click("Remove Untitled, 2 notes")
  expect tab.is_visible("Remove “Untitled” from your tunes?")
  tab.press("a")
  tab.click(agree())
  expect shelf_in(tab) == ["Here Comes the Bride 8 notes"] and notes_in(tab) == ""
  reopen(tab)
  expect shelf_in(tab) == ["Here Comes the Bride 8 notes"]
  click_all(tab, ["Remove Here Comes the Bride, 8 notes", agree()])
  expect not tab.is_visible("Your tunes")
}

test "Remove takes the tune that it asked about, though another tab has shelved one meanwhile" {
  (first, second) = (after_the_bride(), writing())
  first.click("Remove Here Comes the Bride, 8 notes")
  write(second, "C4", name: "Here Comes the Bride")
  second.click("Start afresh")
  first.click(agree())
  for tab in [first, second] { expect shelf_in(tab) == ["Here Comes the Bride 1 note"] }
}

test "two tabs share the shelf" {
  (first, second) = (writing(), writing())
  write(first, "C4", name: "One")
  first.click("Start afresh")
  write(second, "D4", name: "Two")
  second.click("Start afresh")
  for tab in [first, second] {
    expect shelf_in(tab) == ["Two 1 note", "One 1 note"]
    reopen(tab)
    expect shelf_in(tab) == ["Two 1 note", "One 1 note"]
  }
}

test "a tune that another tab has only just saved is shelved, though this one hasn't shown it" {
  tab = writing()
  theirs = `{"sheet":{"title":"Theirs","notes":[{"pitch":60,"length":2}]}}`
  tab.store(:unsent, "hidden-tune-work", theirs, is_heard: false)
  tab.click("Ode to Joy")
  expect shelf_in(tab) == ["Theirs 1 note"] and tab.value(name_field) == "Ode to Joy"
}

test "a shelved tune opens with the decoys and the reveal as they're set now" {
  tab = after_the_bride()
  tab.click("Here Comes the Bride 8 notes")
  for control in ["Listen", "New decoys", "bell", "Challenge a friend", "Tone"] {
    tab.click(control)
    expect not tab.is_visible("Your tunes")
  }

  link = tab.attribute(css("a.button"), "href")
  click_all(tab, ["Write a tune", "Ode to Joy", "Here Comes the Bride 8 notes"])

  tab.click("Challenge a friend")
  expect tab.attribute(css("a.button"), "href") == link
  tab.click("Let them play here")
  expect not tab.is_visible("Your tunes")
}

test "a name of only spaces is shown as Untitled, and comes back as it was typed" {
  tab = written("C4", name: " \u{3000}")
  click_all(tab, ["Start afresh", "Untitled 1 note"])
  expect tab.value(name_field) == " \u{3000}"
}

test "a tune that can't be shelved stays in the editor, and is shelved once there's room" {
  tab = written("C4 D4", name: "Mine")
  tab.set_storage_full(true)
  for _ in 0..2 { tab.click("Ode to Joy") }
  expect tab.is_visible("This browser couldn’t save your tune, so it hasn’t been replaced.")
  expect notes_in(tab) == "C4 D4" and shelf_in(tab).is_empty()
  tab.set_storage_full(false)
  tab.click("Ode to Joy")
  reopen(tab)
  expect tab.value(name_field) == "Ode to Joy" and shelf_in(tab) == ["Mine 2 notes"]
}

test "a long shelf with long names leaves the piano where it was, and fits the screen" {
  set_time_limit(120s)
  (width, height) = each((1280, 800), (340, 700))
  tab = writing()
  tab.resize(width, height)
  piano = tab.bounding_box(css(".piano"))
  saved = `{"notes":[{"pitch":60,"length":2}],"title":"` + "W".repeat(60) + `"}`
  for at in 0..30 { tab.store_file("hidden-tune-shelf/{at}", saved) }
  expect becomes_true(10s, () => tab.count(css(".shelved")) == 30)
  expect tab.bounding_box(css(".piano")) == piano
  expect not tab.overflows_horizontally(css("html, .shelf ul"))
  tab.click(css(".shelf li:last-child button", text: "Remove"))
  expect not tab.overflows_horizontally(css("dialog"))
}

// A tune as the editor shows it.
data Seen { name: Text, notes: List<Text>, tempo: Text }

fn seen_in(tab: BrowserTab) -> Seen {
  notes = List.filled_by(tab.count(css(".note")), at => {
    tab.name_of(css(".roll button:nth-of-type({at + 1})"))
  })

  Seen { name: tab.value(name_field), notes, tempo: tab.value("Tempo") }
}

fn seen_of(song: Song) -> Seen {
  var notes = List<Text>()
  for at, note in song.tune().notes {
    notes.push("Note {at + 1}: {pitch_name(note.pitch)}, length {length_name(note.length)}")
  }

  Seen { name: song.title, notes, tempo: "{song.tempo}" }
}

fn label_of(tune: Seen) -> Text {
  name = if tune.name == "" { "Untitled" } else { tune.name }
  "{name} {tune.notes.size.with_noun("note", "notes")}"
}

fn shelved_at(at: Int) -> Text { css(".shelf li:nth-child({at + 1}) .shelved") }

// There are few names, notes and tempos, so that tunes often match in all but one of them.
test "no tune is lost to whatever replaces it, and each comes back as it was" {
  set_time_limit(120s)
  var rng = random.new(each(0..8))
  both = [writing(), writing()]
  songs = Song.all.map(seen_of)
  var kept = List<Seen>()
  for _ in 0..50 {
    tab = both[rng.below(2)]
    before = seen_in(tab)
    var opened: Seen? = none
    match rng.below(11) {
      0 | 1 => tab.click(["C4", "G4"][rng.below(2)])
      2 => tab.type(name_field, ["", "Mine", "Jingle Bells"][rng.below(3)])
      3 => tab.type("Tempo", ["180", "200"][rng.below(2)])
      4 | 5 => {
        control = ["Undo", "Redo", "Longer", "Higher", "Delete"][rng.below(5)]
        if tab.is_enabled(control) { tab.click(control) }
      }
      6 => {
        song = [Song.bells, Song.joy][rng.below(2)]
        tab.click(song.title)
        opened = seen_of(song)
      }
      7 if not before.notes.is_empty() => {
        tab.click("Start afresh")
        opened = Seen { name: "", notes: [], tempo: "180" }
      }
      8 if not kept.is_empty() => {
        at = rng.below(kept.size)
        tab.click(shelved_at(at))
        opened = kept[at]
      }
      9 if kept.size > 1 => {
        at = rng.below(kept.size)
        tab.click(css(".shelf li:nth-child({at + 1}) button", text: "Remove"))
        is_agreed = rng.below(2) == 0
        tab.click(if is_agreed { agree() } else { "Keep it" })
        if is_agreed { _ = kept.remove(at) }
        expect seen_in(tab) == before
      }
      else => reopen(tab)
    }

    if opened is some(tune) {
      expect seen_in(tab) == tune
      if not (before.notes.is_empty() or songs.has(before) or kept.has(before)) {
        kept.insert(0, before)
      }
    }

    for either in both { expect shelf_in(either) == kept.map(label_of) }
  }

  reopen(both[0])
  expect not kept.is_empty()
  for at, tune in kept {
    // The first press may shelve one more.
    both[0].click(shelved_at(at + shelf_in(both[0]).size - kept.size))
    expect seen_in(both[0]) == tune
  }
}

test "no tune is lost to whatever replaces it while the browser's storage is full" {
  tab = after_the_bride()
  write(tab, "C4 D4 E4 G4", name: "Mine")
  tab.set_storage_full(true)
  control = each("Ode to Joy", "Start afresh", "Here Comes the Bride 8 notes")
  tab.click(control)

  // Once there's room, any change saves whatever is in the editor.
  tab.set_storage_full(false)
  click_all(tab, ["Challenge a friend", "Tone"])
  reopen(tab)
  expect notes_in(tab) == "C4 D4 E4 G4" or shelf_in(tab).has("Mine 4 notes")
}
