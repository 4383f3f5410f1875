import test_tabs { css, open_blank_tab, open_tab }
import ./helpers {
  FakeScroller, FakeSpeaker, StillPage, click_all, every_other, listen_for, name_field, notes_in,
  sounds_heard, starts_heard, writing,
}
import ./roll { Scroller }
import ./scrolling { PageWatcher }
import ./speaker { Speaker }

with test_tabs, Speaker = FakeSpeaker {}, Scroller = FakeScroller {}, PageWatcher = StillPage {}

test "a borrowed song is hidden at the chosen tempo, even after a reload" {
  tab = writing()
  tab.click("Happy Birthday")
  tab.type("Tempo", "120")
  tab.reload()
  tab.click("Play")
  listen_for(3s)
  expect every_other(sounds_heard(), 6).map(note => note.pitch) == [62, 62, 64, 62, 67, 66]
  expect every_other(starts_heard(), 6) == [0, 250, 500, 1000, 1500, 2000]
}

test "work that an earlier version saved is still there, and stays once it's been changed" {
  tab = open_blank_tab()
  notes = [60, 62, 64, 67].map(pitch => "\{\"pitch\":{pitch},\"length\":2}").join(",")
  sheet = "\{\"title\":\"Mine\",\"notes\":[{notes}],\"tempo\":120}"
  tab.store(:local, "hidden-tune", "\{\"sheet\":{sheet},\"destination\":\{\"side\":\"left\"}}")
  tab.visit("/")
  click_all(tab, ["Write a tune", "A4"])
  tab.reload()
  expect tab.attribute("left", "aria-pressed") == "true"
  tab.click("Write a tune")
  expect notes_in(tab) == "C4 D4 E4 G4 A4"
  expect tab.value(name_field) == "Mine" and tab.value("Tempo") == "120"
}

test "a burst of typing is undone as one step" {
  tab = writing()
  tab.click("Ode to Joy")
  for typed in ["N", "Ni", "Ninth"] { tab.type(name_field, typed) }
  tab.click("Undo")
  expect tab.value(name_field) == "Ode to Joy"
  tab.click("Undo")
  expect tab.value(name_field) == "Frère Jacques" and tab.is_disabled("Undo")
  tab.click("Redo")
  expect tab.value(name_field) == "Ode to Joy"
}

test "Undo can't erase what was done in another tab" {
  (first, second) = (open_tab("/"), open_tab("/"))
  click_all(first, ["Write a tune", "Ode to Joy"])
  click_all(second, ["Write a tune", "Jingle Bells"])
  expect first.value(name_field) == "Jingle Bells" and first.is_disabled("Undo")
}

test "a tune that a song replaced comes back with Undo, though another tab has new decoys" {
  (first, second) = (open_tab("/"), open_tab("/"))
  first.click("Write a tune")
  first.type(name_field, "Mine")
  first.click("Ode to Joy")
  second.click("New decoys")
  expect first.is_enabled("Undo")
  first.click("Undo")
  expect first.value(name_field) == "Mine"
}

test "Undo and Redo last until another tab changes the tune, and undo none of that tab's work" {
  (first, second) = (open_tab("/"), open_tab("/"))
  click_all(first, ["Write a tune", "Jingle Bells", "Ode to Joy", "Undo"])
  (screen, control) = each(
    ("Listen", "New decoys"),
    ("Listen", "lower"),
    ("Listen", "bell"),
    ("Listen", "left"),
    ("Challenge a friend", "Tone"),
    ("Write a tune", "C4"),
    ("Write a tune", "Shorter"),
    ("Write a tune", "Start afresh"),
  )
  click_all(second, [screen, control])
  is_same_tune = screen != "Write a tune"
  expect first.is_enabled("Undo") == is_same_tune and first.is_enabled("Redo") == is_same_tune
  if not is_same_tune { return }

  second.click("Challenge a friend")
  link = second.attribute(css("a.button"), "href")
  first.click("Undo")
  expect first.value(name_field) == "Frère Jacques"
  first.click("Redo")
  expect second.attribute(css("a.button"), "href") == link
}
