import test_tabs { BrowserTab, css, open_tab }
import ./helpers { FakeSpeaker }
import ./speaker { Speaker }

with test_tabs, Speaker = FakeSpeaker {}

const name_field = "Its name, for your friend to guess"

fn writing() -> BrowserTab {
  tab = open_tab("/")
  tab.click("Write a tune")
  tab
}

fn reopen(tab: BrowserTab) {
  tab.reload()
  tab.click("Write a tune")
}

fn write(tab: BrowserTab, keys: Str, name: Str) {
  if tab.is_enabled("Start afresh") { tab.click("Start afresh") }
  for key in keys.words() { tab.click(key) }
  tab.type(name_field, name)
}

fn notes_in(tab: BrowserTab) -> Text { tab.texts(css(".note")).join(" ") }

fn shelf_in(tab: BrowserTab) -> List<Text> { tab.texts(css(".shelved")) }

// The player has written a tune, borrowed a song over it, and reloaded.
fn after_the_bride() -> BrowserTab {
  tab = writing()
  write(tab, "C4 F4 F4 F4 C4 G4 E4 F4", "Here Comes the Bride")
  tab.type("Tempo", "200")
  tab.click("Ode to Joy")
  reopen(tab)
  tab
}

test "a tune that a borrowed song replaced is on the shelf after a reload" {
  tab = after_the_bride()
  expect shelf_in(tab) == ["Here Comes the Bride 8 notes"] and tab.is_visible("Your tunes")
  expect tab.value(name_field) == "Ode to Joy"
  tab.click("Here Comes the Bride 8 notes")
  expect notes_in(tab) == "C4 F4 F4 F4 C4 G4 E4 F4"
  expect tab.value(name_field) == "Here Comes the Bride" and tab.value("Tempo") == "200"
  expect shelf_in(tab) == ["Here Comes the Bride 8 notes"]
}
