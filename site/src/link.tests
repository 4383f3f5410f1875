import test_tabs { BrowserTab, open_tab }
import ./helpers { FakeSpeaker, guess, joy_code, sounds_heard, standing_in, start, stop_after }
import ./mix { Sound }
import ./speaker { Speaker }

with test_tabs, Speaker = FakeSpeaker {}

// This has "Ode to Joy" and "Happy Birthday", and a score to beat of 1:01.3.
const two_tunes = "set.NgSSMwB6.613"
  + ".AAEAAAEtKGQBFFABCkYBtA9ZWWFxcWFZSTk5SVlaSEtPZGUgdG8gSm95AQ"
  + ".AAEAAAEtKGQBFFABCkYBjAwQECEROTMQECERSTtIYXBweSBCaXJ0aGRheQE"

fn is_refused(fragment: Str) -> Bool {
  open_tab("/#{fragment}").is_visible("This link has come unraveled.")
}

fn first_sounds(tab: BrowserTab) -> List<Sound> {
  before = sounds_heard().size
  stop_after(tab, 2s)
  sounds_heard()[before..][..12]
}

test "a tune's link at the end of a sentence plays as the plain one does" {
  tab = open_tab("/#{joy_code}{each(".", ")", ",", "!).")}")
  expect tab.is_visible(start())
  expect first_sounds(tab) == first_sounds(open_tab("/#{joy_code}"))
  guess(tab, "Ode to Joy")
  expect tab.is_visible("Copy my time")
}

test "a set's link at the end of a sentence shares the plain one's progress" {
  tab = open_tab("/#{two_tunes}).")
  expect standing_in(tab) == ["Tune 1 of 2", "Earlier rounds 0:00.0", "Score to beat 1:01.3"]
  stop_after(tab, 1s)
  guess(tab, "Ode to Joy")
  tab.click("Next tune")
  expect standing_in(open_tab("/#{two_tunes}"))[0] == "Tune 2 of 2"
}

test "a damaged link is refused, whatever it ends in" {
  cut = joy_code[..joy_code.size - 4]
  expect is_refused(cut) and is_refused("{cut}.") and is_refused(".")
  expect is_refused("{two_tunes[..two_tunes.size - 1]}.")
  expect is_refused("{two_tunes.cut_last('.').0}.")
  expect is_refused("{joy_code}.x") and is_refused("{joy_code}(") and is_refused(".{joy_code}")
}
