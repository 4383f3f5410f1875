import test_tabs { BrowserTab, css, open_tab }
import ./helpers {
  FakeScroller, FakeSpeaker, StillPage, add_three_songs, click_all, clock_in, copied_code, guess,
  joy_code, listen, listen_for, set_address, standing_in, start, stop_after, three_songs,
}
import ./mix { Sound }
import ./roll { Scroller }
import ./scrolling { PageWatcher }
import ./set_link { ScoreToBeat }
import ./speaker { Speaker }

with test_tabs, Speaker = FakeSpeaker {}, Scroller = FakeScroller {}, PageWatcher = StillPage {}

fn board_in(tab: BrowserTab) -> List<Text> {
  tab.texts(css("tbody td")).chunks(4).map(cells => cells.join(" | "))
}

fn find_the_first(tab: BrowserTab) {
  stop_after(tab, 12.39s)
  for name in ["Yankee Doodle", "frere jacques"] { guess(tab, name) }
}

fn give_up_the_second(tab: BrowserTab) {
  stop_after(tab, 8s)
  guess(tab, "Yankee Doodle")
  tab.click("Show me the answer")
}

fn find_the_third(tab: BrowserTab) {
  stop_after(tab, 65.49s)
  guess(tab, "Jingle Bells")
}

test "a set is played a round at a time, and its total is the sum of the scores shown" {
  set_time_limit(120s)
  tab = open_tab(set_address())
  expect standing_in(tab) == ["Tune 1 of 3", "Earlier rounds 0:00.0"]
  find_the_first(tab)
  expect clock_in(tab) == "0:17.3" and not tab.is_visible("Copy my time")
  expect tab.is_visible("That’s 0:12.3 of listening, and 1 wrong guess.")

  tab.click("Next tune")
  expect standing_in(tab) == ["Tune 2 of 3", "Earlier rounds 0:17.3"]
  expect clock_in(tab) == "0:00.0" and tab.is_visible(start()) and tab.is_focused(css(".place"))
  give_up_the_second(tab)
  expect clock_in(tab) == "0:55.0" and tab.texts(css("h2")) == ["The tune was Ode to Joy"]

  tab.click("Next tune")
  expect standing_in(tab) == ["Tune 3 of 3", "Earlier rounds 1:12.3"]
  find_the_third(tab)
  expect clock_in(tab) == "1:05.4" and not tab.is_visible("Next tune")

  tab.click("See my score")
  expect board_in(tab) == [
    "Frère Jacques | Yes | 1 | 0:17.3",
    "Ode to Joy | No | 1 | 0:55.0",
    "Jingle Bells | Yes | 0 | 1:05.4",
  ]
  expect clock_in(tab) == "2:17.7" and not tab.is_visible("Count it as right")
  expect tab.count(css(".lead")) == 0

  tab.click("Copy my result")
  (words, link) = (tab.copied() else "").cut_text(" http")
  expect words == "I found 2 of 3 hidden tunes, and scored 2:17.7. Can you beat it?"
  expect (link else "").ends_with(set_address(to_beat: 1377))

  for (to_beat, lead) in [(907, "You’re 47.0 seconds behind."), (1377, "It’s a tie.")] {
    other = open_tab(set_address(to_beat: ScoreToBeat(to_beat)))
    expect board_in(other) == board_in(tab) and other.texts(css(".lead")) == [lead]
  }
}

test "a result's link shows the score to beat throughout, and how the friend compares" {
  set_time_limit(120s)
  tab = open_tab(set_address(to_beat: 1377))
  expect standing_in(tab) == ["Tune 1 of 3", "Earlier rounds 0:00.0", "Score to beat 2:17.7"]
  find_the_first(tab)
  tab.click("Next tune")
  give_up_the_second(tab)
  tab.click("Count it as right")
  expect clock_in(tab) == "0:08.0" and standing_in(tab).has("Score to beat 2:17.7")
  tab.click("Next tune")
  find_the_third(tab)
  tab.click("See my score")
  expect standing_in(tab) == ["All 3 tunes played", "Score to beat 2:17.7"]
  expect board_in(tab)[1] == "Ode to Joy | Yes | 0 | 0:08.0" and clock_in(tab) == "1:30.7"
  expect tab.is_visible("You found 3 of 3 hidden tunes.")
  expect tab.is_visible("You’re 47.0 seconds ahead.")
  expect "/#{copied_code(tab, "Copy my result")}" == set_address(to_beat: 907)
}

// The address is decoded before the page reads it, so "%" and "#" are special.
test "a result's link that's cut short or has a wrong character has come unraveled" {
  set_time_limit(120s)
  address = set_address(to_beat: 1377)
  slip = each("cut", "A", "%", "#")
  tab = open_tab(address)
  for at in 2..address.size {
    damaged = if slip == "cut" { address[..at] } else { address[..at] + slip + address[at + 1..] }
    if damaged == address or damaged == "/#" { continue }
    tab.visit(damaged)
    expect tab.texts(css("h2")) == ["This link has come unraveled."]
  }
}

// Listens for a while, and returns each sound with its start, the words on show, and the picture.
fn heard_and_seen(tab: BrowserTab, time: Duration) -> (List<(Sound, Int)>, List<Text?>) {
  before = Speaker.play.calls.size
  stop_after(tab, time)
  calls = Speaker.play.calls[before..]
  (
    calls.map(call => (call.args.sound, call.args.at - calls[0].args.at)),
    [".tune", ".decoys"].map(strand => tab.attribute(css("{strand} path:first-of-type"), "d")),
  )
}

test "each round sounds and looks as its own link did, and shows no name until it ends" {
  set_time_limit(120s)
  tab = open_tab("/")
  codes = add_three_songs(tab)
  click_all(tab, ["Your set", "Let them play here"])
  for at, code in codes {
    alone = heard_and_seen(open_tab("/#{code}", browser: "phone"), 22s)
    expect heard_and_seen(tab, 22s) == alone and alone.0.size > 50
    for later in three_songs()[at..] { expect not tab.screen().contains(later.title) }
    expect tab.is_visible(
      "Giving up scores the time you’ve listened or the reveal’s {[45, 20, 60][at]} seconds, whichever is longer, plus 30 seconds."
    )

    tab.click("Show me the answer")
    expect tab.screen().contains(three_songs()[at].title)
    if at < 2 { tab.click("Next tune") }
  }
}

test "Start over asks first, and then silences the round and goes back to the first" {
  tab = open_tab(set_address())
  click_all(tab, ["Start", "I know it!", "Show me the answer", "Next tune"])
  stop_after(tab, 1s)
  click_all(tab, ["Start over", "Keep it"])
  expect standing_in(tab) == ["Tune 2 of 3", "Earlier rounds 1:15.0"] and clock_in(tab) == "0:01.0"
  for _ in 0..2 {
    listen(tab, 1s)
    click_all(tab, ["Start over", "Clear my progress"])
    played = Speaker.play.calls.size
    listen_for(1s)
    expect standing_in(tab) == ["Tune 1 of 3", "Earlier rounds 0:00.0"]
    expect clock_in(tab) == "0:00.0" and tab.is_visible(start())
    expect Speaker.play.calls.size == played
  }
}

test "a single tune's link plays as it did before there were sets" {
  tab = open_tab("/#{joy_code}")
  stop_after(tab, 2s)
  for words in ["Tune 1 of", "Start over", "Giving up"] { expect not tab.screen().contains(words) }
  guess(tab, "Ode to Joy")
  tab.click("Copy my time")
  expect tab.copied() == "I found your hidden tune in 0:02.0."
}
