import test_tabs { css, open_tab }
import ./helpers { FakeSpeaker }

with test_tabs, Speaker = FakeSpeaker {}

test "every screen fits a small phone" {
  set_time_limit(120s)
  tab = open_tab("/")
  tab.resize(340, 700)
  for control in [
    "Listen", "Write a tune", "Your set", "Challenge a friend", "Let them play here", "Start",
    "I know it!", "Show me the answer",
  ] {
    tab.click(control)
    expect not tab.overflows_horizontally(css("html"))
  }
}

test "clicking about at random breaks nothing" {
  set_time_limit(120s)
  tab = open_tab("/")
  tab.click(each("Listen", "Write a tune", "Challenge a friend"))
  tab.run_random_steps(80)
  expect tab.texts(css("h1")) == ["Hide a Tune in Plain Hearing"]
}
