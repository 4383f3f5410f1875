#!/usr/bin/env -S python3 -B
"""Tries sets in real time: the largest, two windows at once, a killed browser and no storage."""

import json
import unittest

from chromium import LINK, REFUSE_STORAGE, PageTest

# A machine with no sound device has an audio clock that stands still.
RUNNING_CLOCK = """
    Object.defineProperty(BaseAudioContext.prototype, "currentTime", {
        get: () => performance.now() / 1000,
    });
"""

CLOCK = "document.querySelector('.clock').textContent"
SONGS = ["Frère Jacques", "Ode to Joy"]


def texts(selector):
    return f"[...document.querySelectorAll({json.dumps(selector)})].map(it => it.textContent)"


class SetTest(PageTest):
    first_script = RUNNING_CLOCK

    def add_songs(self):
        """Returns the set's link."""
        self.open()
        for song in SONGS:
            self.click("Write a tune")
            self.borrow(song)
            self.add_to_set()
        return self.evaluate(LINK)

    def seconds_shown(self):
        minutes, seconds = self.evaluate(CLOCK).split(":")
        return 60 * int(minutes) + float(seconds)

    def guess(self, name):
        self.evaluate("document.querySelector('form input').focus()")
        self.send("Input.insertText", text=name)
        self.settle()
        self.click("Guess")


class SavingTest(SetTest):
    def test_the_set_outlasts_a_killed_browser_and_a_tune_that_is_added_before_it_is_back(self):
        self.add_songs()
        self.kill_soon_and_restart()
        self.open_with_slow_disk()
        self.click("Write a tune")
        self.rename("Mine")
        self.click("Challenge a friend", "Add to the set", "Your set")
        self.release_disk()
        self.wait_for(f"{texts('.entry h3')}.length == 3")
        self.assertEqual(self.evaluate(texts(".entry h3")), SONGS + ["Mine"])

    def test_progress_outlasts_a_killed_browser(self):
        link = self.add_songs()
        self.click("Let them play here", "Start", "I know it!", "Show me the answer", "Next tune")
        self.click("Start")
        self.wait_for(f"{CLOCK} >= '0:01.0'")
        self.click("I know it!")
        self.guess("Yankee Doodle")
        clock = self.evaluate(CLOCK)
        self.kill_soon_and_restart()
        self.open(link)
        self.wait_for(f"{texts('.place')}[0] == 'Tune 2 of 2' && {CLOCK} == '{clock}'")

    def test_playing_before_a_crash_is_recovered_from_loses_none_of_the_friends_own_work(self):
        link = self.add_songs()
        self.kill_soon_and_restart()
        self.open_with_slow_disk(link)
        self.click("Start")
        self.wait_for(f"{CLOCK} >= '0:01.0'")
        self.release_disk()
        self.click("Hide a tune of your own", "Your set")
        self.wait_for(f"{LINK} == '{link}'")
        self.click("Write a tune")
        self.wait_for_song(SONGS[-1])

    def test_a_reload_while_listening_loses_under_a_second(self):
        self.add_songs()
        self.click("Let them play here", "Start")
        self.wait_for(f"{CLOCK} >= '0:02.0'")
        heard = self.seconds_shown()
        self.reload()
        self.wait_for("document.querySelector('form input')")
        self.assertGreaterEqual(self.seconds_shown(), heard - 1)

    def test_no_wrong_guess_is_lost_while_another_window_is_playing(self):
        link = self.add_songs()
        self.click("Let them play here", "Start")
        playing = self.open_window()
        self.open(link)
        self.wait_for("document.querySelector('form input')")
        for count in range(60):
            self.guess(f"Tune {count}")
        self.click("Show me the answer", "Next tune", "Start", "I know it!", "Show me the answer")
        self.click("See my score")

        self.switch_to(playing)
        self.wait_for(f"{texts('td')}.length == 8")
        self.assertEqual(self.evaluate(texts("td"))[:3], [SONGS[0], "No", "60"])

    def test_the_longest_set_plays_to_its_scoreboard(self):
        self.open()
        names = self.add_longest_set()
        self.click("Let them play here")
        for name in names:
            self.click("Start", "From the top", "I know it!")
            self.guess(name)
            self.click("From the top")
            self.click("See my score" if name == names[-1] else "Next tune")
        self.assertEqual(self.evaluate(texts("td:first-child")), names)
        self.assertEqual(self.evaluate(texts("h2")), ["You found 10 of 10 hidden tunes."])


class NoStorageTest(SetTest):
    first_script = RUNNING_CLOCK + REFUSE_STORAGE

    def test_a_browser_that_saves_nothing_can_make_a_set_and_play_it(self):
        self.add_songs()
        self.click("Let them play here")
        for button in ["Next tune", "See my score"]:
            self.click("Start")
            self.wait_for(f"{CLOCK} >= '0:00.6'")
            self.click("I know it!")
            self.guess("Yankee Doodle")
            self.click("Show me the answer", button)
        self.assertEqual(self.evaluate(CLOCK), "2:40.0")


unittest.main()
