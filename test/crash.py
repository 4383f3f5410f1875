#!/usr/bin/env -S python3 -B
"""Kills the browser just after the player has made something, and looks for it again."""

import unittest

from chromium import LINK, PageTest


class CrashTest(PageTest):
    def test_work_outlasts_a_browser_that_is_killed_two_seconds_later(self):
        self.open()
        self.click("New decoys", "bell", "Write a tune")
        self.borrow("Ode to Joy")
        self.click("C4", "Longer", "Challenge a friend", "Tone")
        link = self.evaluate(LINK)
        self.assertTrue(link)

        self.kill_soon_and_restart()
        self.open()
        self.click("Challenge a friend")
        self.wait_for(f"{LINK} == '{link}'")

    def test_a_tune_is_on_the_shelf_if_the_browser_is_killed_as_soon_as_it_is_replaced(self):
        self.open()
        self.click("Write a tune", "C4")
        self.borrow("Ode to Joy")

        self.kill_and_restart()
        self.open()
        self.click("Write a tune", "Frère Jacques 15 notes")
        self.wait_for("document.querySelector('[aria-label=\"Note 15: C4, length 1\"]')")

    def test_a_song_that_is_pressed_before_the_work_is_recovered_opens_and_shelves_it(self):
        self.open()
        self.click("Write a tune", "C4")

        self.kill_soon_and_restart()
        self.open_with_slow_disk()
        self.click("Write a tune", "Ode to Joy")
        self.release_disk()
        self.wait_for_song("Ode to Joy")
        self.click("Frère Jacques 15 notes")
        self.wait_for("document.querySelector('[aria-label=\"Note 15: C4, length 1\"]')")


unittest.main()
