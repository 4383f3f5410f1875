#!/usr/bin/env -S python3 -B
"""Copies a link in a browser that has no clipboard, as on a site that isn't served by HTTPS."""

import unittest

from chromium import PageTest

NOTICE = "document.querySelector('[data-kind=error]')"


class CopyingTest(PageTest):
    first_script = "delete Navigator.prototype.clipboard; document.execCommand = () => false"

    def copy_link(self, tab, width, height):
        self.resize(width, height)
        self.click(tab, "Copy the link")
        self.wait_for(NOTICE)
        link = self.evaluate("document.querySelector('a.button').href")
        self.assertIn(link, self.evaluate(f"{NOTICE}.textContent"))

    def assert_link_can_be_read(self, width, height):
        self.copy_link("Challenge a friend", width, height)

        # This is the box around its text and its button.
        box = self.evaluate(f"""{{
            document.getAnimations().forEach(animation => animation.finish())
            const contents = new Range()
            contents.selectNodeContents({NOTICE})
            contents.getBoundingClientRect().toJSON()
        }}""")
        self.assertTrue(0 <= box["left"] and box["right"] <= width, box)
        self.assertTrue(0 <= box["top"] and box["bottom"] <= height, box)

    def test_the_link_to_copy_by_hand_fits_a_phone(self):
        self.open()
        self.assert_link_can_be_read(390, 700)

    def test_the_longest_link_that_can_be_typed_fits_every_screen(self):
        self.open()
        self.click("Write a tune", *["C4"] * 34)
        self.rename("曲" * 60)
        for size in [(340, 600), (800, 340), (1280, 800)]:
            with self.subTest(size):
                self.open()
                self.assert_link_can_be_read(*size)

    def test_the_longest_link_to_a_set_scrolls_in_a_notice_that_fits_every_screen(self):
        self.open()
        self.add_longest_set()
        for size in [(340, 600), (800, 340), (1280, 800)]:
            with self.subTest(size):
                self.open()
                self.copy_link("Your set", *size)
                self.evaluate("document.getAnimations().forEach(animation => animation.finish())")
                for part in [NOTICE, f"{NOTICE}.querySelector('button')"]:
                    box = self.evaluate(f"{part}.getBoundingClientRect().toJSON()")
                    self.assertTrue(0 <= box["left"] and box["right"] <= size[0], box)
                    self.assertTrue(0 <= box["top"] and box["bottom"] <= size[1], box)
                self.assertGreater(self.evaluate(f"{NOTICE}.scrollTop = 99; {NOTICE}.scrollTop"), 0)


unittest.main()
