#!/usr/bin/env -S python3 -B
"""Copies a link in a browser that has no clipboard, as on a site that isn't served by HTTPS."""

import unittest

from chromium import PageTest

NOTICE = "document.querySelector('[data-kind=error]')"


class CopyingTest(PageTest):
    first_script = "delete Navigator.prototype.clipboard; document.execCommand = () => false"

    def assert_link_can_be_read(self, width, height):
        self.send(
            "Emulation.setDeviceMetricsOverride",
            width=width, height=height, deviceScaleFactor=1, mobile=False,
        )
        self.click("Challenge a friend", "Copy the link")
        self.wait_for(NOTICE)
        link = self.evaluate("document.querySelector('a.button').href")
        self.assertIn(link, self.evaluate(f"{NOTICE}.textContent"))

        # This is the box around its text and its button.
        box = self.evaluate(f"""{{
            document.getAnimations().forEach(animation => animation.finish())
            const contents = new Range()
            contents.selectNodeContents({NOTICE})
            contents.getBoundingClientRect().toJSON()
        }}""")
        self.assertTrue(0 <= box["left"] and box["right"] <= width, box)
        self.assertTrue(0 <= box["top"] and box["bottom"] <= height, box)

    def test_the_link_to_copy_by_hand_fits_a_phone(self):
        self.open()
        self.assert_link_can_be_read(390, 700)

    def test_the_longest_link_that_can_be_typed_fits_every_screen(self):
        self.open()
        self.click("Write a tune", *["C4"] * 34)
        field = "document.querySelector('input[maxlength]')"
        self.evaluate(f"{field}.focus(); {field}.select()")
        self.send("Input.insertText", text="曲" * 60)
        for size in [(340, 600), (800, 340), (1280, 800)]:
            with self.subTest(size):
                self.open()
                self.assert_link_can_be_read(*size)


unittest.main()
