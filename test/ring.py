#!/usr/bin/env -S python3 -B
"""Looks at the ring as Chromium draws it, with the page's real styles."""

import unittest

from chromium import PageTest

GOLD, BLUE, LILAC = [0xF5, 0xC0, 0x4A], [0x5C, 0xCB, 0xE0], [0xC3, 0xB5, 0xF5]

# Five faint threads are drawn over a bead, and each can round its color by one part in 255.
ROUNDING = 5

# The clicks that lead from a first visit to each screen that can show a hidden tune.
SCREENS = {
    "listening": [],
    "arranging": ["Challenge a friend"],
    "challenge": ["Challenge a friend", "Let them play here"],
    "result": [
        "Challenge a friend", "Let them play here", "Start", "I know it!", "Show me the answer",
    ],
}


class RingTest(PageTest):
    # The page's audio clock stays at zero, so that a reveal never gets going.
    first_script = 'Object.defineProperty(BaseAudioContext.prototype, "currentTime", { value: 0 })'

    def visit(self, screen, song="Frère Jacques"):
        self.open()
        self.click("Write a tune")
        self.borrow(song)
        self.click("Listen", *SCREENS[screen])

    def screenshot(self):
        self.evaluate("document.getAnimations().forEach(animation => animation.finish())")
        return self.send("Page.captureScreenshot")["data"]

    def bead_colors(self, strand):
        """The color on the screen at the middle of each bead."""
        return self.evaluate(f"""(async () => {{
            const png = Uint8Array.from(atob("{self.screenshot()}"), it => it.charCodeAt(0))
            const picture = await createImageBitmap(new Blob([png]))
            const pen = new OffscreenCanvas(picture.width, picture.height).getContext("2d")
            pen.drawImage(picture, 0, 0)
            return [...document.querySelectorAll(".ring .{strand} .bead")].map(bead => {{
                const {{ x, y, width, height }} = bead.getBoundingClientRect()
                return [...pen.getImageData(x + width / 2, y + height / 2, 1, 1).data.slice(0, 3)]
            }})
        }})()""")

    def styles(self, strand):
        """Every style of a strand and its parts, but for their places, which ring.tests reads."""
        return self.evaluate(f"""
            document.getAnimations().forEach(animation => animation.finish());
            [...document.querySelectorAll(".ring .{strand}, .ring .{strand} *")].map(element => {{
                const style = getComputedStyle(element)
                const place = ["d", "transform"].filter(name => element.hasAttribute(name))
                const names = [...style].filter(name => !place.includes(name))
                return Object.fromEntries(names.map(name => [name, style.getPropertyValue(name)]))
            }})""")

    def differences(self):
        """The names of the styles in which the decoys differ from the tune."""
        pairs = zip(self.styles("tune"), self.styles("decoys"), strict=True)
        return {name for tune, decoy in pairs for name in tune if tune[name] != decoy[name]}

    def assert_colors(self, tune, decoys):
        for strand, color in [("tune", tune), ("decoys", decoys)]:
            beads = self.bead_colors(strand)
            self.assertEqual(len(beads), 14)
            for bead in beads:
                error = max(abs(seen - meant) for seen, meant in zip(bead, color))
                self.assertLessEqual(error, ROUNDING, f"a bead of the {strand} is {bead}")

    def test_hidden_notes_and_decoys_look_alike_on_every_screen_lit_or_not(self):
        for screen in SCREENS:
            with self.subTest(screen):
                self.visit(screen)
                self.assert_colors(LILAC, LILAC)
                self.assertEqual(self.differences(), set())
                self.evaluate("""document.querySelectorAll(".bead")
                    .forEach(bead => bead.classList.add("lit"))""")
                self.assertEqual(self.differences(), set())

    def test_the_strands_take_their_own_colors_until_the_tune_is_hidden_again(self):
        self.visit("listening")
        self.slide("pitch", 100)
        self.assert_colors(GOLD, BLUE)
        self.assertIn("fill", self.differences())
        self.click("Hide it again")
        self.assert_colors(LILAC, LILAC)
        self.assertEqual(self.differences(), set())

    def test_two_hidden_songs_of_fourteen_notes_are_the_same_to_the_pixel(self):
        def seen(screen, song):
            self.visit(screen, song)
            return self.screenshot()

        first, second = "Frère Jacques", "Twinkle, Twinkle, Little Star"
        for screen in ["listening", "challenge"]:
            self.assertTrue(seen(screen, first) == seen(screen, second), screen)
        self.assertFalse(seen("listening", first) == seen("listening", "Ode to Joy"))


unittest.main()
