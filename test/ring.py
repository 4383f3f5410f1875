#!/usr/bin/env -S python3 -B
"""Looks at the ring as Chromium draws it, with the page's real styles."""

import unittest

from chromium import PageTest

GOLD, BLUE, LILAC = [0xF5, 0xC0, 0x4A], [0x5C, 0xCB, 0xE0], [0xC3, 0xB5, 0xF5]

# Five faint threads are drawn over a bead, and each can round its color by one part in 255.
ROUNDING = 5

# The clicks that lead from a first visit to each screen that can show a hidden tune.
SCREENS = {
    "listening": [],
    "arranging": ["Challenge a friend"],
    "challenge": ["Challenge a friend", "Let them play here"],
    "result": [
        "Challenge a friend", "Let them play here", "Start", "I know it!", "Show me the answer",
    ],
}

# Moves a lit bead, with its glow, all round the innermost and outermost paths that picture.stet
# allows. Returns the places where any of it is under "From the top".
UNDER_THE_BUTTON = """(() => {
    const button = document.querySelector(".from-the-top button")
    button.scrollIntoView({ block: "center" })
    const { left, right, top, bottom } = button.getBoundingClientRect()
    const bead = document.querySelector(".bead")
    bead.classList.add("lit")
    const met = new Set()
    const paths = [-48, 0, 48].flatMap(shift => [180, 320].map(radius => [shift, radius]))
    for (const [shift, radius] of paths) for (let angle = -1; angle < 1; angle += 0.02) {
        const place = `${shift + radius * Math.sin(angle)} ${radius * Math.cos(angle)}`
        bead.parentNode.setAttribute("transform", `translate(${place}) rotate(45)`)
        for (const roundness of [0, 6.5]) {
            bead.setAttribute("rx", roundness)
            document.getAnimations().forEach(animation => animation.finish())
            const box = bead.getBoundingClientRect()
            for (let x = Math.max(left, box.left - 12); x < Math.min(right, box.right + 12); x++) {
                for (let y = Math.max(top, box.top - 12); y < Math.min(bottom, box.bottom + 12); y++) {
                    const stack = document.elementsFromPoint(x, y)
                    if (stack.includes(button) && stack.includes(bead)) met.add(place)
                }
            }
        }
    }
    return [...met]
})()"""

WIDTH_OF_ITS_WORDS = """(() => {
    const words = document.createRange()
    words.selectNodeContents(document.querySelector(".from-the-top button"))
    return words.getBoundingClientRect().width
})()"""


def middle(box):
    return (box["top"] + box["bottom"]) / 2


class RingTest(PageTest):
    # The page's audio clock stays at zero, so that a reveal never gets going.
    first_script = 'Object.defineProperty(BaseAudioContext.prototype, "currentTime", { value: 0 })'

    def visit(self, screen, song="Frère Jacques"):
        self.open()
        self.click("Write a tune")
        self.borrow(song)
        self.click("Listen", *SCREENS[screen])

    def screenshot(self):
        self.evaluate("document.getAnimations().forEach(animation => animation.finish())")
        return self.send("Page.captureScreenshot")["data"]

    def box(self, selector):
        return self.evaluate(f"document.querySelector('{selector}').getBoundingClientRect().toJSON()")

    def bead_colors(self, strand):
        """The color on the screen at the middle of each bead."""
        return self.evaluate(f"""(async () => {{
            const png = Uint8Array.from(atob("{self.screenshot()}"), it => it.charCodeAt(0))
            const picture = await createImageBitmap(new Blob([png]))
            const pen = new OffscreenCanvas(picture.width, picture.height).getContext("2d")
            pen.drawImage(picture, 0, 0)
            return [...document.querySelectorAll(".ring .{strand} .bead")].map(bead => {{
                const {{ x, y, width, height }} = bead.getBoundingClientRect()
                return [...pen.getImageData(x + width / 2, y + height / 2, 1, 1).data.slice(0, 3)]
            }})
        }})()""")

    def styles(self, strand):
        """Every style of a strand and its parts, but for their places, which ring.tests reads."""
        return self.evaluate(f"""
            document.getAnimations().forEach(animation => animation.finish());
            [...document.querySelectorAll(".ring .{strand}, .ring .{strand} *")].map(element => {{
                const style = getComputedStyle(element)
                const place = ["d", "transform"].filter(name => element.hasAttribute(name))
                const names = [...style].filter(name => !place.includes(name))
                return Object.fromEntries(names.map(name => [name, style.getPropertyValue(name)]))
            }})""")

    def differences(self):
        """The names of the styles in which the decoys differ from the tune."""
        pairs = zip(self.styles("tune"), self.styles("decoys"), strict=True)
        return {name for tune, decoy in pairs for name in tune if tune[name] != decoy[name]}

    def assert_colors(self, tune, decoys):
        for strand, color in [("tune", tune), ("decoys", decoys)]:
            beads = self.bead_colors(strand)
            self.assertEqual(len(beads), 14)
            for bead in beads:
                error = max(abs(seen - meant) for seen, meant in zip(bead, color))
                self.assertLessEqual(error, ROUNDING, f"a bead of the {strand} is {bead}")

    def test_hidden_notes_and_decoys_look_alike_on_every_screen_lit_or_not(self):
        for screen in SCREENS:
            with self.subTest(screen):
                self.visit(screen)
                self.assert_colors(LILAC, LILAC)
                self.assertEqual(self.differences(), set())
                self.evaluate("""document.querySelectorAll(".bead")
                    .forEach(bead => bead.classList.add("lit"))""")
                self.assertEqual(self.differences(), set())

    def test_the_strands_take_their_own_colors_until_the_tune_is_hidden_again(self):
        self.visit("listening")
        self.slide("pitch", 100)
        self.assert_colors(GOLD, BLUE)
        self.assertIn("fill", self.differences())
        self.click("Hide it again")
        self.assert_colors(LILAC, LILAC)
        self.assertEqual(self.differences(), set())

    def test_from_the_top_is_just_below_the_big_button_and_covers_no_bead(self):
        self.visit("challenge")
        self.click("Start")

        # The ring is just too small to hold the button in the third, and just large enough next.
        sizes = [(320, 640), (360, 740), (1280, 719), (1280, 720), (1280, 800), (1920, 1080)]
        for width, height in sizes:
            with self.subTest(width=width, height=height):
                self.resize(width, height)
                self.assertEqual(self.evaluate(UNDER_THE_BUTTON), [])
                ring, big, small = map(self.box, [".ring > svg", ".buzzer", ".from-the-top button"])
                self.assertAlmostEqual(middle(big), middle(ring), delta=1)
                self.assertTrue(big["bottom"] + 8 < small["top"] < ring["bottom"] + 12)
                self.assertGreaterEqual(small["height"], 40 if width < 400 else 24)
                self.assertGreaterEqual(small["width"] - self.evaluate(WIDTH_OF_ITS_WORDS), 2 * 9)

    def test_two_hidden_songs_of_fourteen_notes_are_the_same_to_the_pixel(self):
        def seen(screen, song):
            self.visit(screen, song)
            return self.screenshot()

        first, second = "Frère Jacques", "Twinkle, Twinkle, Little Star"
        for screen in ["listening", "challenge"]:
            self.assertTrue(seen(screen, first) == seen(screen, second), screen)
        self.assertFalse(seen("listening", first) == seen("listening", "Ode to Joy"))


unittest.main()
