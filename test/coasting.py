#!/usr/bin/env -S python3 -B
"""Flicks "Write a tune" in Chromium, in real time, and touches it as it coasts."""

import time
import unittest

from chromium import PageTest

# Counts sounds, and notes what each finger lands on and how long the page had then been still.
WATCH = """
    window.sounds = 0
    const start = AudioBufferSourceNode.prototype.start
    AudioBufferSourceNode.prototype.start = function (...times) {
        sounds++
        start.apply(this, times)
    }

    window.movedAt = 0
    for (const view of [window, visualViewport]) {
        view.addEventListener("scroll", event => (movedAt = event.timeStamp))
    }
    addEventListener("pointerdown", ({ target, timeStamp }) => {
        window.landing = { on: target.closest("button")?.ariaLabel, still: timeStamp - movedAt }
    }, true)
"""

# On a busy machine a flick may not coast, or a finger may miss. That try is then made again.
MOST_TRIES = 10


class CoastingTest(PageTest):
    first_script = WATCH

    def setUp(self):
        super().setUp()
        self.send("Emulation.setTouchEmulationEnabled", enabled=True)
        self.open()
        self.click("Write a tune")

    def start_afresh(self, width, height):
        self.size = (width, height)
        self.resize(width, height, mobile=True)
        self.click("Start afresh")
        self.wait_for("!document.querySelector('.note')")
        self.evaluate("sounds = 0")

    def finger(self, kind, *places, **options):
        points = [{"x": x, "y": y} for x, y in places]
        self.send("Input.dispatchTouchEvent", type=kind, touchPoints=points, **options)

    def wait_until_still(self):
        self.settle()
        self.wait_for("performance.now() - movedAt >= 300")

    def flick(self, pixels):
        """Starts from the top of the page if the finger goes up, and otherwise from its foot."""
        self.evaluate(f"scrollTo(0, {0 if pixels < 0 else 'document.body.scrollHeight'})")
        self.swipe(self.size[0] / 2, self.size[1] / 2, down=pixels)

    def swipe(self, x, y, across=0, down=0):
        self.wait_until_still()

        # The browser takes the speed from these times, so it's the same on any machine.
        began = time.time()
        self.finger("touchStart", (x, y), timestamp=began)
        for step in range(1, 6):
            place = (x + across * step / 5, y + down * step / 5)
            self.finger("touchMove", place, timestamp=began + 0.02 * step)
        self.finger("touchEnd", timestamp=began + 0.1)

    def touch(self, key):
        middle = self.evaluate(f"""{{
            const box = document.querySelector("[aria-label={key}]").getBoundingClientRect()
            const {{ offsetLeft, offsetTop }} = visualViewport
            Array(box.x + box.width / 2 - offsetLeft, box.y + box.height / 2 - offsetTop)
        }}""")
        self.finger("touchStart", middle)
        time.sleep(0.08)
        self.finger("touchEnd")
        self.settle()
        return self.evaluate("landing")

    def stop_a_flick_on_g4(self, width, height, pixels, seconds):
        for _ in range(MOST_TRIES):
            self.start_afresh(width, height)
            self.flick(pixels)
            time.sleep(seconds)
            landing = self.touch("G4")
            if landing.get("on") == "G4" and landing["still"] < 50:
                return
        self.fail("the finger never landed on G4 while the page was coasting")

    def assert_written(self, *notes):
        written = self.evaluate("[...document.querySelectorAll('.note')].map(it => it.textContent)")
        self.assertEqual((written, self.evaluate("sounds")), (list(notes), len(notes)))

    def test_a_touch_that_stops_the_page_writes_nothing_and_the_next_tap_writes(self):
        for flick in [(390, 844, -110, 0.1), (360, 740, 110, 0.1), (360, 740, 110, 0.2)]:
            with self.subTest(flick):
                self.stop_a_flick_on_g4(*flick)
                self.assert_written()
                time.sleep(0.5)
                self.touch("C4")
                self.assert_written("C4")

    def test_a_touch_writes_once_the_page_has_come_to_rest_by_itself(self):
        self.start_afresh(360, 740)
        self.flick(110)
        self.wait_until_still()
        self.touch("G4")
        self.assert_written("G4")

    def test_a_touch_that_stops_a_zoomed_page_going_sideways_writes_nothing(self):
        for _ in range(MOST_TRIES):
            self.start_afresh(390, 844)
            self.send("Emulation.setPageScaleFactor", pageScaleFactor=2)
            self.evaluate("""document.querySelector("[aria-label=C4]")
                .scrollIntoView({ block: "center", inline: "end" })""")
            self.swipe(150, 210, across=-60)
            time.sleep(0.1)
            landing = self.touch("G4")
            if landing.get("on") and landing["still"] < 50:
                return self.assert_written()
        self.fail("the finger never landed on a key while the page was coasting")


unittest.main()
