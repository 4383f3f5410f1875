#!/usr/bin/env -S python3 -B
"""Watches the piano in Chromium, on screens of many sizes and with real scroll bars."""

import unittest

from chromium import PageTest

# Every kind of edit, by a button's label or a key's code. They lead from no notes back to none, by
# way of too few, a narrow tune, the longest names and a tune that's too long to fit.
EDITS = [
    "E4", "E4", "KeyD", "E4", "Hear it", "Delete", "Undo", "Higher", "G♯5", "Shorter", "Longer",
    "Longer", *["Previous note"] * 5, "KeyW", "ArrowUp", "Redo", "Hear it", "Backspace",
    "When the Saints Go Marching In", "C6", "KeyA", "Undo", "Start afresh",
]

# Makes the edits, and returns those that moved a key or let the page scroll sideways.
MOVES = """async edits => {
    const keys = [...document.querySelectorAll(".piano button")]
    const places = () => JSON.stringify([
        visualViewport.offsetLeft, visualViewport.offsetTop,
        keys.map(key => key.getBoundingClientRect()),
    ])
    const page = document.documentElement
    const moves = []
    for (const edit of edits) {
        const before = places()
        const button = [...document.querySelectorAll("button")]
            .find(it => (it.ariaLabel ?? it.textContent.trim()) == edit)
        const target = button ?? keys[0]
        target.focus({ preventScroll: true })
        if (button) button.click()
        else target.dispatchEvent(new KeyboardEvent("keydown", { code: edit, key: edit, bubbles: true }))
        do await new Promise(done => requestAnimationFrame(() => setTimeout(done)))
        while (edit == "Start afresh" && document.querySelector(".note")
            || edit.includes("Saints") && button.ariaPressed != "true")
        if (places() != before || page.scrollWidth > page.clientWidth) moves.push(edit)
    }
    return moves
}"""


class PianoTest(PageTest):
    def setUp(self):
        super().setUp()
        self.open()
        self.click("Write a tune", "Start afresh")
        self.wait_for("!document.querySelector('.note')")

    def assert_still(self, width, height, piano_at):
        """`piano_at` is where in the window the piano is scrolled to."""
        with self.subTest(width=width, height=height, piano_at=piano_at):
            self.resize(width, height, pixel_ratio=2.625, mobile=width < 800)
            self.evaluate(f"document.querySelector('.piano').scrollIntoView({{ block: '{piano_at}' }})")
            self.settle()
            self.assertEqual(self.evaluate(f"({MOVES})({EDITS})"), [])

    def test_no_edit_moves_a_key_at_any_width(self):
        for width in [*range(320, 460, 10), *range(460, 1300, 45)]:
            self.assert_still(width, 800, "end")

    def test_no_edit_moves_a_key_while_the_notes_are_scrolled_out_of_sight(self):
        for width, height in [(340, 400), (740, 300), (1280, 280)]:
            self.assert_still(width, height, "start")

    def test_no_edit_moves_a_key_on_a_phone_that_is_zoomed_in(self):
        self.assert_still(390, 844, "end")
        self.send("Emulation.setPageScaleFactor", pageScaleFactor=2)
        self.assert_still(390, 844, "start")
        self.assertEqual(self.evaluate("visualViewport.scale"), 2)

    def test_no_edit_moves_a_key_with_enlarged_text(self):
        self.evaluate("document.documentElement.style.fontSize = '125%'")
        for width in range(380, 1300, 130):
            self.assert_still(width, 800, "end")


unittest.main()
