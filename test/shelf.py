#!/usr/bin/env -S python3 -B
"""Tries the shelf with many tunes, two tabs at the same instant, a slow disk and no storage."""

import unittest

from chromium import REFUSE_STORAGE, PageTest

SHELF = "[...document.querySelectorAll('.shelved')].map(it => it.textContent)"

HELPERS = """
    const nameIn = tab => tab.document.querySelector(".details input")
    const buttonIn = (tab, label) =>
        [...tab.document.querySelectorAll("button")].find(it => it.textContent == label)
    const rename = name => {
        nameIn(window).value = name
        nameIn(window).dispatchEvent(new Event("input", { bubbles: true }))
    }
    const mayBeLeft = tab => tab.dispatchEvent(new Event("beforeunload", { cancelable: true }))
    const until = async condition => {
        while (!condition()) await new Promise(done => setTimeout(done))
    }
"""


class ShelfTest(PageTest):
    first_script = HELPERS

    def test_every_one_of_many_tunes_is_there_in_order_after_a_reload(self):
        self.open()
        self.click("Write a tune")
        self.borrow("Ode to Joy")
        self.evaluate("""(async () => {
            for (let count = 0; count < 300; count++) {
                rename(`Tune ${count}`)
                buttonIn(window, "Ode to Joy").click()
                await until(() => nameIn(window).value == "Ode to Joy")
            }
        })()""")
        self.open()
        self.click("Write a tune")
        self.wait_for(f"{SHELF}.length > 0")
        self.assertEqual(self.evaluate(SHELF), [f"Tune {n} 15 notes" for n in range(299, -1, -1)])

    def test_two_tabs_that_replace_a_tune_at_the_same_instant_keep_it(self):
        self.open()
        self.click("Write a tune")
        self.borrow("Ode to Joy")
        self.send("Runtime.evaluate", expression="other = open('.'); 0", userGesture=True)
        self.wait_for("buttonIn(other, 'Write a tune')")
        self.evaluate("""(async () => {
            buttonIn(other, "Write a tune").click()
            rename("Mine")
            await until(() => nameIn(other)?.value == "Mine")
            for (const tab of [window, other]) buttonIn(tab, "Ode to Joy").click()
            await until(() => [window, other].every(tab => nameIn(tab).value == "Ode to Joy"))

            // A tab can show the other's song while it's still saving its own copy.
            await until(() => [window, other].every(mayBeLeft))
            other.close()
        })()""")
        self.open()
        self.click("Write a tune")
        self.wait_for(f"{SHELF}.length > 0")

        # Neither tab can know of the other's copy, so each may shelve one.
        self.assertIn(self.evaluate(SHELF), [["Mine 15 notes"], ["Mine 15 notes"] * 2])

    def test_a_note_that_is_added_while_a_song_waits_for_the_shelf_is_shelved_with_its_tune(self):
        self.open_with_slow_disk()
        self.click("Write a tune", "Ode to Joy", "C4")
        self.release_disk()
        self.wait_for_song("Ode to Joy")
        self.assertEqual(self.evaluate(SHELF), ["Frère Jacques 15 notes"])


class NoStorageTest(PageTest):
    first_script = REFUSE_STORAGE

    def test_a_browser_that_saves_nothing_has_a_shelf_until_the_page_is_left(self):
        self.open()
        self.click("Write a tune", "C4")
        self.borrow("Ode to Joy")
        self.click("C4", "Start afresh")
        self.wait_for("!document.querySelector('.note')")
        self.assertEqual(self.evaluate(SHELF), ["Ode to Joy 16 notes", "Frère Jacques 15 notes"])
        self.click("Frère Jacques 15 notes")
        self.wait_for("document.querySelectorAll('.note').length == 15")


unittest.main()
