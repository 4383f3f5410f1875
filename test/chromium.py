"""Opens the built site in Chromium, for what a page test can't see: sound, styles and crashes."""

import fcntl
import functools
import http.server
import json
import os
import shutil
import signal
import subprocess
import tempfile
import threading
import time
import unittest

# These only end a test that's stuck. No result depends on how fast the machine is.
SECONDS_FOR_A_TEST = 240
SECONDS_TO_APPEAR = 60

# A link has all that the player makes: the tune, its name, its decoys and its reveal.
LINK = "document.querySelector('a.button')?.hash"

# Keeps the page from hearing that a database has opened, until `releaseDatabases` is called.
HOLD_DATABASES = """{
    const released = new Promise(done => (window.releaseDatabases = done))
    const open = IDBFactory.prototype.open
    IDBFactory.prototype.open = function (...names) {
        const request = open.apply(this, names)
        request.addEventListener("success", event => {
            event.stopImmediatePropagation()
            released.then(() => request.dispatchEvent(new Event("success")))
        }, { once: true })
        return request
    }
}"""

# A transaction waits for the ones before it, so a slow machine has time for a write that's begun.
FINISH_WRITES = """(async () => {
    for (const { name } of await indexedDB.databases()) {
        const opening = indexedDB.open(name)
        await new Promise(done => (opening.onsuccess = done))
        const last = opening.result.transaction(opening.result.objectStoreNames, "readwrite")
        await new Promise(done => (last.oncomplete = done))
        opening.result.close()
    }
})()"""

REFUSE_STORAGE = """
    const refuse = () => { throw new DOMException("Access is denied", "SecurityError") }
    for (const name of ["localStorage", "sessionStorage"]) {
        Object.defineProperty(window, name, { get: refuse })
    }
    IDBFactory.prototype.open = refuse
"""


def find_chromium():
    names = [os.environ.get("CHROME_PATH"), "chromium", "chromium-browser", "google-chrome"]
    for name in names:
        if name and shutil.which(name):
            return shutil.which(name)
    raise RuntimeError("Chromium isn't on PATH, or at CHROME_PATH")


class QuietFiles(http.server.SimpleHTTPRequestHandler):
    def log_message(self, *_):
        pass


class PageTest(unittest.TestCase):
    """Each test gets a browser of its own, with one tab."""

    # This runs in each page before the page's own script.
    first_script = ""

    def setUp(self):
        signal.signal(signal.SIGALRM, lambda *_: self.fail("the test is stuck"))
        signal.alarm(SECONDS_FOR_A_TEST)
        self._profile = tempfile.mkdtemp()
        self.addCleanup(shutil.rmtree, self._profile, ignore_errors=True)
        self._serve_site()
        self._start_chromium()
        self.addCleanup(self._stop_chromium)
        self._open_tab()

    def kill_and_restart(self):
        """Ends the browser with no chance to save anything, and starts it on the same profile."""
        os.killpg(self._process.pid, signal.SIGKILL)
        self._stop_chromium()
        self._start_chromium()
        self._open_tab()

    def kill_soon_and_restart(self):
        """First gives the page two seconds, after which any change should outlast a crash."""
        time.sleep(2)
        self.evaluate(FINISH_WRITES)
        self.kill_and_restart()

    def open_window(self):
        """Goes to a new window, which has its own process. Returns the old one, for `switch_to`."""
        earlier, self._session = self._session, None
        self._open_tab(newWindow=True)
        return earlier

    def switch_to(self, window):
        self._session = window

    def _open_tab(self, **options):
        target = self.send("Target.createTarget", url="about:blank", **options)["targetId"]
        attached = self.send("Target.attachToTarget", targetId=target, flatten=True)
        self._session = attached["sessionId"]
        self.send("Page.enable")
        self.send("Page.addScriptToEvaluateOnNewDocument", source=self.first_script)

    def _serve_site(self):
        files = functools.partial(QuietFiles, directory=os.environ["SITE"])
        self._server = http.server.ThreadingHTTPServer(("127.0.0.1", 0), files)
        threading.Thread(target=self._server.serve_forever, daemon=True).start()
        self.addCleanup(self._server.server_close)
        self.addCleanup(self._server.shutdown)

    def _start_chromium(self):
        command = [
            find_chromium(), "--headless", "--remote-debugging-pipe",
            f"--user-data-dir={self._profile}",
            "--window-size=1280,900", "--disable-background-networking", "--disable-dev-shm-usage",
        ]
        if os.geteuid() == 0:
            command.append("--no-sandbox")  # Chromium refuses to run as root without this.

        # Chromium reads commands from descriptor 3 and replies on 4. It quits when 3 is closed.
        its_input, commands = os.pipe()
        replies, its_output = os.pipe()

        def place_pipes():
            moved = [fcntl.fcntl(end, fcntl.F_DUPFD, 5) for end in (its_input, its_output)]
            os.dup2(moved[0], 3)
            os.dup2(moved[1], 4)

        self._process = subprocess.Popen(
            command, preexec_fn=place_pipes, close_fds=False, start_new_session=True,
            stdout=subprocess.DEVNULL, stderr=subprocess.DEVNULL,
        )
        os.close(its_input)
        os.close(its_output)
        self._commands, self._replies = open(commands, "wb"), open(replies, "rb")
        self._unread, self._last_id, self._session = bytearray(), 0, None
        self._loads = 0

    def _stop_chromium(self):
        self._commands.close()
        self._replies.close()
        try:
            self._process.wait(20)
        except subprocess.TimeoutExpired:
            self._process.kill()

    def _next_message(self):
        while 0 not in self._unread:
            piece = self._replies.read1(1 << 20)
            self.assertTrue(piece, "Chromium has quit")
            self._unread += piece
        message, _, self._unread = self._unread.partition(b"\0")
        message = json.loads(message)
        self._loads += message.get("method") == "Page.loadEventFired"
        return message

    def send(self, method, **params):
        """Makes a call of the DevTools protocol, and returns its result."""
        self._last_id += 1
        call = {"id": self._last_id, "method": method, "params": params}
        if self._session:
            call["sessionId"] = self._session
        self._commands.write(json.dumps(call).encode() + b"\0")
        self._commands.flush()
        while (reply := self._next_message()).get("id") != self._last_id:
            pass
        self.assertNotIn("error", reply)
        return reply["result"]

    def evaluate(self, script):
        reply = self.send(
            "Runtime.evaluate", expression=script, awaitPromise=True, returnByValue=True
        )
        self.assertNotIn("exceptionDetails", reply)
        return reply["result"].get("value")

    def wait_for(self, condition):
        deadline = time.monotonic() + SECONDS_TO_APPEAR
        while not self.evaluate(f"Boolean({condition})"):
            self.assertLess(time.monotonic(), deadline, f"never true: {condition}")
            time.sleep(0.02)

    def settle(self):
        """Waits until the page has drawn what has changed."""
        self.evaluate("new Promise(done => requestAnimationFrame(() => setTimeout(done)))")

    def resize(self, width, height, pixel_ratio=1, mobile=False):
        self.send(
            "Emulation.setDeviceMetricsOverride",
            width=width, height=height, deviceScaleFactor=pixel_ratio, mobile=mobile,
        )

    def open(self, fragment=""):
        self.send("Page.navigate", url=f"http://127.0.0.1:{self._server.server_port}/{fragment}")
        self.wait_for("document.querySelector('.ring') && document.readyState == 'complete'")

    def reload(self):
        """Waits for the new page, since Chromium fails a call that the old one leaves unanswered."""
        before = self._loads
        self.send("Page.reload")
        while self._loads == before:
            self._next_message()

    def open_with_slow_disk(self, fragment=""):
        """Opens the page, which can't read its shelf or recover any work until `release_disk`."""
        added = self.send("Page.addScriptToEvaluateOnNewDocument", source=HOLD_DATABASES)
        self.open(fragment)
        self.send("Page.removeScriptToEvaluateOnNewDocument", **added)

    def release_disk(self):
        self.evaluate("releaseDatabases()")

    def click(self, *labels):
        for label in labels:
            control = f"""[...document.querySelectorAll("button, a, label")]
                .find(it => (it.ariaLabel ?? it.textContent.trim()) == {json.dumps(label)})"""
            self.wait_for(control)
            self.evaluate(f"{control}.click()")
            self.settle()

    def borrow(self, song):
        """Presses a song, and waits for it, since the page first reads and saves the shelf."""
        self.click(song)
        self.wait_for_song(song)

    def wait_for_song(self, song):
        self.wait_for(f"document.querySelector('.details input').value == {json.dumps(song)}")

    def rename(self, name):
        field = "document.querySelector('.details input')"
        self.evaluate(f"{field}.focus(); {field}.select()")
        self.send("Input.insertText", text=name)

    def add_to_set(self):
        """Adds the editor's tune, and ends in "Your set" once it's there."""
        entries = "document.querySelectorAll('.entry').length"
        self.click("Your set")
        before = self.evaluate(entries)
        self.click("Challenge a friend", "Add to the set", "Your set")
        self.wait_for(f"{entries} == {before + 1}")

    def add_longest_set(self):
        """On a first visit, adds ten tunes of 48 notes, and returns their names."""
        names = ["曲" * 59 + last for last in "一二三四五六七八九十"]
        self.click("Write a tune", *["C4"] * 34)
        for name in names:
            self.click("Write a tune")
            self.rename(name)
            self.add_to_set()
        return names

    def slide(self, cue, percent):
        self.evaluate(f"""{{
            const slider = document.getElementById("slider-{cue}")
            slider.value = {percent}
            slider.dispatchEvent(new Event("input", {{ bubbles: true }}))
        }}""")
        self.settle()
