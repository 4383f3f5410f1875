#!/usr/bin/env -S python3 -B
"""Records what the built page plays through Web Audio, and listens to it."""

import array
import base64
import math
import pathlib
import unittest

from chromium import PageTest

SAMPLES_A_MS = 48
POWER = 0.12**2
LEAD_IN_MS = 60

# A first visit has "Frère Jacques" at tempo 170. This is one lap, and the start of the next.
NOTES = [65, 67, 69, 65, 65, 67, 69, 65, 69, 70, 72, 69, 70, 72, 65]
DECOYS = [70, 72, 70, 67, 69, 65, 72, 70, 67, 69, 67, 65, 69, 67, 70]
BEATS = [0, 1, 2, 3, 4, 5, 6, 7, 8, 9, 10, 12, 13, 14, 16, 17]
STARTS = [LEAD_IN_MS + beat * 60_000 / 170 for beat in BEATS]


class Clip:
    """Some sound, in stereo. Times are in milliseconds."""

    def __init__(self, left, right):
        self.left, self.right = left, right

    def between(self, start, end):
        span = slice(round(start * SAMPLES_A_MS), round(end * SAMPLES_A_MS))
        return Clip(self.left[span], self.right[span])

    def power(self):
        return mean_square(self.left) + mean_square(self.right)

    def share_on_right(self):
        return mean_square(self.right) / self.power()

    def peak(self):
        return max(map(abs, self.left + self.right))

    def share_of(self, other):
        """How much of another clip is in this one, where 1 is all of it at its own loudness."""
        shared = sum(mine * its for mine, its in zip(self.left, other.left, strict=True))
        return shared / sum(its * its for its in other.left)

    def pitch(self):
        """The MIDI number of a plain tone, to a tenth of a semitone. It leaves out the ends."""
        wave = [left + right for left, right in zip(self.left, self.right)]
        inside = range(5 * SAMPLES_A_MS, len(wave) - 5 * SAMPLES_A_MS)
        crossings = [at for at in inside if wave[at - 1] > 0 >= wave[at]]
        hertz = (len(crossings) - 1) * 1000 * SAMPLES_A_MS / (crossings[-1] - crossings[0])
        return round(69 + 12 * math.log2(hertz / 440), 1)


def mean_square(samples):
    return sum(sample * sample for sample in samples) / len(samples)


def onsets(samples):
    """When each sound starts that comes after 20 ms of silence."""
    loud = [at / SAMPLES_A_MS for at, sample in enumerate(samples) if abs(sample) > 0.001]
    return [time for before, time in zip([-math.inf] + loud, loud) if time - before > 20]


class SpeakerTest(PageTest):
    first_script = pathlib.Path(__file__).with_name("recorder.js").read_text()

    def setUp(self):
        super().setUp()
        self.open()

    def recording(self):
        channels = self.evaluate("recorder.finish()")
        return Clip(*(array.array("f", base64.b64decode(channel)) for channel in channels))

    def play_a_lap(self):
        """Returns all that was heard, then each note's part of it, and each decoy's."""
        self.click("Play")
        self.evaluate(f"recorder.listenUntil({STARTS[-1]})")
        heard = self.recording()
        gaps = list(zip(STARTS, STARTS[1:]))
        notes = [heard.between(start, (start + end) / 2) for start, end in gaps]
        decoys = [heard.between((start + end) / 2, end) for start, end in gaps]
        return heard, notes, decoys

    def assert_sounds(self, clips, pitches, share_on_right):
        self.assertEqual([clip.pitch() for clip in clips], pitches)
        for clip in clips:
            self.assertAlmostEqual(clip.share_on_right(), share_on_right, delta=0.001)

            # That's under a tenth of a decibel. The browser's resampling loses a little.
            self.assertAlmostEqual(clip.power() / POWER, 1, delta=0.02)

    def assert_notes_on_time(self, samples):
        starts = onsets(samples)[: len(NOTES)]
        self.assertEqual(len(starts), len(NOTES))
        for start, due in zip(starts, STARTS):
            self.assertAlmostEqual(start, due, delta=1)

    def test_hidden_notes_and_decoys_take_turns_in_the_middle_at_one_loudness(self):
        _, notes, decoys = self.play_a_lap()
        self.assert_sounds(notes, NOTES, share_on_right=0.5)
        self.assert_sounds(decoys, DECOYS, share_on_right=0.5)

    def test_decoys_sent_right_leave_the_tune_alone_on_the_left(self):
        self.slide("position", 100)
        self.slide("pitch", 50)
        heard, notes, decoys = self.play_a_lap()
        self.assert_notes_on_time(heard.left)
        self.assert_sounds(notes, NOTES, share_on_right=0.5)
        self.assert_sounds(decoys, [pitch + 12 for pitch in DECOYS], share_on_right=1)

    def test_decoys_sent_halfway_left_are_no_louder_or_softer(self):
        self.click("left")
        self.slide("position", 50)
        _, notes, decoys = self.play_a_lap()
        self.assert_sounds(notes, NOTES, share_on_right=0.5)
        self.assert_sounds(decoys, DECOYS, share_on_right=math.sin(math.pi / 8) ** 2)

    def test_a_pause_fades_out_at_once_and_playing_goes_on_from_the_sound_that_was_due(self):
        # The second note is sounding, and its decoy has already been handed over.
        self.click("Play")
        self.evaluate("recorder.listenUntil(500)")
        self.click("Pause")
        self.evaluate("recorder.skipTo(2000)")
        self.click("Play")
        self.evaluate("recorder.listenUntil(2600)")
        heard = self.recording()

        # To stop dead would click.
        self.assertGreater(heard.between(502, 507).peak(), 0.02)
        self.assertLess(heard.between(570, 2100).peak(), 0.001)

        resumed = onsets(heard.left)[1]
        wait_left = (STARTS[1] + STARTS[2]) / 2 - 500

        # The browser's clock moves in steps of under 3 ms.
        self.assertAlmostEqual(resumed, 2000 + LEAD_IN_MS + wait_left, delta=4)
        due = [heard.between(resumed + 176 * at, resumed + 176 * (at + 1)) for at in range(2)]
        self.assert_sounds(due, [DECOYS[1], NOTES[2]], share_on_right=0.5)

    def test_from_the_top_leaves_nothing_of_the_playing_before_it(self):
        # Each press comes in the middle of a sound, and the next has already been handed over.
        presses = [0, 2000, 3000]
        for press, end in zip(presses, presses[1:] + [4400]):
            self.click("From the top")
            self.evaluate(f"recorder.listenUntil({end})")
        heard = self.recording()

        pitches = [pitch for pair in zip(NOTES, DECOYS) for pitch in pair]
        for press, count in zip(presses, [7, 5, 7]):
            self.assertLess(heard.between(press + 55, press + 57).peak(), 0.002)
            starts = [press + LEAD_IN_MS + step * 30_000 / 170 for step in range(count + 1)]
            clips = [heard.between(start, end) for start, end in zip(starts, starts[1:])]
            self.assert_sounds(clips, pitches[:count], share_on_right=0.5)

    def test_a_piano_key_sounds_its_pitch_at_once(self):
        self.click("Write a tune", "C4")
        self.evaluate("recorder.skipTo(400)")
        self.click("C6")
        heard = self.recording()
        keys = [heard.between(0, 300), heard.between(400, 700)]
        self.assert_sounds(keys, [60, 84], share_on_right=0.5)

    def test_a_note_that_is_written_or_lowered_sounds_in_full_while_the_tune_plays_on(self):
        self.click("Write a tune")
        self.borrow("Ode to Joy")
        self.click("C6")
        self.evaluate("recorder.skipTo(400)")
        self.click("Lower", "Delete")
        self.evaluate("recorder.skipTo(800)")
        for control, until in [("Hear it", 1800), ("C6", 2200), ("Lower", 6500)]:
            self.click(control)
            self.evaluate(f"recorder.listenUntil({until})")
        self.click("Stop")
        heard = self.recording()

        # The tune's other pitches add or take away a little.
        for alone, among in [(0, 1800), (400, 2200)]:
            share = heard.between(among, among + 300).share_of(heard.between(alone, alone + 300))
            self.assertAlmostEqual(share, 1, delta=0.03)

        later = [2800 + start for start in onsets(heard.between(2800, 6500).left)][1:]
        pitches = [heard.between(start, start + 70).pitch() for start in later]
        self.assertEqual(list(map(round, pitches)), [71, 69, 67, 67, 69, 71, 71, 69, 69, 83])
        self.assertLess(heard.between(6570, 7000).peak(), 0.001)


unittest.main()
