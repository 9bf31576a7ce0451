#!/usr/bin/env python3
"""Plays the built page in Chromium, and checks the samples that reach the sound card.

A page test can only see what the page asks of its Speaker. This covers speaker.stet, behind that.
To run it alone: stet build --dev && SITE=site/tmp/site test/listen.py
"""
import array
import base64
import json
import math
import os
import pathlib
import sys
import unittest

sys.dont_write_bytecode = True
from chromium import Chromium, Tab

STUDIO = pathlib.Path(__file__).with_name("studio.js").read_text()
RATE = 48000
NO_SOUND = "No sound yet. Tap anywhere to wake the speaker."

# At this tempo each sound is over before the next, and a tick isn't a whole number of frames.
SLOW_TEMPO = 47
TICK_SECONDS = 60 / SLOW_TEMPO / 4

# Keeps the real AudioContext, and puts a meter in front of its destination.
METER = """window.AudioContext = class extends AudioContext {
  meter = new AnalyserNode(this, { fftSize: 32768 })
  get destination() {
    this.meter.connect(super.destination)
    window.peak = () => {
      const samples = new Float32Array(this.meter.fftSize)
      this.meter.getFloatTimeDomainData(samples)
      return Math.max(...samples)
    }
    return this.meter
  }
}"""


class Hit:
    """A stretch of sound between two silences."""

    def __init__(self, first, left, right):
        self.start = first / RATE
        self.seconds = len(left) / RATE
        self.left = left
        self.peak = max(map(abs, left + right))

        # This undoes the equal-power law by which a browser pans.
        self.pan = math.atan2(math.hypot(*right), math.hypot(*left)) * 4 / math.pi - 1

    def hertz(self):
        """The pitch from 0.25 to 0.5 seconds, when a drum's skin has settled."""
        rises = [at for at in range(RATE // 4, RATE // 2) if self.left[at] < 0 <= self.left[at + 1]]
        return RATE * (len(rises) - 1) / (rises[-1] - rises[0])


def hits_in(tab):
    left, right = (array.array("f", base64.b64decode(side)) for side in tab.run("studio.finish()"))
    spans = []
    for at, pair in enumerate(zip(left, right)):
        if not any(pair):
            continue
        if spans and at - spans[-1][1] < RATE / 200:
            spans[-1][1] = at
        else:
            spans.append([at, at])
    return [Hit(first, left[first:last], right[first:last]) for first, last in spans]


def crowded_body(voice):
    """A script that saves the fullest body, whose left pinky sounds all the rest from one side."""
    node = {"name": "Crowd", "at": {"x": 20, "y": 400}, "sound": {"voice": voice}}
    nodes = [[at, node] for at in range(160)]
    links = [[at, {"from": 0, "to": at}] for at in range(1, 160)]
    shelf = {"pieces": [["twinge", {"wiring": {"nodes": nodes, "links": links}, "tempo": 200}]]}
    return f"localStorage.setItem('bodies', {json.dumps(json.dumps(shelf))});"


def wait(tab, seconds):
    return tab.run(f"studio.wait({seconds})")


def shows(tab, words):
    return words in tab.run("document.body.innerText")


class Listening(unittest.TestCase):
    @classmethod
    def setUpClass(cls):
        cls.browser = Chromium(os.environ["SITE"])
        cls.addClassCleanup(cls.browser.close)

    def open(self, first_script=STUDIO):
        tab = Tab(self.browser, first_script)
        self.addCleanup(tab.close)
        return tab

    def assert_near(self, found, expected, slack):
        is_near = len(found) == len(expected) and all(
            abs(one - other) <= slack for one, other in zip(found, expected)
        )
        self.assertTrue(is_near, f"{found} isn't within {slack} of {expected}")

    def assert_on_ticks(self, hits, ticks):
        starts = [hit.start - hits[0].start for hit in hits]
        self.assert_near(starts, [tick * TICK_SECONDS for tick in ticks], 2 / RATE)

    def test_a_stubbed_toe_is_heard_on_its_ticks_in_its_voices_and_from_its_side(self):
        tab = self.open()
        tab.slide("Tempo", SLOW_TEMPO)
        tab.press("f")
        wait(tab, 8)
        hits = hits_in(tab)
        self.assert_on_ticks(hits, [0, 1, 2, 3, 4, 6, 8, 11, 14, 18, 20])
        self.assertLess(hits[0].start, 0.07)
        self.assertGreater(min(hit.peak for hit in hits), 0.1)

        # A knock, three clicks, a slap, four falling throbs, a thump and a slap.
        lengths = [0.16] + [0.09] * 3 + [0.3] + [0.55] * 5 + [0.3]
        self.assert_near([hit.seconds for hit in hits], lengths, 0.001)
        self.assert_near([hit.hertz() for hit in hits[5:9]], [220, 165, 123.5, 98], 1)

        # The toe is 268 units left of the middle, out of 500, and the brain is in the middle.
        self.assert_near([hits[0].pan, hits[4].pan], [-0.6 * 268 / 500, 0], 0.001)

    def test_a_click_wakes_the_sound_and_a_chosen_voice_is_heard_at_once(self):
        tab = self.open()
        tab.click("Tune")
        tab.click("Brain")
        clicked_at = wait(tab, 1)
        tab.click("Ding")
        wait(tab, 2)
        hits = hits_in(tab)
        self.assert_near([hit.seconds for hit in hits], [1.1], 0.001)
        self.assert_near([hits[0].start], [clicked_at], 0.02)

    def test_a_slow_speaker_loses_none_of_the_phrase(self):
        tab = self.open()
        tab.run("studio.wakeMs = 700")
        tab.slide("Tempo", SLOW_TEMPO)
        tab.press("f")
        wait(tab, 0.6)
        self.assertTrue(shows(tab, "0 hits") and not shows(tab, NO_SOUND))
        wait(tab, 8)
        self.assert_on_ticks(hits_in(tab), [0, 1, 2, 3, 4, 6, 8, 11, 14, 18, 20])

    def test_a_browser_with_no_speaker_plays_at_once_and_says_so(self):
        tab = self.open(STUDIO + "delete window.AudioContext")
        self.assertFalse(shows(tab, NO_SOUND))
        tab.press("f")
        wait(tab, 0.05)
        self.assertTrue(shows(tab, "1 hit") and shows(tab, NO_SOUND))

    def test_after_an_interruption_nothing_has_piled_up_and_the_loop_keeps_time(self):
        tab = self.open()
        tab.slide("Tempo", SLOW_TEMPO)
        tab.press("h")
        stopped_at = wait(tab, 0.1 + 5 * TICK_SECONDS)
        tab.run("studio.interrupt()")
        wait(tab, 12 * TICK_SECONDS)
        tab.press("z")
        wait(tab, 14 * TICK_SECONDS)

        # It missed ticks 6 to 14, and wakes in time for the next lap, from tick 18 to tick 30.
        hits = [hit for hit in hits_in(tab) if hit.start + hit.seconds > stopped_at]
        self.assert_on_ticks(hits, [0, 4, 7, 10, 12])
        self.assert_near([hits[0].start - stopped_at], [TICK_SECONDS - 0.1], 0.07)

    def test_a_sound_that_an_interruption_cuts_off_is_not_played_on_waking(self):
        # The toe's knock is still to come after the shortest of these, and is ringing after the rest.
        for seconds in [0.11, 0.15, 0.2]:
            with self.subTest(seconds):
                tab = self.open()
                tab.click("Blank")
                tab.press("f")
                stopped_at = wait(tab, seconds)
                self.assertTrue(shows(tab, "1 hit"))
                tab.run("studio.interrupt()")
                wait(tab, 3)
                tab.press("z")
                pressed_at = wait(tab, 1)
                tab.press("f")
                wait(tab, 1)
                hits = [hit for hit in hits_in(tab) if hit.start + hit.seconds > stopped_at]
                self.assert_near([hit.start for hit in hits], [pressed_at + 0.04], 0.03)

    # On a Mac, that's what the key is called if Option has gone down meanwhile.
    def test_a_key_that_is_let_go_under_another_name_does_not_roll_on(self):
        tab = self.open()
        tab.click("Blank")
        tab.slide("Tempo", SLOW_TEMPO)
        tab.press("f", released_as="ƒ")
        wait(tab, 4)
        self.assertEqual(len(hits_in(tab)), 1)

    def test_every_finger_and_toe_at_once_does_not_clip(self):
        tab = self.open()
        for key in "qweruiopasdfhjkl":
            tab.press(key)
        wait(tab, 4)
        self.assertTrue(0.5 < max(hit.peak for hit in hits_in(tab)) < 1)

    def test_the_fullest_body_does_not_clip_in_any_voice(self):
        for voice in ["ding", "plink", "click", "knock", "clap", "slap", "throb", "thump"]:
            with self.subTest(voice):
                tab = self.open(crowded_body(voice) + STUDIO)
                tab.press("q")
                wait(tab, 1)
                self.assertIn("160 hits", tab.run("document.querySelector('.tally').textContent"))
                peak = max(hit.peak for hit in hits_in(tab))
                self.assertTrue(0.5 < peak < 1, peak)

    def test_the_real_audio_context_wakes_and_sounds(self):
        tab = self.open(METER)
        tab.press("h")
        self.assertTrue(tab.becomes_true("window.peak?.() > 0.1"))


if __name__ == "__main__":
    unittest.main()
