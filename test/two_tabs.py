#!/usr/bin/env python3
"""Types a name in one of two real tabs, with a visit to the other in the middle.

A real switch of tabs takes the focus from a field and gives it back, which a page test's doesn't.
To run it alone: stet build --dev && SITE=site/tmp/site test/two_tabs.py
"""
import os
import sys
import unittest

sys.dont_write_bytecode = True
from chromium import Chromium, Tab, labeled

FIELD = "document.querySelector('.naming input')"


def text_of(tab, selector):
    return tab.run(f"document.querySelector('{selector}').textContent")


class TwoTabs(unittest.TestCase):
    @classmethod
    def setUpClass(cls):
        cls.browser = Chromium(os.environ["SITE"])
        cls.addClassCleanup(cls.browser.close)

    def switch(self, leaving, to):
        to.call("Page.bringToFront")
        self.assertTrue(to.becomes_true("document.hasFocus()"))
        self.assertTrue(leaving.becomes_true("!document.hasFocus()"))

    def assert_typing_goes_on(self, before, after):
        first = Tab(self.browser)
        self.addCleanup(first.close)
        second = Tab(self.browser, beside=first)
        self.switch(second, to=first)
        first.click("Tune")
        first.click("Heart")
        self.assertTrue(first.becomes_true(f"{FIELD} != null"))
        first.run(f"{FIELD}.focus(); {FIELD}.select()")
        first.type(before)

        self.switch(first, to=second)
        self.assertTrue(second.becomes_true(labeled(before or "Heart") + " != null"))
        second.slide("Tempo", 90)
        self.switch(second, to=first)
        self.assertTrue(first.becomes_true("document.body.innerText.includes('90 bpm')"))

        first.type(after)
        first.press("Enter")
        self.assertEqual(
            [text_of(first, selector) for selector in [".inspector h2", ".tally span", ".mode"]],
            [before + after, "0 hits", "Stopped"],
        )

    def test_typing_goes_on_after_another_tabs_change_with_a_name_half_typed(self):
        self.assert_typing_goes_on("Big", " kick 808")

    def test_typing_goes_on_after_another_tabs_change_with_the_name_only_selected(self):
        self.assert_typing_goes_on("", "kick 808")


if __name__ == "__main__":
    unittest.main()
