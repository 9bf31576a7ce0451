#!/usr/bin/env python3
"""Shares and opens links in a real browser, for what a page test can't see or bring about.

To run it alone: stet build --dev && SITE=site/tmp/site test/links.py
"""
import json
import os
import sys
import unittest

sys.dont_write_bytecode = True
from chromium import Chromium, Tab, labeled

REFUSING_TO_COPY = """
  navigator.clipboard.writeText = () => Promise.reject(new DOMException('', 'NotAllowedError'))
"""
LINK = "document.querySelector('dialog[open] input')?.value"


class Links(unittest.TestCase):
    @classmethod
    def setUpClass(cls):
        cls.browser = Chromium(os.environ["SITE"])
        cls.addClassCleanup(cls.browser.close)

    def sharing_tab(self, first_script=""):
        tab = Tab(self.browser, first_script)
        self.addCleanup(tab.close)
        tab.click("Share this body")
        self.assertTrue(tab.becomes_true(LINK))
        return tab

    def test_a_link_that_has_opened_leaves_its_query_and_an_empty_fragment_in_the_address(self):
        tab = self.sharing_tab()
        tab.call("Page.navigate", url=tab.run(LINK).replace("#", "?from=mail#"))
        self.assertTrue(tab.becomes_true(labeled("Gift") + "?.ariaPressed == 'true'"))
        self.assertTrue(tab.becomes_true("location.href.endsWith('/?from=mail#')"))

    def test_if_the_browser_refuses_to_copy_the_page_says_so_and_still_shows_the_link(self):
        tab = self.sharing_tab(REFUSING_TO_COPY)
        link = tab.run(LINK)
        tab.click("Copy link")
        advice = "This browser wouldn't copy it. Select the link and copy it yourself."
        self.assertTrue(tab.becomes_true(f"document.body.innerText.includes({json.dumps(advice)})"))
        self.assertIn("/#body=", link)
        self.assertEqual(tab.run(LINK), link)


if __name__ == "__main__":
    unittest.main()
