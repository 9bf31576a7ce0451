import test_tabs { BrowserTab, css, open_tab, wait }
import ./helpers { Ear, pulse_count, steps }
import ./speaker { Speaker }

with test_tabs, Speaker = Ear {}

// The way that a nerve's arrow points, in degrees clockwise from the right.
fn arrow_degrees(tab: BrowserTab, name: Str) -> Text {
  transform = tab.attribute(css("[data-name='{name}'] .arrow"), "transform") else ""
  (_, turn) = transform.cut_text("rotate(")
  ((turn else "").strip_suffix(")")?.to_float() else panic("the arrow isn't turned")).to_fixed(0)
}

test "an arrow points the way that pulses go" {
  tab = open_tab("/")
  expect arrow_degrees(tab, "Throat → Brain") == "-90"
  expect arrow_degrees(tab, "Left hip → Left ribs") == "-90"
  expect arrow_degrees(tab, "Left sole → Left heel") == "83"
}

test "a nerve's color tells its speed" {
  tab = open_tab("/")
  expect tab.count(css(".quick[data-name='Left thigh → Throat']")) == 1
  expect tab.count(css(".steady[data-name='Left heel → Left knee']")) == 1
  expect tab.count(css(".slow[data-name='Left sole → Left heel']")) == 1
}

test "a pulse that's going backward trails toward where it came from" {
  tab = open_tab("/")
  tab.click("Pause")
  tab.press_in("Right shoulder", "enter")
  steps(tab, 1)
  expect tab.count(css(".trail[d='M 612.0 335.0 Q 605.0 335.0 598.0 335.0']")) == 1
}

test "a junction looks as if it's resting for just as long as it would drop a tap" {
  tab = open_tab("/")
  tab.click("Pause")
  tab.press("r")
  steps(tab, 1)
  expect tab.count(css(".junction.resting")) == 1
  steps(tab, 1)
  expect tab.count(css(".resting[aria-label='Left thumb']")) == 0
}

test "leaving the tab lets go of a held key" {
  tab = open_tab("/")
  tab.key_down("r")
  wait(1s)
  tab.hide()
  tab.show()
  wait(3s)
  expect pulse_count(tab) == 0
}
