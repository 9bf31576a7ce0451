import test_tabs { BrowserTab, css }
import ./speaker { Speaker }
import ./voice { Sound }

// A speaker that plays nothing. A test reads what it was asked to play from `Speaker.play.calls`.
pub data Ear { is_asleep: Bool = false }

pub Ear is Speaker {
  fn wake(self) {}

  fn is_waking(self) -> Bool { @is_asleep }

  fn play(self, _sound: Sound, _pan: F64, _at_ms: F64) {}
}

pub fn steps(tab: BrowserTab, count: Int) {
  for _ in 0..count { tab.click("Step") }
}

// Moves the pointer to a place in the picture, in the picture's own units.
pub fn point_to(tab: BrowserTab, x: F64, y: F64) { tab.point_at(css(".stage"), x, y) }

pub fn poke(tab: BrowserTab, x: F64, y: F64) {
  point_to(tab, x, y)
  tab.pointer_down()
  tab.pointer_up()
}

pub fn has_fired(tab: BrowserTab, name: Str) -> Bool {
  tab.count(css(".fired[aria-label='{name}']")) == 1
}

pub fn pulse_count(tab: BrowserTab) -> Int { tab.count(css(".pulse")) }

pub fn drag_through(tab: BrowserTab, points: [(F64, F64)]) {
  for at, (x, y) in points {
    point_to(tab, x, y)
    if at == 0 { tab.pointer_down() }
  }

  tab.pointer_up()
}

pub fn nerves_named(tab: BrowserTab, name: Str) -> Int { tab.count(css("[data-name='{name}']")) }

pub fn draw_by_keys(tab: BrowserTab, start: Str, end: Str) {
  tab.click("Draw")
  tab.press_in(start, "enter")
  tab.press_in(end, "enter")
}

pub fn reset_body(tab: BrowserTab) {
  tab.click("Reset this body")
  tab.click("Reset it")
}
