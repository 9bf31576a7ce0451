import test_tabs { BrowserTab, css }

pub fn steps(tab: BrowserTab, count: Int) {
  for _ in 0..count { tab.click("Step") }
}

// Moves the pointer to a place in the picture, in the picture's own units.
pub fn point_to(tab: BrowserTab, x: F64, y: F64) { tab.point_at(css(".stage"), x, y) }

pub fn poke(tab: BrowserTab, x: F64, y: F64) {
  point_to(tab, x, y)
  tab.pointer_down()
  tab.pointer_up()
}

pub fn has_fired(tab: BrowserTab, name: Str) -> Bool {
  tab.count(css(".fired[aria-label='{name}']")) == 1
}

pub fn pulse_count(tab: BrowserTab) -> Int { tab.count(css(".pulse")) }
