import test_tabs { BrowserTab, css, open_blank_tab, open_tab, wait }
import ./speaker { Speaker, State }
import ./voice { Sound }

// A speaker that plays nothing, and that a test wakes or puts to sleep. What it was asked to play
// is in `Speaker.play.calls`, and `heard` has the voices that it was awake for.
pub shared type Ear { pub is_asleep: Bool = false, pub heard: List<Text> = [] }

pub Ear is Speaker {
  fn wake(self) {}

  fn state(self) -> State {
    if @is_asleep { :waking } else { :awake }
  }

  fn play(edit self, sound: Sound, _pan: F64, _at_ms: F64) {
    if not @is_asleep { @heard.push(sound.voice.name) }
  }
}

pub fn steps(tab: BrowserTab, count: Int) {
  for _ in 0..count { tab.click("Step") }
}

// Moves the pointer to a place in the picture, in the picture's own units.
pub fn point_to(tab: BrowserTab, x: F64, y: F64) { tab.point_at(css(".stage"), x, y) }

pub fn poke(tab: BrowserTab, x: F64, y: F64) {
  point_to(tab, x, y)
  tab.pointer_down()
  tab.pointer_up()
}

pub fn has_fired(tab: BrowserTab, name: Str) -> Bool {
  tab.count(css(".fired[aria-label='{name}']")) == 1
}

pub fn pulse_count(tab: BrowserTab) -> Int { tab.count(css(".pulse")) }

pub fn drag_through(tab: BrowserTab, points: [(F64, F64)]) {
  for at, (x, y) in points {
    point_to(tab, x, y)
    if at == 0 { tab.pointer_down() }
  }

  tab.pointer_up()
}

pub fn nerves_named(tab: BrowserTab, name: Str) -> Int { tab.count(css("[data-name='{name}']")) }

pub fn draw_by_keys(tab: BrowserTab, start: Str, end: Str) {
  tab.click("Draw")
  tab.press_in(start, "enter")
  tab.press_in(end, "enter")
}

// Picks a junction in Tune.
pub fn pick(tab: BrowserTab, name: Str) {
  tab.click("Tune")
  tab.press_in(css(".junction[aria-label='{name}']"), "enter")
}

pub fn open_to_tune(name: Str) -> BrowserTab {
  tab = open_tab("/")
  pick(tab, name)
  tab
}

// Renames the junction that's being tuned.
pub fn rename(tab: BrowserTab, name: Str) {
  tab.type("Name", name)
  tab.press("enter")
}

pub fn undo_all(tab: BrowserTab) {
  while tab.is_enabled("Undo") { tab.press("ctrl+z") }
}

// The body whose button is pressed.
pub fn chosen(tab: BrowserTab) -> List<Text> { tab.texts(css(".choices [aria-pressed=true]")) }

pub fn reset_body(tab: BrowserTab) {
  tab.click("Reset this body")
  tab.click("Reset it")
}

// The address that the Share dialog copies, without its site.
pub fn shared_address(tab: BrowserTab) -> Text {
  tab.click("Share this body")
  wait(100ms)
  tab.click("Copy link")
  (_, code) = (tab.copied() else "").cut('#')
  "/#{code else panic("the link has no body in it")}"
}

// Opens a link in this tab, and gives its body time to unpack.
pub fn open_link(tab: BrowserTab, address: Str) {
  tab.visit(address)
  wait(100ms)
}

// Opens a link in a new tab of another browser, which is the same one each time.
pub fn open_as_friend(address: Str) -> BrowserTab {
  friend = open_blank_tab(browser: "friend")
  open_link(friend, address)
  friend
}

pub fn hits(tab: BrowserTab) -> Int {
  tab.texts(css(".tally span"))[0].cut(' ').0.to_int() else panic("the tally has no number")
}

pub fn says_no_sound(tab: BrowserTab) -> Bool {
  tab.is_visible("No sound yet. Tap anywhere to wake the speaker.")
}

// What the habit is doing, in the page's words.
pub fn mode(tab: BrowserTab) -> Text { tab.texts(css(".mode"))[0] }

// For each of these junctions, the steps in which it fires, out of the next `count` and from 1.
pub fn firings_of(tab: BrowserTab, names: [Str], count: Int) -> List<List<Int>> {
  var found = names.map(_ => List<Int>())
  for step in 1..=count {
    steps(tab, 1)
    for at, name in names {
      if has_fired(tab, name) { found[at].push(step) }
    }
  }

  found
}

pub fn firings(tab: BrowserTab, name: Str, count: Int) -> List<Int> {
  firings_of(tab, [name], count)[0]
}

pub fn open_phone(width: Int, height: Int) -> BrowserTab {
  tab = open_blank_tab()
  tab.add_touch_screen()
  tab.visit("/")
  tab.resize(width, height)
  tab
}

pub fn paused_on(body: Str) -> BrowserTab {
  tab = open_tab("/")
  tab.click(body)
  tab.click("Pause")
  tab
}

// The names of the rows of the habit's grid.
pub fn rows(tab: BrowserTab) -> List<Text> { tab.texts(css("[role=rowheader]")) }

// Each row of the habit's grid, as in "Heart: 1 3".
pub fn grid(tab: BrowserTab) -> List<Text> {
  rows(tab).map(name => {
    slots = List.filled_by(64, at => "{at + 1}").filter(slot => {
      tab.count(css("[aria-label='{name}, slot {slot}'][aria-pressed=true]")) == 1
    })

    "{name}: {slots.join(" ")}"
  })
}

// The slot that the grid marks as playing.
pub fn playing(tab: BrowserTab) -> Text? {
  if tab.count(css(".playing")) == 0 { none } else { tab.attribute(css(".playing"), "data-slot") }
}

pub fn bars(tab: BrowserTab) -> Text { tab.texts(css(".length [aria-pressed=true]")).join(" ") }

// Blank, paused, with one bar that's repeating `two_toes`.
pub fn record_two_toes() -> BrowserTab {
  tab = paused_on("Blank")
  tab.click("1 bar")
  tab.click("Record")
  steps(tab, 3)
  expect mode(tab) == "Waiting for a tap"
  for (key, count) in [("f", 4), ("j", 12)] {
    tab.press(key)
    steps(tab, count)
  }

  tab.click("Record")
  tab
}

pub const two_toes: List<Text> = ["Left big toe: 1", "Right second toe: 5"]

// Share made this before bodies had habits.
pub const old_address = "/#body=H4sIAAAAAAAAA6WWzW6DMBCEXyXasw_YscFw7LmnXqOoIuAQq8SOsFNaVXn3mgblx3EVC46IZf1pd2bwD_Syk6qB4geUroWBYrVKkHso9wIKeBVbuzhI9fENCEo7lH1BQVME31DgPD0hMPqo6uHFp5bV8M2hdfWuXGnrHokrsZ1sGtH9HSJE7Q7ByB2sat27AgSdMK41Hip7aasdFMlpjVbY42i1ahZbR-ta3dDk5ExDyHOa5XQa4k9FS2XvSXA2Diahz1HodJSlh2J3x_3mFoSkfNxQ8hyETQehV5A32ewCJNmSxJOk00mYTxJYDyc0fj3ZdJbUZ_lPuAmPVy6fzpM9zMY3dM5ovKPz6STcd7S0thULq8VdvJxhWBYcy4fS1RUGT4fJH1wku9pn4Wf5MhzBMifq_Mw1otLqgQbTs2IoDyr4HmdG1mE_ejey8VnI6GyWRIxmRthh4ss3AJONgRcFMyPw8NKHCS-KMxK_qBmxhwMJHFBxjnm8jGckH36I4bDDc5bGW3xG8uGbKH7pSqluIViSjL8DHoIwbXmYL5k1giE8L_eqbaf3zpquRrtaN4Wq08b83cDopQUCad5tr9_70vFty9YIBBsx8A0thxPE_uAaZNnpFz6gxE7CCQAA"
