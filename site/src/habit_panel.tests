// Recording and repeating, from the page.
import test_tabs { BrowserTab, css, open_tab, wait }
import ./helpers {
  Ear, drag_through, draw_by_keys, firings, firings_of, grid, hits, mode, paused_on, pick, poke,
  pulse_count, steps,
}
import ./speaker { Speaker }

with test_tabs, Speaker = Ear {}

fn looks(tab: BrowserTab) -> (Text, List<Text>) {
  (mode(tab), tab.texts(css(".switches [aria-pressed=true]")))
}

test "the keys switch Record and Repeat, once however long they're held, and are listed" {
  tab = paused_on("Blank")
  expect looks(tab) == ("Stopped", [])
  tab.key_down("8")
  tab.key_repeat("8")
  tab.key_up("8")
  expect looks(tab) == ("Waiting for a tap", ["Record"])
  tab.press("f")
  expect looks(tab) == ("Recording", ["Record", "Repeat"])
  tab.press("8")
  expect looks(tab) == ("Repeating", ["Repeat"])
  tab.press("8")
  tab.key_down("9")
  tab.key_repeat("9")
  expect looks(tab) == ("Stopped", [])
  tab.click("Keys")
  expect tab.is_visible("Record your taps") and tab.is_visible("Repeat them")
}

test "a take that's given up before its first tap leaves the habit stopped, and is no step" {
  tab = paused_on("Blank")
  tab.click("Record")
  tab.click(each("Record", "Hush"))
  expect looks(tab) == ("Stopped", []) and tab.is_disabled("Undo")
}

test "a take is one step to undo, however it ends, and only Repeat or a new start stops it" {
  tab = paused_on("Twinge")
  tab.click("Record")
  for key in ["q", "p"] {
    tab.press(key)
    steps(tab, 2)
  }

  (button, after) = each(
    ("Record", "Repeating"),
    ("Repeat", "Stopped"),
    ("Hush", "Stopped"),
    ("Show me", "Stopped"),
    ("Twinge", "Repeating"),
  )
  tab.click(button)
  expect mode(tab) == after and tab.is_enabled("Reset this body")
  tab.click("Undo")
  expect mode(tab) == after and tab.is_disabled("Reset this body") and tab.is_disabled("Undo")
}

test "an edit ends the take and is a step of its own, but picking a tool or a tempo doesn't" {
  tab = paused_on("Blank")
  tab.click("Record")
  tab.press("f")
  tab.click("Draw")
  tab.type("Tempo", "90")
  tab.type("Tempo", "120")
  expect mode(tab) == "Recording"
  draw_by_keys(tab, "Left big toe", "Brain")
  expect mode(tab) == "Repeating"
  tab.click("Undo")
  expect tab.count(css(".nerve")) == 0 and firings(tab, "Left big toe", 33) == [1, 33]
  tab.click("Undo")
  expect tab.is_disabled("Reset this body") and mode(tab) == "Repeating"
}

test "Undo and Redo end the take first" {
  tab = paused_on("Blank")
  tab.click("Record")
  tab.press("f")
  tab.click("Undo")
  expect mode(tab) == "Repeating" and tab.is_disabled("Reset this body")
  tab.click("Record")
  tab.click("Redo")
  expect mode(tab) == "Repeating" and tab.is_enabled("Reset this body")
  tab.click("Undo")
  tab.click("Record")
  tab.press("j")
  expect tab.is_disabled("Redo")
}

test "a habit is saved as it grows, opens stopped, and plays when its body is chosen" {
  tab = paused_on("Blank")
  tab.click("Record")
  tab.press("f")
  tab.reload()
  wait(1s)
  expect mode(tab) == "Stopped" and hits(tab) == 0
  tab.click("Twinge")
  expect mode(tab) == "Stopped"
  tab.click("Blank")
  wait(8100ms)
  expect mode(tab) == "Repeating" and hits(tab) == 3
}

test "another tab follows the habit, and its own change ends the take but not Repeat" {
  first = paused_on("Blank")
  second = paused_on("Blank")
  first.click("Record")
  first.press("f")
  steps(first, 2)
  expect mode(second) == "Stopped"
  second.click("Record")
  expect firings(second, "Left big toe", 4) == [1] and mode(first) == "Recording"
  second.press("j")
  expect mode(first) == "Repeating" and first.is_disabled("Undo")
  expect firings(first, "Right second toe", 4) == [3]
}

// When each sound was heard, in milliseconds from the first.
fn times_heard() -> List<Text> {
  times = Speaker.play.calls.map(call => call.args.at_ms)
  times.map(time => (time - times[0]).to_fixed(0))
}

// Taps a still body, and waits until the tick in which that arrives.
fn tap_first(tab: BrowserTab, key: Str) {
  before = hits(tab)
  tab.press(key)
  while hits(tab) == before { wait(1ms) }
}

fn recording_on_blank() -> BrowserTab {
  tab = open_tab("/")
  tab.click("Blank")
  tab.click("Record")
  tab
}

test "taps behind the beat are heard late once, and then on the beat" {
  tab = recording_on_blank()
  tap_first(tab, "f")
  for gap in [550ms, 430ms, 620ms] {
    wait(gap)
    tab.press("f")
  }

  expect grid(tab) == ["Left big toe: 1 5 9 14"]
  wait(6s)
  expect times_heard() == ["0", "625", "1000", "1625", "4000", "4500", "5000", "5625"]
}

test "a tap is remembered on the beat up to two thirds of a tick behind it, at any tempo" {
  tab = recording_on_blank()
  (tempo, gap, heard) = each(
    ("120", 583ms, "0 625 4000 4500"),
    ("120", 584ms, "0 625 4000 4625"),
    ("200", 349ms, "0 375 2400 2700 4800 5100"),
    ("200", 351ms, "0 375 2400 2775 4800 5175"),
  )
  tab.type("Tempo", tempo)
  tap_first(tab, "f")
  wait(gap)
  tab.press("j")
  wait(5s)
  expect times_heard().join(" ") == heard
}

test "a pointer, a strum, Enter and Tap it are remembered as a key is" {
  tab = recording_on_blank()
  way = each("pointer", "strum", "enter", "Tap it")
  if way == "Tap it" { pick(tab, "Left pinky") }

  tap_first(tab, "f")
  wait(530ms)
  match way {
    "pointer" => poke(tab, 46.0, 196.0)
    "strum" => drag_through(tab, [(92.0, 122.0), (46.0, 196.0)])
    "enter" => tab.press_in("Left pinky", "enter")
    else => tab.click("Tap it")
  }

  wait(5s)
  expect times_heard()
    == if way == "strum" {
      ["0", "625", "625", "4000", "4500", "4500"]
    } else {
      ["0", "625", "4000", "4500"]
    }
}

test "a tap on a body that's paused, or waiting for the speaker, is remembered where it arrives" {
  tab = recording_on_blank()
  tab.type("Tempo", "30")
  tap_first(tab, "f")
  tab.click("Pause")
  Speaker.is_asleep = true
  if each(true, false) { tab.click("Resume") }
  tab.press("j")
  expect firings(tab, "Right second toe", 33) == [1, 33]
}

fn record_the_heart() -> BrowserTab {
  tab = paused_on("Twinge")
  tab.click("1 bar")
  tab.click("Record")
  tab.press_in("Heart", "enter")
  steps(tab, 48)
  expect hits(tab) == 0 and grid(tab) == ["Heart: 1"]
  tab.click("Heart, slot 3")
  expect looks(tab) == ("Repeating", ["Repeat"]) and firings(tab, "Heart", 16) == [3]
  tab
}

test "a habit's taps on the Heart are ordinary pulses, and go and come back with it" {
  tab = record_the_heart()
  pick(tab, "Heart")
  tab.click("Remove")
  expect grid(tab).is_empty()
  tab.click("Draw")
  tab.press("n")
  expect tab.is_visible("Junction 32") and firings(tab, "Junction 32", 32).is_empty()
  expect grid(tab).is_empty()
  for _ in 0..2 { tab.click("Undo") }
  expect grid(tab) == ["Heart: 1 3"] and firings(tab, "Heart", 16) == [3]
}

test "a roll is remembered, and the wiring decides what's heard of it" {
  tab = paused_on("Twinge")
  tab.click("1 bar")
  tab.click("Record")
  finger_and_palm = ["Left long finger", "Left palm"]
  tab.key_down("w")
  expect firings_of(tab, finger_and_palm, 9) == [[1, 5, 7, 9], [2, 6]]
  tab.key_up("w")
  expect firings_of(tab, finger_and_palm, 7) == [[], [1]]
  expect grid(tab) == ["Left long finger: 1 5 7 9"]
  expect firings_of(tab, finger_and_palm, 16) == [[1, 5, 7, 9], [2, 6, 10]]
  pick(tab, "Left long finger")
  tab.click("Left long finger → Left palm")
  tab.type("Rests for", "1")
  expect firings_of(tab, finger_and_palm, 16) == [[1, 5, 7, 9], [2, 6, 8, 10]]
}

test "a habit starts a loop and cancels it, and the loop outlives Repeat" {
  set_time_limit(120s)
  tab = paused_on("Twinge")
  tab.click("Record")
  for key in ["h", "l"] {
    tab.press(key)
    steps(tab, 16)
  }

  tab.click("Record")
  expect grid(tab) == ["Right big toe: 1", "Right little toe: 17"]
  for pass in 1..=3 {
    expect hits(tab) == 14 * pass and pulse_count(tab) == 0
    steps(tab, if pass < 3 { 32 } else { 8 })
  }

  tab.click("Repeat")
  steps(tab, 64)
  expect pulse_count(tab) == 1 and tab.count(css(".face.dizzy")) == 1
}
