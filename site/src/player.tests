import test_tabs { BrowserTab, css, open_tab, wait }
import ./helpers { Ear, draw_by_keys, has_fired, pick, pulse_count, steps }

with test_tabs, Speaker = Ear {}

fn voices() -> List<Text> { Speaker.play.calls.map(call => call.args.sound.voice.name) }

// The time from each sound to the next, in milliseconds.
fn gaps() -> List<Text> {
  times = Speaker.play.calls.map(call => call.args.at_ms)
  List.filled_by(times.size - 1, at => (times[at + 1] - times[at]).to_fixed(0))
}

// The pinky's nerve rests for five ticks, so it has to drop a tap that comes five ticks later.
fn expect_rest_to_outlast(meddling: fn(BrowserTab)) {
  tab = open_tab("/")
  tab.click("Pause")
  tab.press("q")
  steps(tab, 3)
  meddling(tab)
  steps(tab, 2)
  tab.press("q")
  steps(tab, 1)
  expect has_fired(tab, "Left pinky") and tab.is_visible("1 dropped")
  steps(tab, 1)
  expect not has_fired(tab, "Left palm")
}

test "a rest outlasts drawing, Undo, Redo and Reset" {
  expect_rest_to_outlast(tab => {
    draw_by_keys(tab, "Heart", "Brain")
    for button in ["Undo", "Redo", "Reset this body", "Reset it"] { tab.click(button) }
  })
}

test "a rest outlasts tuning and pinching its own nerve, and a change of tempo" {
  expect_rest_to_outlast(tab => {
    pick(tab, "Left pinky")
    tab.click("Left pinky → Left palm")
    tab.type("Rests for", "1")
    tab.type("Takes", "2")
    tab.click("Two-way")
    tab.click("Pinch it")
    tab.type("Tempo", "90")
  })
}

test "a rest outlasts reversing its nerve, and undoing that" {
  expect_rest_to_outlast(tab => {
    pick(tab, "Left pinky")
    tab.click("Left pinky → Left palm")
    tab.click("Reverse")
    tab.click("Undo")
  })
}

test "a rest outlasts an edit in another tab" {
  expect_rest_to_outlast(_ => draw_by_keys(open_tab("/"), "Heart", "Brain"))
}

test "a rest ends with a new start, or when its nerve is removed and brought back" {
  tab = open_tab("/")
  tab.click("Pause")
  tab.press("q")
  steps(tab, 3)
  rests = css("[data-name='Left pinky → Left palm'] .resting")
  expect tab.count(rests) == 1
  match each("Hush", "Twinge", "Show me", "Remove") {
    "Remove" => {
      pick(tab, "Left palm")
      tab.click("Remove")
      tab.click("Undo")
    }
    button => tab.click(button)
  }

  expect tab.count(rests) == 0
}

test "a loop stays exactly on time while the body is edited" {
  tab = open_tab("/")
  tab.type("Tempo", "150")
  tab.press("h")
  wait(730ms)
  draw_by_keys(tab, "Heart", "Brain")
  wait(730ms)
  tab.click("Undo")
  wait(730ms)
  expect gaps() == ["100", "100", "400", "300", "300", "200", "400"]
}

test "pausing, stepping and resuming neither skip a sound nor repeat one" {
  tab = open_tab("/")
  tab.press("f")
  wait(200ms)
  tab.click("Pause")
  wait(1s)
  expect voices() == ["knock", "click"]
  steps(tab, 3)
  expect voices() == ["knock", "click", "click", "click", "slap"]
  tab.click("Resume")
  wait(5s)
  expect voices()[5..] == ["throb", "throb", "throb", "throb", "thump", "slap"]
}

test "a device with fewer frames than ticks plays slower, and loses no sound" {
  tab = open_tab("/")
  tab.set_frame_rate(4)
  tab.press("f")
  wait(8s)
  expect voices().size == 11 and not gaps().has("0")
}

test "Mute also silences Step, and a sound that's being chosen" {
  tab = open_tab("/")
  tab.click("Pause")
  tab.click("Mute")
  pick(tab, "Brain")
  tab.click("Ding")
  tab.click("Tap it")
  steps(tab, 1)
  expect has_fired(tab, "Brain") and voices().is_empty()
}

test "a key that's held down taps once and rolls, however often it repeats" {
  tab = open_tab("/")
  tab.click("Pause")
  tab.key_down("r")
  for _ in 0..4 {
    steps(tab, 1)
    tab.key_repeat("r")
  }

  expect tab.texts(css(".tally span")) == ["3 hits", "0 collisions", "0 dropped"]
  steps(tab, 1)
  expect has_fired(tab, "Left thumb")
}

test "letting go of Command ends a roll, since a Mac may have kept quiet about its key" {
  tab = open_tab("/")
  tab.key_down("r")
  wait(4s)
  expect pulse_count(tab) > 0
  tab.press("meta")
  wait(4s)
  expect pulse_count(tab) == 0
}
