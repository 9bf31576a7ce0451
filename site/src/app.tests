import test_tabs { css, open_tab, wait }
import ./helpers { Ear, grid, has_fired, hits, mode, point_to, poke, pulse_count, steps }

with test_tabs, Speaker = Ear {}

test "the first beat in README.md goes as it's shown there" {
  tab = open_tab("/")
  tab.press("f")
  wait(3s)
  expect tab.is_visible("11 hits")
  tab.press("8")
  expect mode(tab) == "Waiting for a tap"
  tab.press("f")
  expect mode(tab) == "Recording" and grid(tab) == ["Left big toe: 1"]
  tab.press("8")
  wait(3700ms)
  expect mode(tab) == "Repeating" and hits(tab) == 22
  wait(3900ms)
  expect hits(tab) == 33
  tab.press("h")
  wait(200ms)
  expect tab.has_text(css(".advice"), "A pulse is circling!")
  tab.press("0")
  expect mode(tab) == "Stopped" and pulse_count(tab) == 0
  tab.press("9")
  wait(50ms)
  expect has_fired(tab, "Left big toe")
}

test "a nerve is drawn with a dash for each tick, and an arrow if it's one-way" {
  tab = open_tab("/")
  expect tab.count(css("[data-name='Left sole → Left heel'] .stretch")) == 5
  expect tab.count(css("[data-name='Left sole → Left heel'] .arrow")) == 1
  expect tab.count(css("[data-name='Left shoulder ↔ Right shoulder'] .stretch")) == 8
  expect tab.count(css("[data-name='Left shoulder ↔ Right shoulder'] .arrow")) == 0
}

test "each finger and toe shows its key" {
  expect open_tab("/").texts(css(".junction .key")).join("") == "QWERUIOPASDFHJKL"
}

test "stepping shows a pulse on its stretch, with a resting one behind it" {
  tab = open_tab("/")
  tab.click("Pause")
  tab.press("r")
  wait(1s)
  expect pulse_count(tab) == 0 and tab.count(css(".pressed")) == 1
  steps(tab, 1)
  expect has_fired(tab, "Left thumb")

  // The pulse gets to the left shoulder at 388 in four ticks, and each stretch from there is 28
  // long.
  steps(tab, 6)
  expect tab.count(css(".pulse[transform='translate(458.0 335.0)']")) == 1
  expect tab.count(css("[data-name='Left shoulder ↔ Right shoulder'] .resting:nth-child(3)")) == 1
}

test "the heart shows the pulse that it's holding, until its window is over" {
  tab = open_tab("/")
  tab.click("Pause")
  tab.press("r")
  steps(tab, 11)
  expect tab.texts(css(".charge")) == ["1/2"]
  steps(tab, 2)
  expect tab.texts(css(".charge")) == ["0/2"]
}

test "the tempo sets how soon a pulse gets to the brain" {
  tab = open_tab("/")
  tab.type("Tempo", "60")
  expect tab.is_visible("60 bpm")
  tab.press_in("Left big toe", "enter")
  wait(950ms)
  expect not has_fired(tab, "Brain")
  wait(150ms)
  expect has_fired(tab, "Brain")
}

test "a loop goes on until it's hushed" {
  tab = open_tab("/")
  tab.press("h")
  wait(6s)
  expect pulse_count(tab) == 1
  tab.click("Hush")
  expect pulse_count(tab) == 0
}

test "a held key rolls, and stops even if Shift is down when it's let go" {
  tab = open_tab("/")
  tab.key_down("r")
  wait(4s)
  expect pulse_count(tab) > 0
  tab.key_down("shift")
  tab.key_up("r")
  wait(4s)
  expect pulse_count(tab) == 0
}

test "a near miss taps a finger, and sliding along strums the next" {
  tab = open_tab("/")
  tab.click("Pause")
  point_to(tab, 60.0, 225.0)
  tab.pointer_down()
  point_to(tab, 92.0, 122.0)
  tab.pointer_up()
  steps(tab, 1)
  expect has_fired(tab, "Left pinky") and has_fired(tab, "Left long finger")
  expect tab.count(css(".fired")) == 2 and tab.count(css(".pressed")) == 0
}

test "pinching a nerve just ahead of a circling pulse stops it" {
  tab = open_tab("/")
  tab.click("Pause")
  tab.press("h")
  steps(tab, 7)
  expect has_fired(tab, "Liver")
  poke(tab, 504.0, 466.0)
  expect tab.count(css(".pinch")) == 1
  steps(tab, 1)
  expect pulse_count(tab) == 0
}

test "two fingers roll at once, and an interrupted touch lets go of both" {
  tab = open_tab("/")
  tab.finger_down(css(".stage"), 268.0, 190.0, finger: 1)
  tab.finger_down(css(".stage"), 732.0, 190.0, finger: 2)
  wait(300ms)
  expect tab.count(css(".pressed")) == 2
  tab.cancel_touch()
  expect tab.count(css(".pressed")) == 0
}

test "a stubbed toe sounds each junction once, exactly on the ticks" {
  tab = open_tab("/")
  tab.type("Tempo", "150")
  tab.press("f")
  wait(4s)
  played = Speaker.play.calls.map(call => call.args)
  expect played.map(hit => "{(hit.at_ms - played[0].at_ms).to_fixed(0)} {hit.sound.voice.name}")
    == [
      "0 knock", "100 click", "200 click", "300 click", "400 slap",
      "600 throb", "800 throb", "1100 throb", "1400 throb", "1800 thump", "2000 slap",
    ]
  expect played[0].pan < -0.3 and played[4].pan == 0.0
}

test "a muted body plays on in silence" {
  tab = open_tab("/")
  tab.click("Mute")
  tab.press("h")
  wait(2s)
  expect Speaker.play.calls.is_empty()
  tab.click("Mute")
  wait(1s)
  expect not Speaker.play.calls.is_empty()
}

test "coming back to a hidden tab doesn't bring a burst of sounds" {
  tab = open_tab("/")
  tab.press("h")
  wait(1s)
  tab.hide()
  wait(1m)
  before = Speaker.play.calls.size
  tab.show()
  wait(600ms)
  expect 1 <= Speaker.play.calls.size - before <= 2
}

test "the face winces when a pulse gets to the brain, and is dizzy while one circles" {
  tab = open_tab("/")
  tab.click("Pause")
  tab.press("f")
  steps(tab, 4)
  expect tab.count(css(".face.happy")) == 1
  expect tab.count(css(".cymbal.hit")) == 1 and tab.count(css(".snare.hit")) == 0
  steps(tab, 1)
  expect tab.count(css(".face.ouch")) == 1 and tab.count(css(".snare.hit")) == 1
  tab.press("h")
  steps(tab, 3)
  expect tab.count(css(".face.dizzy")) == 1
}

test "a hush in the middle of a wince doesn't leave the face stuck" {
  tab = open_tab("/")
  tab.press_in("Brain", "enter")
  steps(tab, 1)
  expect tab.count(css(".face.ouch")) == 1
  tab.click("Hush")
  expect tab.count(css(".face.happy")) == 1
}

test "pulses from both thumbs burst in the middle of the chest" {
  tab = open_tab("/")
  tab.click("Pause")
  tab.press("r")
  tab.press("u")
  steps(tab, 9)
  expect tab.count(css("[transform='translate(500.0 335.0)'] > .collision")) == 1
}

test "no run of random steps breaks the page" {
  set_time_limit(120s)
  tab = open_tab("/")
  tab.set_frame_rate(10)
  tab.run_random_steps(80)
}
