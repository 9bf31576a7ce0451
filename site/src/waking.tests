// What the page does about a speaker that's asleep.
import random
import test_tabs { open_tab, wait }
import ./helpers { Ear, hits, says_no_sound }
import ./speaker { Speaker }

with test_tabs, Speaker = Ear { is_asleep: true }

test "a speaker that takes 0.7 seconds to wake loses none of the phrase" {
  tab = open_tab("/")
  always(
    () => not says_no_sound(tab),
    () => {
      tab.press("f")
      wait(600ms)
      expect hits(tab) == 0
      wait(100ms)
      Speaker.is_asleep = false
      wait(50ms)
      expect hits(tab) == 1
      wait(4s)
    },
  )

  expect hits(tab) == 11
  expect Speaker.heard.join(" ")
    == "knock click click click slap throb throb throb throb thump slap"
}

test "a speaker that stays asleep holds the body up only once, and the page says so" {
  tab = open_tab("/")
  tab.press("f")
  wait(1900ms)
  expect hits(tab) == 0 and not says_no_sound(tab)
  wait(300ms)
  expect hits(tab) >= 1 and says_no_sound(tab)
  wait(10s)
  expect hits(tab) == 11
  tab.press("f")
  wait(50ms)
  expect hits(tab) == 12
  tab.click("Mute")
  expect not says_no_sound(tab)
  tab.click("Mute")
  expect says_no_sound(tab)
  wait(5s)
  Speaker.is_asleep = false
  wait(50ms)
  expect not says_no_sound(tab)
  wait(2s)
  expect Speaker.heard.is_empty()
}

test "a muted body doesn't wait for the speaker" {
  tab = open_tab("/")
  tab.click("Mute")
  tab.press("f")
  wait(50ms)
  expect hits(tab) == 1 and not says_no_sound(tab)
}

test "muting or stepping ends the wait for the speaker" {
  tab = open_tab("/")
  tab.press("f")
  wait(500ms)
  button = each("Mute", "Step")
  tab.click(button)
  wait(50ms)
  expect hits(tab) == 1 and says_no_sound(tab) == (button == "Step")
}

test "taps that are made during the wait for the speaker all come in its first tick" {
  tab = open_tab("/")
  for key in ["f", "r", "u"] {
    tab.press(key)
    wait(500ms)
  }

  Speaker.is_asleep = false
  wait(50ms)
  expect hits(tab) == 3 and Speaker.heard.size == 3
}

test "a pause doesn't start the two seconds of waiting for the speaker again" {
  tab = open_tab("/")
  tab.press("f")
  wait(1500ms)
  for button in ["Pause", "Resume"] { tab.click(button) }
  wait(400ms)
  expect hits(tab) == 0
  wait(200ms)
  expect hits(tab) == 1
}

test "the body waits again once the speaker has been awake, even with nothing playing" {
  tab = open_tab("/")
  tab.press("f")
  wait(7s)
  for is_asleep in [false, true] {
    Speaker.is_asleep = is_asleep
    wait(100ms)
  }

  tab.press("f")
  wait(1900ms)
  expect hits(tab) == 11 and not says_no_sound(tab)
  wait(150ms)
  expect hits(tab) == 12 and says_no_sound(tab)
}

// A tick is 100 ms, and the toe's hits are on ticks 0, 1, 2, 3, 4, 6, 8, 11, 14, 18 and 20.
test "a speaker that falls asleep in mid-play isn't waited for, and misses what it sleeps through" {
  Speaker.is_asleep = false
  tab = open_tab("/")
  tab.type("Tempo", "150")
  tab.press("f")
  wait(150ms)
  Speaker.is_asleep = true
  wait(100ms)
  expect hits(tab) == 3 and says_no_sound(tab)
  wait(1400ms)
  Speaker.is_asleep = false
  wait(400ms)
  expect hits(tab) == 11 and not says_no_sound(tab)
  expect Speaker.heard == ["knock", "click", "thump", "slap"]
}

test "every firing is heard exactly once, unless the page shows that it's muted or has no sound" {
  set_time_limit(120s)
  tab = open_tab("/")
  tab.set_frame_rate(20)
  var dice = random.new(each(1, 2, 3))
  for _ in 0..120 {
    (hits_before, heard_before) = (hits(tab), Speaker.heard.size)
    match dice.below(10) {
      0 | 1 => Speaker.is_asleep = not Speaker.is_asleep
      2 => tab.click("Mute")
      3 => tab.press(["0", ".", ","][dice.below(3)])
      4 => tab.click("Show me")
      else => tab.press(["f", "h", "q", "r"][dice.below(4)])
    }

    wait(100ms * (1 + dice.below(8)))
    (fired, heard) = (hits(tab) - hits_before, Speaker.heard.size - heard_before)
    is_muted = tab.attribute("Mute", "aria-pressed") == "true"
    expect heard == if is_muted or says_no_sound(tab) { 0 } else { fired }
    if says_no_sound(tab) { expect Speaker.is_asleep and not is_muted }
  }
}
