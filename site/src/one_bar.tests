// The habit and the twitches share one bar.
import random
import test_tabs { BrowserTab, open_tab, wait }
import ./anatomy { Part }
import ./bodies { Body }
import ./helpers {
  Ear, firings_of, grid, has_fired, open_as_friend, paused_on, pick, playing, shared_address, steps,
}
import ./speaker { Speaker }

with test_tabs, Speaker = Ear {}

const toe = "Left second toe"
const pinky = "Right pinky"

fn step_to_toe(tab: BrowserTab) {
  for _ in 0..16 {
    steps(tab, 1)
    if has_fired(tab, toe) { return }
  }

  panic("the toe didn't fire for a whole bar")
}

fn record_the_pinky() -> BrowserTab {
  tab = paused_on("Jitterbug")
  tab.click("1 bar")
  step_to_toe(tab)
  steps(tab, 7)
  tab.click("Record")
  tab.press("p")
  steps(tab, 8)
  tab.click("Record")
  tab
}

test "the first tap goes in the slot that the twitches have reached" {
  tab = record_the_pinky()
  expect grid(tab) == ["Right pinky: 9"] and firings_of(tab, [toe, pinky], 16) == [[1], [9]]
}

test "choosing a body, even the one that's there, starts its habit and twitches on slot 1" {
  tab = record_the_pinky()
  tab.click("Twinge")
  for _ in 0..2 {
    // Choosing resumes, so the first tick is played before Pause, and the ninth is 8 steps later.
    for button in ["Jitterbug", "Pause"] { tab.click(button) }
    expect playing(tab) == "1" and has_fired(tab, toe)
    expect firings_of(tab, [toe, pinky], 16) == [[16], [8]]
    steps(tab, 2)
  }
}

test "Repeat joins the twitches where they are, and so does Record" {
  tab = record_the_pinky()
  tab.click("Repeat")
  steps(tab, 5)
  tab.click(each("Repeat", "Record"))
  expect firings_of(tab, [toe, pinky], 16) == [[12], [4]]

  // That was a whole pass, so this step has the slot that it began with.
  steps(tab, 1)
  expect playing(tab) == "6"
}

test "twitches that are switched on fall in with a habit from a link" {
  set_time_limit(120s)
  friend = open_as_friend(shared_address(record_the_pinky()))
  friend.click("Pause")
  steps(friend, 3)
  expect grid(friend) == ["Right pinky: 9"] and not friend.is_checked("Twitching")
  friend.click("Repeat")
  steps(friend, 5)
  expect playing(friend) == "5"
  friend.click("Twitching")
  expect firings_of(friend, [toe, pinky], 16) == [[12], [4]]
}

// When a part of Jitterbug was heard. No other junction has its sound on that side of the body.
fn times_of(part: Part) -> List<F64> {
  sound = Body.jitterbug.original().wiring.nodes[part.id()].sound
  Speaker.play.calls
    .filter(call => call.args.sound == sound and call.args.pan.abs() > 0.4)
    .map(call => call.args.at_ms)
}

test "a late first tap goes in the slot that it's just behind" {
  tab = open_tab("/")
  tab.click("Jitterbug")
  tab.type("Tempo", "120")
  tab.click("Record")
  wait(1900ms)
  while times_of(:left_second_toe).size < 2 { wait(1ms) }
  start = times_of(:left_second_toe)[1]
  wait(1030ms)
  tab.press("p")
  wait(5100ms)
  expect grid(tab) == ["Right pinky: 9"]
  expect times_of(:right_pinky).map(time => (time - start).to_fixed(0)) == ["1125", "5000"]
  expect times_of(:left_second_toe)[2..].map(time => (time - start).to_fixed(0))
    == ["2000", "4000", "6000"]
}

test "a body's first twitch falls in with its habit" {
  tab = paused_on("Blank")
  tab.click("1 bar")
  steps(tab, 3)
  tab.click("Record")
  tab.press("f")
  steps(tab, 6)
  expect grid(tab) == ["Left big toe: 1"]
  pick(tab, "Right big toe")
  tab.type("Twitches", "4")
  expect firings_of(tab, ["Right big toe", "Left big toe"], 16) == [[3, 7, 11, 15], [11]]
}

const habit_buttons: List<Text> = ["Record", "Repeat", "1 bar", "2 bars", "4 bars"]

test "whatever she presses, the toe falls on each bar's first slot, and the habit never moves it" {
  set_time_limit(120s)
  var dice = random.new(each(1, 2, 3))
  tab = paused_on("Jitterbug")

  // How many steps come before the toe's next, if it's twitching and that's known.
  var toe_in: Int? = 15
  for _ in 0..40 {
    match dice.below(12) {
      0..=5 => tab.click(habit_buttons[dice.below(habit_buttons.size)])
      6 | 7 => tab.press("p")
      8 => tab.press("ctrl+z")
      9 => {
        for button in ["Jitterbug", "Pause"] { tab.click(button) }
        expect has_fired(tab, toe)
        toe_in = 15
      }
      else => {
        tab.click(
          if tab.is_checked("Twitching") and dice.below(2) == 0 { "Hush" } else { "Twitching" }
        )
        toe_in = none
      }
    }

    for _ in 0..dice.below(7) {
      steps(tab, 1)
      if not tab.is_checked("Twitching") { continue }

      is_toe = has_fired(tab, toe)
      if playing(tab)?.to_int() is some(slot) { expect is_toe == (slot % 16 == 1) }
      if toe_in is some(count) { expect is_toe == (count == 0) }
      toe_in = if is_toe { 15 } else { toe_in.map(count => count - 1) }
    }
  }
}
