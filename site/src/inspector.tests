import test_tabs { css, wait }
import ./helpers {
  Ear, drag_through, has_fired, nerves_named, open_to_tune, poke, pulse_count, steps,
}
import ./speaker { Speaker }

with test_tabs, Speaker = Ear {}

test "a junction shows its settings and its nerves" {
  tab = open_to_tune("Heart")
  expect tab.texts(css(".inspector output"))
    == ["2 of 10", "2 pulses", "3 ticks", "1 tick", "never"]
  expect tab.texts(css(".voices [aria-pressed=true]")) == ["Thump"]
  expect tab.texts(css(".inspector li")) == ["Left shoulder → Heart", "Right shoulder → Heart"]
}

test "a new sound is heard at once, and whenever the junction fires" {
  tab = open_to_tune("Brain")
  tab.click("Ding")
  tab.type("Pitch", "9")
  tab.click("Tap it")
  wait(1s)
  expect Speaker.play.calls.map(call => call.args.sound) == [
    Sound { voice: :ding, note: 5 },
    Sound { voice: :ding, note: 9 },
    Sound { voice: :ding, note: 9 },
  ]
}

test "a junction that needs two pulses takes two taps" {
  tab = open_to_tune("Brain")
  tab.type("Needs", "2")
  tab.type("Within", "4")
  tab.type("Rests for", "6")
  expect tab.texts(css(".inspector output"))[1..4] == ["2 pulses", "4 ticks", "6 ticks"]
  tab.click("Pause")
  tab.click("Tap it")
  steps(tab, 3)
  expect tab.texts(css("[aria-label=Brain] .charge")) == ["1/2"]
  tab.click("Tap it")
  steps(tab, 1)
  expect has_fired(tab, "Brain")
}

test "a nerve can be slowed, reversed and made two-way, and each is one step to undo" {
  tab = open_to_tune("Left thumb")
  tab.click("Left thumb → Left palm")
  tab.type("Takes", "7")
  tab.type("Rests for", "3")
  expect tab.count(css("[data-name='Left thumb → Left palm'] .stretch")) == 7
  expect tab.is_visible("It carries at most one pulse in every 4 ticks, and drops any others.")
  tab.click("Reverse")
  tab.click("Two-way")
  expect nerves_named(tab, "Left palm ↔ Left thumb") == 1
  for _ in 0..4 { tab.click("Undo") }
  expect tab.count(css("[data-name='Left thumb → Left palm'] .stretch")) == 1
  expect tab.is_disabled("Undo")
}

test "removing a junction of a loop stops the loop, and a finger can't be removed" {
  tab = open_to_tune("Liver")
  expect tab.is_visible("Remove")
  tab.press("h")
  wait(1s)
  tab.click("Remove")
  wait(3s)
  expect pulse_count(tab) == 0 and tab.is_visible("Tune the body")
  expect nerves_named(tab, "Appendix ↔ Liver") == 0 and nerves_named(tab, "Spleen ↔ Kidney") == 1
  tab.press_in("Left thumb", "enter")
  expect not tab.is_visible("Remove")
}

test "a twitch plays by itself until it's switched off" {
  tab = open_to_tune("Brain")
  expect not tab.is_visible("Twitching")
  tab.type("Tempo", "150")
  tab.type("Twitches", "5")
  wait(1900ms)
  expect Speaker.play.calls.size == 4
  tab.click("Twitching")
  wait(2s)
  expect Speaker.play.calls.size == 4
}

test "dragging moves a junction as one step, but not a finger" {
  tab = open_to_tune("Heart")
  drag_through(tab, [(268.0, 190.0), (300.0, 300.0)])
  expect tab.is_disabled("Undo")
  drag_through(tab, [(500.0, 402.0), (520.0, 420.0), (560.0, 430.0)])
  expect tab.attribute("Heart", "transform") == "translate(560 430)"
  tab.click("Undo")
  expect tab.attribute("Heart", "transform") == "translate(500 402)" and tab.is_disabled("Undo")
}

test "choosing another tool puts back a junction that's being dragged" {
  tab = open_to_tune("Heart")
  tab.finger_down(css(".stage"), 500.0, 402.0)
  tab.finger_move(css(".stage"), 560.0, 430.0)
  tab.press_in("Draw", "enter")
  tab.finger_move(css(".stage"), 570.0, 440.0)
  tab.finger_up()
  expect tab.attribute("Heart", "transform") == "translate(500 402)" and tab.is_disabled("Undo")
}

test "a click picks a nerve, a drag bends it, and an interrupted drag changes nothing" {
  tab = open_to_tune("Heart")
  poke(tab, 540.0, 335.0)
  expect tab.texts(css(".inspector h2")) == ["Left shoulder ↔ Right shoulder"]
  straight = tab.attribute(css(".selected .highlight"), "d")
  tab.finger_down(css(".stage"), 540.0, 335.0)
  tab.finger_move(css(".stage"), 540.0, 375.0)
  expect tab.attribute(css(".selected .highlight"), "d")
    == "M 388.0 335.0 Q 500.0 415.0 612.0 335.0"
  tab.cancel_touch()
  expect tab.attribute(css(".selected .highlight"), "d") == straight and tab.is_disabled("Undo")
}

test "Pinch it rests a nerve's middle stretch" {
  tab = open_to_tune("Left heel")
  tab.click("Pause")
  tab.click("Left sole → Left heel")
  tab.click("Pinch it")

  // The highlight comes before the five stretches.
  expect tab.count(css(".selected .resting:nth-child(4)")) == 1
}

test "a reversed nerve stays where it was" {
  tab = open_to_tune("Brain")
  tab.click("Throat → Brain")
  expect tab.attribute(css(".highlight"), "d") == "M 500.0 290.0 Q 304.0 199.0 500.0 108.0"
  tab.click("Reverse")
  expect tab.attribute(css(".highlight"), "d") == "M 500.0 108.0 Q 304.0 199.0 500.0 290.0"
}

test "a pulse that's on its way back is dropped and counted when Two-way is switched off" {
  tab = open_to_tune("Right shoulder")
  tab.click("Pause")
  tab.click("Tap it")
  steps(tab, 2)
  tab.click("Left shoulder ↔ Right shoulder")
  expect pulse_count(tab) == 3
  tab.click("Two-way")
  expect pulse_count(tab) == 2
  steps(tab, 7)
  expect not has_fired(tab, "Left shoulder") and tab.is_visible("1 dropped")
}
