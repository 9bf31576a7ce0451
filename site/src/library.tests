import test_tabs { BrowserTab, css, open_blank_tab, open_tab, wait }
import ./habit { Habit }
import ./helpers {
  Ear, bars, chosen, draw_by_keys, grid, has_fired, nerves_named, pick, poke, pulse_count,
  reset_body, steps,
}
import ./speaker { Speaker }
import ./wiring { Wiring }

with test_tabs, Speaker = Ear {}

test "choosing a groove sets it going at its own tempo, even if the page was paused" {
  tab = open_tab("/")
  tab.click("Pause")
  tab.click("Butterflies")
  wait(1s)
  expect pulse_count(tab) >= 5 and tab.is_visible("116 bpm")
  tab.click("Blank")
  expect pulse_count(tab) == 0 and tab.count(css(".nerve")) == 0
}

test "each body keeps its own changes, through a reload" {
  tab = open_tab("/")
  draw_by_keys(tab, "Heart", "Brain")
  tab.click("Blank")
  expect tab.is_disabled("Undo")
  draw_by_keys(tab, "Left thumb", "Brain")
  tab.type("Tempo", "77")
  tab.reload()
  expect chosen(tab) == ["Blank"] and tab.is_visible("77 bpm") and tab.count(css(".nerve")) == 1
  tab.click("Twinge")
  expect nerves_named(tab, "Heart → Brain") == 1 and tab.is_visible("124 bpm")
}

test "a groove is silent after a reload, until it's asked for" {
  tab = open_tab("/")
  tab.click("Jitterbug")
  tab.reload()
  wait(1s)
  expect pulse_count(tab) == 0 and not tab.is_checked("Twitching")
  expect tab.has_text(css(".advice"), "Switch on Twitching")
  tab.click("Twitching")
  wait(1s)
  expect pulse_count(tab) > 0
}

test "a slip on Reset doesn't lose her work" {
  tab = open_tab("/")
  draw_by_keys(tab, "Heart", "Brain")
  tab.click("Reset this body")
  tab.reload()
  expect nerves_named(tab, "Heart → Brain") == 1
}

test "Reset names the body, and declining changes nothing" {
  tab = open_tab("/")
  draw_by_keys(tab, "Heart", "Brain")
  draw_by_keys(tab, "Liver", "Brain")
  tab.click("Undo")
  tab.type("Tempo", "77")
  saved = tab.stored(:local, "bodies")
  tab.click("Reset this body")
  expect tab.is_visible("Reset Twinge?")
  expect tab.has_text(css("dialog"), "Your changes to Twinge will go")
  if each(true, false) { tab.click("Keep my changes") } else { tab.press("escape") }
  expect not tab.is_visible("Reset Twinge?") and tab.stored(:local, "bodies") == saved
  expect nerves_named(tab, "Heart → Brain") == 1 and tab.is_visible("77 bpm")
  expect tab.is_enabled("Redo")
  tab.click("Undo")
  expect nerves_named(tab, "Heart → Brain") == 0
  for button in ["Redo", "Jitterbug", "Twinge"] { tab.click(button) }
  tab.reload()
  expect nerves_named(tab, "Heart → Brain") == 1 and tab.is_visible("77 bpm")
}

test "a loop plays on while Reset asks, and after it, and one Undo brings her changes back" {
  tab = open_tab("/")
  draw_by_keys(tab, "Heart", "Brain")
  tab.type("Tempo", "77")
  tab.press("h")
  tab.click("Reset this body")
  wait(1500ms)

  // At 77 bpm, that's ticks 0 to 7: the toe, the ankle, the appendix and the liver.
  expect Speaker.play.calls.size == 4
  tab.click("Reset it")
  expect nerves_named(tab, "Heart → Brain") == 0 and tab.is_visible("124 bpm")
  wait(3s)
  expect pulse_count(tab) == 1
  tab.click("Undo")
  expect nerves_named(tab, "Heart → Brain") == 1 and tab.is_visible("77 bpm")
}

test "a key that's let go while Reset asks stops rolling" {
  tab = open_tab("/")
  tab.type("Tempo", "150")
  tab.key_down("r")
  tab.click("Reset this body")
  tab.key_up("r")
  wait(3s)
  expect pulse_count(tab) == 0
}

test "Reset brings back the original wiring, and can be undone" {
  tab = open_tab("/")
  expect tab.is_disabled("Reset this body")
  draw_by_keys(tab, "Heart", "Brain")
  reset_body(tab)
  expect nerves_named(tab, "Heart → Brain") == 0 and tab.is_disabled("Reset this body")
  tab.click("Undo")
  tab.reload()
  expect nerves_named(tab, "Heart → Brain") == 1
}

test "undoing Reset brings back her tempo too" {
  tab = open_tab("/")
  draw_by_keys(tab, "Heart", "Brain")
  tab.type("Tempo", "77")
  reset_body(tab)
  expect tab.is_visible("124 bpm")
  tab.click("Undo")
  expect tab.is_visible("77 bpm") and nerves_named(tab, "Heart → Brain") == 1

  // The slider itself makes no step, so undoing an edit leaves the tempo alone.
  tab.click("Undo")
  expect tab.is_visible("77 bpm") and nerves_named(tab, "Heart → Brain") == 0
}

test "Reset doesn't pass her junction's tap, or a nerve begun there, to one that gets its id" {
  tab = open_tab("/")
  tab.click("Pause")
  pick(tab, "Throat")
  tab.click("Remove")
  tab.click("Draw")
  poke(tab, 40.0, 400.0)
  tab.click("Tap")
  tab.press_in("Junction 18", "enter")
  tab.click("Draw")
  tab.press_in("Junction 18", "enter")
  reset_body(tab)
  steps(tab, 1)
  expect tab.is_visible("0 hits") and tab.has_text(css(".advice"), "Drag from")
}

// Hers gets the Heart's id, and the same settings, so only its name tells them apart.
fn put_hers_in_place_of_the_heart(tab: BrowserTab) {
  pick(tab, "Heart")
  tab.click("Remove")
  tab.click("Draw")
  tab.press("n")
  tab.click("Tune")
  tab.type("Needs", "2")
  tab.type("Within", "3")
}

fn tap_and_step(tab: BrowserTab, name: Str) {
  tab.click("Tap")
  tab.press_in(name, "enter")
  steps(tab, 1)
}

test "the Heart that Reset brings back doesn't count a pulse that came to her junction" {
  tab = open_tab("/")
  tab.click("Pause")
  put_hers_in_place_of_the_heart(tab)
  tap_and_step(tab, "Junction 32")
  expect tab.texts(css(".charge")) == ["1/2"]
  reset_body(tab)
  tap_and_step(tab, "Heart")
  expect not has_fired(tab, "Heart") and tab.is_visible("0 hits")
  tap_and_step(tab, "Heart")
  expect has_fired(tab, "Heart") and tab.is_visible("1 hit")
}

test "a junction that Undo, Redo or another tab swaps in holds no pulse either" {
  tab = open_tab("/")
  tab.click("Pause")
  put_hers_in_place_of_the_heart(tab)
  reset_body(tab)
  for (name, swap) in [("Heart", "Undo"), ("Junction 32", "Redo"), ("Heart", "Undo")] {
    tap_and_step(tab, name)
    expect tab.texts(css(".charge")) == ["1/2"]
    tab.click(swap)
    expect tab.texts(css(".charge")) == ["0/2"]
  }

  tap_and_step(tab, "Junction 32")
  reset_body(open_tab("/"))
  tap_and_step(tab, "Heart")
  expect tab.texts(css(".charge")) == ["1/2"] and tab.is_visible("0 hits")
}

test "a Heart that stays through a Reset keeps its pulse" {
  tab = open_tab("/")
  tab.click("Pause")
  tap_and_step(tab, "Heart")
  draw_by_keys(tab, "Left ear", "Right ear")
  reset_body(tab)
  tap_and_step(tab, "Heart")
  expect has_fired(tab, "Heart") and nerves_named(tab, "Left ear → Right ear") == 0
}

test "two tabs on one body keep each other's nerves" {
  (first, second) = (open_tab("/"), open_tab("/"))
  draw_by_keys(first, "Heart", "Brain")
  draw_by_keys(second, "Liver", "Brain")
  for tab in [first, second] {
    expect nerves_named(tab, "Heart → Brain") == 1 and nerves_named(tab, "Liver → Brain") == 1
  }

  expect first.is_disabled("Undo")
}

test "another tab's change lets go of a nerve that she's tuning, and of one that she has begun" {
  (tab, other) = (open_tab("/"), open_tab("/"))
  pick(tab, "Brain")
  tab.click("Throat → Brain")
  expect tab.texts(css(".inspector h2")) == ["Throat → Brain"]
  other.type("Tempo", "90")
  expect tab.texts(css(".inspector h2")) == ["Tune the body"]

  tab.click("Draw")
  poke(tab, 500.0, 402.0)
  expect tab.has_text(css(".advice"), "From Heart:")
  other.type("Tempo", "100")
  poke(tab, 500.0, 108.0)
  expect tab.has_text(css(".advice"), "From Brain:") and tab.count(css(".nerve")) == 51
}

test "the page still plays with damaged or full storage" {
  tab = open_blank_tab()
  tab.store(:local, "bodies", "[nonsense")
  tab.visit("/")
  tab.set_storage_full(true)
  draw_by_keys(tab, "Heart", "Brain")
  wait(1s)
  expect nerves_named(tab, "Heart → Brain") == 1 and nerves_named(tab, "Throat → Brain") == 1
}

test "a saved body from before habits opens, and one with a tap on no junction is refused" {
  old_fields = `{"wiring":` + json.encode(Wiring()) + `,"tempo":77`
  tab = open_blank_tab()
  tab.store(:local, "bodies", `{"pieces":[["twinge",` + old_fields + "}]]}")
  tab.visit("/")
  expect tab.is_visible("77 bpm") and grid(tab).is_empty() and bars(tab) == "2"
  for junction in [16, 17] {
    var habit = Habit()
    habit.set(junction, 0, true)
    read = json.try_decode<Piece>(old_fields + `,"habit":` + json.encode(habit) + "}")
    expect (read is none) == (junction == 17)
  }
}
