// Reading and editing the habit's grid.
import test_tabs { BrowserTab, css, open_tab, wait }
import ./helpers {
  Ear, bars, firings, grid, hits, mode, paused_on, pick, playing, record_two_toes, rename,
  reset_body, rows, steps, two_toes,
}
import ./speaker { Speaker }

with test_tabs, Speaker = Ear {}

const how_to_begin = "No taps yet. Press Record, then drum on the body."

test "a take is remembered, repeated, undone and redone" {
  tab = record_two_toes()
  expect grid(tab) == two_toes and hits(tab) == 2 and not tab.is_visible(how_to_begin)
  steps(tab, 32)
  expect hits(tab) == 6
  tab.click("Undo")
  expect grid(tab).is_empty() and bars(tab) == "1" and tab.is_visible(how_to_begin)
  tab.click("Redo")
  expect grid(tab) == two_toes
}

test "the grid marks the beats, and the slot that's playing until it's stopped" {
  tab = paused_on("Blank")
  expect bars(tab) == "2" and tab.texts(css(".ruler span")).join(" ") == "1 5 9 13 17 21 25 29"
  tab.click("Repeat")
  expect playing(tab) is none
  steps(tab, 33)
  expect playing(tab) == "1"
  tab.click(each("Repeat", "Hush"))
  expect playing(tab) is none
}

test "a row is in its junction's color, and follows a change of voice" {
  tab = record_two_toes()
  pick(tab, "Left big toe")
  first_row = css("[role=row]", text: "Left big toe")
  before = tab.attribute(first_row, "style")
  expect before == tab.attribute("Left big toe", "style")
  tab.click("Thump")
  after = tab.attribute(first_row, "style")
  expect after != before and after == tab.attribute("Left big toe", "style")
}

test "Bars repeats or cuts what's there, and play keeps its slot" {
  tab = record_two_toes()
  tab.click("4 bars")
  expect grid(tab) == ["Left big toe: 1 17 33 49", "Right second toe: 5 21 37 53"]
  tab.click("Left big toe, slot 20")
  steps(tab, 20)
  expect playing(tab) == "20"
  tab.click("1 bar")
  expect grid(tab) == two_toes and playing(tab) == "4"
  expect firings(tab, "Right second toe", 1) == [1] and playing(tab) == "5"
  tab.click("Undo")
  expect bars(tab) == "4" and grid(tab)[0] == "Left big toe: 1 17 20 33 49"
}

test "Clear ends the take, is a step of its own, and keeps Bars and Repeat" {
  tab = record_two_toes()
  tab.click("Record")
  tab.press("q")
  tab.click("Clear")
  expect grid(tab).is_empty() and bars(tab) == "1" and mode(tab) == "Repeating"
  expect tab.is_disabled("Clear")
  tab.click("Undo")
  expect grid(tab) == ["Left pinky: 1"] + two_toes
  tab.click("Undo")
  expect grid(tab) == two_toes
}

test "the keyboard reaches and switches any cell, and the letters still drum there" {
  tab = record_two_toes()
  tab.focus("Repeat")
  tab.press("tab")
  expect tab.is_focused("Left big toe, slot 1")
  for key in ["left", "right", "right", "enter", "down", "down", "end", "space"] { tab.press(key) }
  expect grid(tab) == ["Left big toe: 1 3", "Right second toe: 5 16"]
  expect tab.count(css(".cell[tabindex='0']")) == 1
  tab.press("q")
  expect firings(tab, "Left pinky", 1) == [1]
}

test "a row outlasts its last tap, and the focus stays on its cell" {
  tab = record_two_toes()
  tab.press_in("Right second toe, slot 5", "enter")
  expect grid(tab) == ["Left big toe: 1", "Right second toe: "]
  expect tab.is_focused("Right second toe, slot 5")
  for key in ["up", "home", "enter"] { tab.press(key) }
  expect tab.is_visible(how_to_begin) and tab.is_focused("Left big toe, slot 1")
}

fn record_two_fingers() -> BrowserTab {
  tab = paused_on("Blank")
  tab.click("1 bar")
  for key in ["8", "q", ".", ".", "w", ".", "8"] { tab.press(key) }
  expect grid(tab) == ["Left pinky: 1", "Left long finger: 3"]
  tab
}

test "a row's only tap can be moved along, and an empty row isn't saved" {
  set_time_limit(120s)
  tab = record_two_fingers()
  places = tab.bounding_boxes(css("[role=row]"))
  tab.click("Left pinky, slot 1")
  wait(1s)
  expect tab.bounding_boxes(css("[role=row]")) == places
  tab.click("Left pinky, slot 2")
  expect grid(tab) == ["Left pinky: 2", "Left long finger: 3"]
  tab.click("Left pinky, slot 2")
  tab.reload()
  expect grid(tab) == ["Left long finger: 3"]
}

// These switches go through all sixteen ways of filling two slots of two rows.
test "switching a cell changes only that cell, and leaves every row and the focus where they were" {
  set_time_limit(120s)
  tab = record_two_fingers()
  labels = [
    "Left pinky, slot 1",
    "Left long finger, slot 3",
    "Left pinky, slot 3",
    "Left long finger, slot 1",
  ]
  places = tab.bounding_boxes(css(".cell"))
  by_key = each(false, true)
  var is_on = [true, true, false, false]
  for at in [0, 1, 0, 2, 0, 1, 0, 3, 0, 1, 0, 2, 0, 1, 0] {
    if by_key { tab.press_in(labels[at], "enter") } else { tab.click(labels[at]) }
    is_on[at] = not is_on[at]
    expect tab.is_focused(labels[at]) and tab.bounding_boxes(css(".cell")) == places
    for cell, label in labels {
      expect tab.attribute(label, "aria-pressed") == "{is_on[cell]}"
    }
  }
}

fn empty_the_hearts_row() -> BrowserTab {
  tab = paused_on("Twinge")
  pick(tab, "Heart")
  for button in ["Record", "Tap it", "Heart, slot 1"] { tab.click(button) }
  tab
}

test "a habit with only an empty row is empty, and leaves the body unchanged" {
  tab = empty_the_hearts_row()
  expect rows(tab) == ["Heart"] and tab.stored(:local, "bodies") == `{"pieces":[]}`
  expect tab.is_disabled("Clear") and tab.is_disabled("Reset this body")
  tab.click("Twinge")
  expect mode(tab) == "Stopped"
  tab.click("Record")
  expect mode(tab) == "Waiting for a tap" and rows(tab) == ["Heart"]
}

test "an emptied row stays through Undo, Redo, Bars, a rename and another tab's change" {
  tab = empty_the_hearts_row()
  for button in ["Undo", "Redo", "Heart, slot 2", "Undo", "4 bars", "Hush"] {
    tab.click(button)
    expect rows(tab) == ["Heart"]
  }

  rename(tab, "Kick")
  open_tab("/").type("Tempo", "90")
  tab.click("Kick, slot 64")
  expect grid(tab) == ["Kick: 64"] and tab.is_visible("90 bpm")
}

test "an emptied row goes at Clear or Reset, with its junction, or when she leaves the body" {
  set_time_limit(120s)
  tab = empty_the_hearts_row()
  for key in ["8", "q", "8"] { tab.press(key) }
  expect rows(tab) == ["Left pinky", "Heart"]
  way = each(0..5)
  match way {
    0 => tab.click("Clear")
    1 => reset_body(tab)
    2 => for button in ["Remove", "Undo"] { tab.click(button) }
    3 => for body in ["Blank", "Twinge"] { tab.click(body) }
    // Another tab puts a different junction in its place.
    else => tab.store(:local, "bodies", tab.stored(:local, "bodies")?.replace("Heart", "Lung"))
  }

  expect rows(tab).join(", ") == if way < 2 { "" } else { "Left pinky" }
}

test "an emptied row goes when Undo crosses a Reset, and not before" {
  tab = paused_on("Twinge")
  tab.type("Tempo", "90")
  reset_body(tab)
  pick(tab, "Heart")
  for button in ["Record", "Tap it", "Heart, slot 1", "Undo"] { tab.click(button) }
  expect grid(tab) == ["Heart: 1"]
  tab.click("Undo")
  expect grid(tab) == ["Heart: "]
  tab.click("Undo")
  expect grid(tab).is_empty() and tab.is_visible("90 bpm")
}
