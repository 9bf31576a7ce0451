import test_tabs { BrowserTab, css, open_tab, wait }
import ./helpers { Ear, paused_on, steps }
import ./speaker { Speaker }

with test_tabs, Speaker = Ear {}

// The columns that have a mark, counted from the left.
fn columns_with(tab: BrowserTab, mark: Str) -> List<Int> {
  List.filled_by(48, column => Int(column)).filter(column => {
    tab.count(css(".column[transform='translate({64 + 7 * column} 0)'] {mark}")) > 0
  })
}

// The columns that have a note in the lane with this label.
fn notes_of(tab: BrowserTab, label: Str) -> List<Int> {
  middle = tab.attribute(css(".score text", text: label), "y")?.to_int() else panic("no such lane")
  columns_with(tab, ".note[y='{middle - 5}']")
}

test "the chart starts empty, and keeps a stubbed toe in view once it's over" {
  tab = open_tab("/")
  expect tab.count(css(".note")) == 0
  expect tab.texts(css(".tally span")) == ["0 hits", "0 collisions", "0 dropped"]
  tab.press("f")
  wait(10s)
  expect notes_of(tab, "Slap") == [4, 20] and notes_of(tab, "Throb") == [6, 8, 11, 14]
  expect tab.texts(css(".tally span")) == ["11 hits", "0 collisions", "0 dropped"]
}

test "a roll on the pinky shows two beats dropped out of three" {
  tab = open_tab("/")
  tab.click("Pause")
  tab.key_down("q")
  steps(tab, 14)
  expect notes_of(tab, "Clap") == [1, 7, 13]
  expect columns_with(tab, ".dropped") == [4, 8, 10]
  expect tab.texts(css(".tally span"))[1..] == ["0 collisions", "3 dropped"]
}

test "a collision has its own lane and count" {
  tab = open_tab("/")
  tab.click("Pause")
  tab.press("r")
  tab.press("u")
  steps(tab, 9)
  expect columns_with(tab, ".collided") == [8] and columns_with(tab, ".dropped").is_empty()
  expect tab.texts(css(".tally span")) == ["10 hits", "1 collision", "0 dropped"]
}

test "a loop of one bar stands still as the chart wraps round" {
  tab = open_tab("/")
  tab.press("h")
  wait(9s)
  expect notes_of(tab, "Clap") == [14, 30, 46]
}

test "the chart's bars are the twitches' bars, when a body is chosen again or they fall in" {
  tab = paused_on("Jitterbug")
  steps(tab, 4)
  if each(true, false) {
    for button in ["Jitterbug", "Pause"] { tab.click(button) }
    expect notes_of(tab, "Knock") == [0, 43]
  } else {
    for button in ["Twitching", "Repeat", "Twitching", "Step"] { tab.click(button) }
    expect notes_of(tab, "Knock") == [11, 16]
  }
}
