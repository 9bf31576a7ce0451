import random
import test_tabs { BrowserTab, css, open_tab }
import ./helpers {
  Ear, draw_by_keys, grid, mode, open_to_tune, paused_on, pick, point_to, rename, reset_body, rows,
  steps,
}
import ./speaker { Speaker }

with test_tabs, Speaker = Ear {}

type Edit = draw | remove | slide | voice | reverse | reset | rename

fn make(tab: BrowserTab, chosen: Edit) {
  match chosen {
    :draw => draw_by_keys(tab, "Left thumb", "Right thumb")
    :remove => if tab.is_visible("Liver") {
      pick(tab, "Liver")
      tab.click("Remove")
    }
    :slide => {
      pick(tab, "Heart")
      tab.type("Rests for", if tab.value("Rests for") == "9" { "3" } else { "9" })
      tab.press("tab")
    }
    :voice => {
      pick(tab, "Heart")
      tab.click("Ding")
    }
    :reverse => {
      pick(tab, "Brain")
      tab.click(if tab.is_visible("Throat → Brain") { "Throat → Brain" } else { "Brain → Throat" })
      tab.click("Reverse")
    }
    :reset => reset_body(tab)
    :rename => {
      pick(tab, if tab.is_visible("Spleen") { "Spleen" } else { "Hat" })
      rename(tab, if tab.value("Name") == "Hat" { "Spleen" } else { "Hat" })
    }
  }
}

// This is all that's kept of her work, so it covers whatever is added to a body later.
fn saved(tab: BrowserTab) -> Text? { tab.stored(:local, "bodies") }

test "Undo gives back all that an edit changed, and Redo all that it made" {
  set_time_limit(120s)
  tab = open_tab("/")
  var dice = random.new(1)
  for _ in 0..80 {
    // It's never the body's own tempo, so there's always something to reset.
    tab.type("Tempo", "{30 + dice.below(90)}")
    before = saved(tab)
    make(tab, Edit.all[dice.below(Edit.all.size)])
    after = saved(tab)
    if after == before { continue }

    tab.click("Undo")
    expect saved(tab) == before
    tab.click("Redo")
    expect saved(tab) == after
  }
}

test "the nerve that she's tuning isn't swapped for one that gets its id" {
  tab = open_to_tune("Brain")
  tab.click("Throat → Brain")
  tab.click("Remove")
  draw_by_keys(tab, "Heart", "Brain")
  reset_body(tab)
  pick(tab, "Brain")
  tab.click("Throat → Brain")
  tab.click("Undo")
  expect tab.texts(css(".inspector h2")) == ["Tune the body"]
}

test "each take and each edit of the habit is one step, all the way back and forward again" {
  set_time_limit(120s)
  tab = paused_on("Twinge")
  var dice = random.new(each(1, 2))
  tab.type("Tempo", "99")
  var versions: List<Text?> = [saved(tab)]
  for _ in 0..30 {
    names = rows(tab)
    match dice.below(8) {
      0..=2 => {
        tab.click("Record")
        tab.click("Tap")
        for name in ["Left pinky", "Liver"] {
          if tab.is_visible(name) { tab.press_in(css(".junction[aria-label='{name}']"), "enter") }
          steps(tab, dice.below(4))
        }

        tab.click(["Record", "Repeat", "Hush"][dice.below(3)])
      }
      3 => tab.click(["1 bar", "2 bars", "4 bars"][dice.below(3)])
      4 => if names.first() is some(name) { tab.click("{name}, slot {1 + dice.below(16)}") }
      5 => if not names.is_empty() { tab.click("Clear") }
      6 => make(tab, :slide)
      else => make(tab, :remove)
    }

    if versions[versions.size - 1] != saved(tab) { versions.push(saved(tab)) }
  }

  for version in reverse versions[..versions.size - 1] {
    tab.click("Undo")
    expect saved(tab) == version
  }

  expect tab.is_disabled("Undo") and versions.size > 15
  for version in versions[1..] {
    tab.click("Redo")
    expect saved(tab) == version
  }
}

test "a take that's begun in the middle of a drag ends when the drag goes on, and keeps its taps" {
  tab = paused_on("Twinge")
  tab.click("Tune")
  point_to(tab, 500.0, 402.0)
  tab.pointer_down()
  point_to(tab, 560.0, 430.0)
  for key in ["8", "f"] { tab.press(key) }
  point_to(tab, 570.0, 440.0)
  tab.press("escape")
  tab.pointer_up()
  expect mode(tab) == "Repeating" and grid(tab) == ["Left big toe: 1"]
  tab.click("Undo")
  expect grid(tab).is_empty() and tab.attribute("Heart", "transform") == "translate(560 430)"
}

test "Undo goes back just 200 steps" {
  set_time_limit(10m)
  tab = open_to_tune("Heart")
  tab.press("shift+right")
  for press in 0..200 { tab.press(["shift+right", "shift+left"][press % 2]) }
  for _ in 0..200 {
    expect tab.is_enabled("Undo")
    tab.press("ctrl+z")
  }

  expect tab.is_disabled("Undo")
  expect tab.attribute(css(".junction[aria-label=Heart]"), "transform") == "translate(520 402)"
}
