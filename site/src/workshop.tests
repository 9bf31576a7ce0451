import random
import test_tabs { BrowserTab, css, open_tab }
import ./helpers { Ear, draw_by_keys, reset_body }
import ./speaker { Speaker }

with test_tabs, Speaker = Ear {}

type Edit = draw | remove | slide | voice | reverse | reset

fn tune(tab: BrowserTab, name: Str) {
  tab.click("Tune")
  tab.press_in(name, "enter")
}

fn make(tab: BrowserTab, chosen: Edit) {
  match chosen {
    :draw => draw_by_keys(tab, "Left thumb", "Right thumb")
    :remove => if tab.is_visible("Liver") {
      tune(tab, "Liver")
      tab.click("Remove")
    }
    :slide => {
      tune(tab, "Heart")
      tab.type("Rests for", if tab.value("Rests for") == "9" { "3" } else { "9" })
      tab.press("tab")
    }
    :voice => {
      tune(tab, "Heart")
      tab.click("Ding")
    }
    :reverse => {
      tune(tab, "Brain")
      tab.click(if tab.is_visible("Throat → Brain") { "Throat → Brain" } else { "Brain → Throat" })
      tab.click("Reverse")
    }
    :reset => reset_body(tab)
  }
}

// This is all that's kept of her work, so it covers whatever is added to a body later.
fn saved(tab: BrowserTab) -> Text? { tab.stored(:local, "bodies") }

test "Undo gives back all that an edit changed, and Redo all that it made" {
  set_time_limit(120s)
  tab = open_tab("/")
  var dice = random.new(1)
  for _ in 0..80 {
    // It's never the body's own tempo, so there's always something to reset.
    tab.type("Tempo", "{30 + dice.below(90)}")
    before = saved(tab)
    make(tab, Edit.all[dice.below(Edit.all.size)])
    after = saved(tab)
    if after == before { continue }

    tab.click("Undo")
    expect saved(tab) == before
    tab.click("Redo")
    expect saved(tab) == after
  }
}

test "the nerve that she's tuning isn't swapped for one that gets its id" {
  tab = open_tab("/")
  tune(tab, "Brain")
  tab.click("Throat → Brain")
  tab.click("Remove")
  draw_by_keys(tab, "Heart", "Brain")
  reset_body(tab)
  tune(tab, "Brain")
  tab.click("Throat → Brain")
  tab.click("Undo")
  expect tab.texts(css(".inspector h2")) == ["Tune the body"]
}
