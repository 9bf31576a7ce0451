import test_tabs { BrowserTab, css, open_tab, role, wait }
import ./helpers {
  Ear, drag_through, firings, grid, has_fired, hits, mode, nerves_named, open_as_friend, open_phone,
  open_to_tune, paused_on, pick, poke, rename, reset_body, shared_address, steps,
}
import ./speaker { Speaker }

with test_tabs, Speaker = Ear {}

fn heart_is_called(tab: BrowserTab, name: Str) -> Bool {
  tab.attribute(css(".junction[transform='translate(500 402)']"), "aria-label") == name
    and nerves_named(tab, "Left shoulder → {name}") == 1
}

// Whether Tune's heading and its field both have this name.
fn tune_shows(tab: BrowserTab, name: Str) -> Bool {
  tab.texts(css(".inspector h2")) == [name] and tab.value("Name") == name
}

test "a renamed Heart has its nerves and its settings, and fires as it did" {
  tab = open_to_tune("Heart")
  expect tune_shows(tab, "Heart")
  rename(tab, "  Kick ")
  expect tune_shows(tab, "Kick") and heart_is_called(tab, "Kick")
  expect tab.texts(css(".inspector li")) == ["Left shoulder → Kick", "Right shoulder → Kick"]
  expect tab.texts(css(".voices [aria-pressed=true]")) == ["Thump"]
  expect tab.texts(css(".inspector output"))
    == ["2 of 10", "2 pulses", "3 ticks", "1 tick", "never"]
  tab.click("Pause")
  for key in ["r", "u"] { tab.press(key) }
  expect firings(tab, "Kick", 16) == [11]
}

test "a rename is one step, outlasts a reload, goes in a link, and is put back by Reset" {
  set_time_limit(120s)
  tab = open_to_tune("Heart")
  rename(tab, "Kick")
  tab.click("Undo")
  expect heart_is_called(tab, "Heart") and tune_shows(tab, "Heart") and tab.is_disabled("Undo")
  tab.click("Redo")
  expect heart_is_called(tab, "Kick") and tune_shows(tab, "Kick")
  tab.reload()
  expect heart_is_called(tab, "Kick")
  friend = open_as_friend(shared_address(tab))
  expect heart_is_called(friend, "Kick")
  reset_body(tab)
  expect heart_is_called(tab, "Heart")
}

test "a name that's empty, taken or too long is refused with its reason, and is no step" {
  tab = open_to_tune("Heart")
  for (name, why) in [
    ("", "A name can't be empty."),
    ("   ", "A name can't be empty."),
    ("Liver", "Another junction already has that name."),
    ("Brain", "Another junction already has that name."),
    ("abcdefghijklmnopqrstu", "A name can't have more than 20 characters."),
  ] {
    rename(tab, name)
    expect tab.texts(css(".complaint")) == ["{why} This one is still Heart."]
    expect heart_is_called(tab, "Heart") and tune_shows(tab, "Heart") and tab.is_disabled("Undo")
  }

  for name in ["abcdefghijklmnopqrst", "Большой барабан"] {
    rename(tab, name)
    expect heart_is_called(tab, name) and tab.count(css(".complaint, .toast")) == 0
  }
}

test "a refused name's reason stays until she types again, presses Escape or leaves the field" {
  tab = open_to_tune("Heart")
  rename(tab, "Liver")
  wait(1m)
  expect tab.has_text(role(:alert), "Another junction already has that name.")
  tab.press(each("x", "escape", "tab"))
  expect tab.count(css(".complaint, .toast")) == 0
}

test "typing a name doesn't drum, or run any of the page's keys" {
  tab = open_to_tune("Heart")
  junctions = tab.count(css(".junction"))
  tab.type("Name", "")
  for key in ["f", "j", "space", "8", "0", "8", ",", "space", "n", ".", "1", "backspace", "enter"] {
    tab.press(key)
  }

  wait(1s)
  expect heart_is_called(tab, "fj 808, n.") and tune_shows(tab, "fj 808, n.")
  expect hits(tab) == 0 and tab.is_visible("Pause") and mode(tab) == "Stopped"
  expect tab.texts(css(".toolbar [aria-pressed=true]")) == ["Tune"]
  expect tab.count(css(".junction")) == junctions
}

test "in the Name field, no key removes, moves or undoes anything, even after Enter or Escape" {
  tab = open_to_tune("Heart")
  tab.click("Ding")
  rename(tab, "Kick")
  for key in ["delete", "shift+left", "ctrl+z", "ctrl+shift+z", "escape", "backspace", "escape"] {
    tab.press(key)
    expect heart_is_called(tab, "Kick") and tab.is_focused("Name")
  }
}

test "Escape gives up a name, picking another junction takes it, and parts have no field" {
  tab = open_to_tune("Heart")
  tab.type("Name", "Kick")
  tab.press("escape")
  expect heart_is_called(tab, "Heart") and tune_shows(tab, "Heart")
  tab.type("Name", "Kick")
  poke(tab, 552.0, 482.0)
  expect heart_is_called(tab, "Kick") and tune_shows(tab, "Liver")
  for part in ["Left big toe", "Brain"] {
    pick(tab, part)
    expect tab.texts(css(".inspector h2")) == [part] and not tab.is_visible("Name")
  }
}

fn draw_junction(tab: BrowserTab) {
  tab.click("Draw")
  tab.press("n")
  tab.click("Tune")
}

test "a junction that's drawn doesn't get a name that she has given to another" {
  tab = paused_on("Blank")
  draw_junction(tab)
  expect tune_shows(tab, "Junction 18")
  rename(tab, "Junction 19")
  draw_junction(tab)
  expect tune_shows(tab, "Junction 20") and tab.is_visible("Junction 19")
}

test "the grid and Draw's hint show a junction's new name" {
  tab = paused_on("Blank")
  draw_junction(tab)
  rename(tab, "Cowbell")
  for button in ["Record", "Tap it", "Step", "Record"] { tab.click(button) }
  expect grid(tab) == ["Cowbell: 1"]
  tab.click("Draw")
  tab.press_in(css(".junction[aria-label=Cowbell]"), "enter")
  expect tab.has_text(css(".advice"), "From Cowbell:")
}

test "however she leaves the Name field, the Heart gets the name, and keeps it" {
  set_time_limit(120s)
  tab = open_to_tune("Heart")
  tab.type("Name", "Kick")
  match each(0..9) {
    0 => tab.press("tab")
    1 => tab.click("Ding")
    2 => tab.click("Rests for")
    3 => tab.click("Draw")
    4 => tab.click("Left shoulder → Heart")
    5 => for body in ["Blank", "Twinge"] { tab.click(body) }
    6 => for button in ["Remove", "Undo"] { tab.click(button) }
    7 => poke(tab, 20.0, 20.0)
    else => {
      drag_through(tab, [(500.0, 402.0), (520.0, 420.0), (560.0, 430.0)])
      tab.click("Undo")
    }
  }

  expect heart_is_called(tab, "Kick")
  tab.reload()
  expect heart_is_called(tab, "Kick")
}

test "on a phone, the Heart gets the name that she has typed, whatever she taps next" {
  set_time_limit(120s)
  tab = open_phone(390, 800)
  pick(tab, "Heart")
  tab.type("Name", "Kick")
  for target in each(["Liver"], ["Ding"], ["Rests for"], ["Blank", "Twinge"]) { tab.tap(target) }
  expect heart_is_called(tab, "Kick")
}

test "a name and the slide that takes it are a step each" {
  tab = open_to_tune("Heart")
  tab.type("Name", "Kick")
  if each(true, false) { tab.click("Rests for") } else { tab.tap("Rests for") }
  expect heart_is_called(tab, "Kick") and tab.value("Rests for") != "1"
  tab.click("Undo")
  expect heart_is_called(tab, "Kick") and tab.value("Rests for") == "1"
}

test "a name that's refused as she picks another junction still gets its reason" {
  tab = open_to_tune("Heart")
  tab.type("Name", "Spleen")
  poke(tab, 552.0, 482.0)
  expect tab.is_visible("Another junction already has that name. This one is still Heart.")
  expect heart_is_called(tab, "Heart") and tune_shows(tab, "Liver") and tab.is_disabled("Undo")
}

test "a rename ends a take, but one that's refused or changes nothing doesn't, and is no step" {
  tab = paused_on("Twinge")
  pick(tab, "Heart")
  for button in ["Record", "Tap it"] { tab.click(button) }
  rename(tab, " Heart ")
  expect tab.count(css(".complaint, .toast")) == 0
  rename(tab, "Liver")
  expect mode(tab) == "Recording" and tune_shows(tab, "Heart")
  rename(tab, "Kick")
  expect mode(tab) == "Repeating" and grid(tab) == ["Kick: 1"]
  tab.click("Undo")
  expect grid(tab) == ["Heart: 1"]
  tab.click("Undo")
  expect grid(tab).is_empty() and tab.is_disabled("Undo")
}

test "the Heart keeps the pulses that it's holding or that are on their way, whatever renames it" {
  tab = paused_on("Twinge")
  pick(tab, "Heart")
  tab.press("r")
  steps(tab, 9)
  tab.click("Tap it")
  steps(tab, 1)
  rename(tab, "Kick")
  for button in ["Undo", "Redo"] { tab.click(button) }
  reset_body(tab)
  other = open_to_tune("Heart")
  rename(other, "Boom")
  expect tab.texts(css(".charge")) == ["1/2"]
  steps(tab, 1)
  expect has_fired(tab, "Boom")
}

test "a junction that's only called Heart doesn't pass its pulse to the one that Reset brings back" {
  tab = paused_on("Twinge")
  pick(tab, "Heart")
  tab.click("Remove")
  draw_junction(tab)
  rename(tab, "Heart")
  tab.type("Needs", "2")
  tab.type("Within", "3")
  tab.click("Tap it")
  steps(tab, 1)
  expect tab.texts(css(".charge")) == ["1/2"]
  reset_body(tab)
  expect tab.texts(css(".charge")) == ["0/2"]
}

test "she goes on typing while another tab renames, and can't take the name that it has given" {
  (tab, other) = (open_to_tune("Heart"), open_tab("/"))
  tab.type("Name", "Ha")
  pick(other, "Liver")
  rename(other, "Half")
  for key in ["l", "f", "enter"] { tab.press(key) }
  expect tab.is_visible("Another junction already has that name. This one is still Heart.")
  rename(tab, "Kick")
  wait(1s)
  expect hits(tab) == 0
  for either in [tab, other] {
    expect heart_is_called(either, "Kick") and nerves_named(either, "Half ↔ Spleen") == 1
  }
}

test "a name that's being typed goes with its junction, if another tab removes that" {
  (tab, other) = (open_to_tune("Heart"), open_to_tune("Heart"))
  tab.type("Name", "Kick")
  other.click("Remove")
  draw_junction(other)
  pick(tab, "Junction 32")
  expect tune_shows(tab, "Junction 32") and not tab.is_visible("Kick")
}

test "however far she has got with a name, and whatever another tab changes, she goes on typing" {
  set_time_limit(240s)
  (tab, other) = (open_to_tune("Heart"), open_to_tune("Heart"))
  tab.press_in("Name", "end")
  for key in each("", "x", "x enter", "x escape").words() { tab.press(key) }
  so_far = tab.value("Name")
  match each(0..5) {
    0 => other.type("Tempo", "90")
    1 => other.click("Ding")
    2 => other.click("4 bars")
    3 => draw_junction(other)
    else => {
      pick(other, "Liver")
      other.click("Remove")
    }
  }

  for key in ["k", "8", "enter"] { tab.press(key) }
  wait(100ms)
  expect tune_shows(tab, "{so_far}k8") and hits(tab) == 0 and mode(tab) == "Stopped"
}

// No key types some of these characters.
fn paste_name(tab: BrowserTab, name: Str) {
  tab.type("Name", "")
  tab.paste("Name", name)
  tab.press("enter")
}

test "a name that looks just like another junction's is refused, and so is an invisible one" {
  tab = open_to_tune("Heart")
  for (name, why) in [
    ("Left  big toe", "Another junction already has that name."),
    ("Left\u{a0}ear", "Another junction already has that name."),
    ("Liver\u{200b}", "Another junction already has that name."),
    ("\u{2800}", "A name can't be empty."),
    ("\u{1}", "A name can't be empty."),
  ] {
    paste_name(tab, name)
    expect tab.texts(css(".complaint")) == ["{why} This one is still Heart."]
    expect heart_is_called(tab, "Heart") and tab.is_disabled("Undo")
  }

  paste_name(tab, "Big  kick")
  expect heart_is_called(tab, "Big kick")
  astronaut = "\u{1f469}\u{200d}\u{1f680}"
  paste_name(tab, astronaut)
  expect heart_is_called(tab, astronaut)
}

test "a junction that's drawn doesn't get a name that looks just like another's" {
  tab = paused_on("Blank")
  draw_junction(tab)
  paste_name(tab, "Junction 19\u{200b}")
  draw_junction(tab)
  expect tune_shows(tab, "Junction 20")
}
