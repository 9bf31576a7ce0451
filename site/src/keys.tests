import test_tabs { css, open_tab, wait }
import ./helpers { Ear, draw_by_keys, has_fired, nerves_named, point_to, pulse_count }
import ./speaker { Speaker }

with test_tabs, Speaker = Ear {}

test "the keys pause, step and hush" {
  tab = open_tab("/")
  tab.press(",")
  tab.press("h")
  wait(1s)
  expect pulse_count(tab) == 0
  tab.press(".")
  expect has_fired(tab, "Right big toe")
  tab.press("0")
  expect pulse_count(tab) == 0
}

test "a letter with Control is left to the browser" {
  tab = open_tab("/")
  tab.press("ctrl+h")
  wait(1s)
  expect Speaker.play.calls.is_empty()
}

test "Delete removes only with the Tune tool, and the keys undo and redo that" {
  tab = open_tab("/")
  tab.press("3")
  tab.press_in("Heart", "enter")
  tab.press("1")
  tab.press("delete")
  expect nerves_named(tab, "Left shoulder → Heart") == 1
  tab.press("3")
  tab.press("backspace")
  expect nerves_named(tab, "Left shoulder → Heart") == 0
  tab.press("ctrl+z")
  expect nerves_named(tab, "Left shoulder → Heart") == 1
  tab.press("ctrl+shift+z")
  expect nerves_named(tab, "Left shoulder → Heart") == 0
}

test "Escape puts back a junction that's being dragged" {
  tab = open_tab("/")
  tab.press("3")
  point_to(tab, 500.0, 402.0)
  tab.pointer_down()
  point_to(tab, 560.0, 430.0)
  tab.press("escape")
  point_to(tab, 570.0, 440.0)
  tab.pointer_up()
  expect tab.attribute("Heart", "transform") == "translate(500 402)" and tab.is_disabled("Undo")
}

test "a slide that's cut short by a tool's key is kept, whatever is given up afterward" {
  tab = open_tab("/")
  tab.press("3")
  tab.press_in("Brain", "enter")
  tab.point_at("Pitch", tab.bounding_box("Pitch").width - 3.0, 10.0)
  tab.pointer_down()
  tab.press("2")
  tab.pointer_up()
  point_to(tab, 268.0, 190.0)
  tab.pointer_down()
  tab.press("escape")
  tab.pointer_up()
  tab.press("3")
  expect tab.value("Pitch") == "10" and not tab.is_disabled("Undo")
}

test "N makes a junction in a clear place, or ends the nerve that's begun at a new one" {
  tab = open_tab("/")
  tab.click("Blank")
  tab.press("n")
  expect tab.is_disabled("Undo")
  tab.press("2")
  tab.press("n")
  expect tab.has_text(css(".advice"), "From Junction 18")
  tab.press("n")
  expect nerves_named(tab, "Junction 18 → Junction 19") == 1
  expect tab.attribute("Junction 18", "transform") == "translate(500 400)"
  expect tab.attribute("Junction 19", "transform") == "translate(500 300)"
}

test "Shift and an arrow move or bend what's being tuned, but not a finger" {
  tab = open_tab("/")
  draw_by_keys(tab, "Left thumb", "Right thumb")
  tab.press("shift+down")
  tab.press("3")
  for key in ["shift+down", "shift+left"] { tab.press(key) }
  expect tab.attribute(css(".highlight"), "d") == "M 268.0 190.0 Q 500.0 230.0 732.0 190.0"
  for name in ["Heart", "Left thumb"] {
    tab.press_in(name, "enter")
    for key in ["shift+right", "shift+right", "shift+up"] { tab.press(key) }
  }

  expect tab.attribute("Heart", "transform") == "translate(540 382)"
  expect tab.attribute("Left thumb", "transform") == "translate(268 190)"
  tab.click("Undo")
  expect tab.attribute("Heart", "transform") == "translate(540 402)"
}

test "the guide lists the keys, and has lessons only for the first body" {
  tab = open_tab("/")
  expect tab.texts(css("[role=tab]")) == ["Try this", "The rules", "Keys"]
  tab.click("Blank")
  expect tab.texts(css("[role=tab][aria-selected=true]")) == ["The rules"]
  tab.click("Keys")
  expect tab.is_visible("Step one tick")
}
