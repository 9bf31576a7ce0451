// Recording and repeating, from the page.
import test_tabs { BrowserTab, css, open_tab, wait }
import ./helpers { Ear, draw_by_keys, firings, hits, mode, steps }
import ./speaker { Speaker }

with test_tabs, Speaker = Ear {}

fn paused_on(body: Str) -> BrowserTab {
  tab = open_tab("/")
  tab.click(body)
  tab.click("Pause")
  tab
}

fn looks(tab: BrowserTab) -> (Text, List<Text>) {
  (mode(tab), tab.texts(css(".switches [aria-pressed=true]")))
}

test "the keys switch Record and Repeat, once however long they're held, and are listed" {
  tab = paused_on("Blank")
  expect looks(tab) == ("Stopped", [])
  tab.key_down("8")
  tab.key_repeat("8")
  tab.key_up("8")
  expect looks(tab) == ("Waiting for a tap", ["Record"])
  tab.press("f")
  expect looks(tab) == ("Recording", ["Record", "Repeat"])
  tab.press("8")
  expect looks(tab) == ("Repeating", ["Repeat"])
  tab.press("8")
  tab.key_down("9")
  tab.key_repeat("9")
  expect looks(tab) == ("Stopped", [])
  tab.click("Keys")
  expect tab.is_visible("Record your taps") and tab.is_visible("Repeat them")
}

test "a take that's given up before its first tap leaves the habit stopped, and is no step" {
  tab = paused_on("Blank")
  tab.click("Record")
  tab.click(each("Record", "Hush"))
  expect looks(tab) == ("Stopped", []) and tab.is_disabled("Undo")
}

test "a take is one step to undo, however it ends, and only Repeat or a new start stops it" {
  tab = paused_on("Twinge")
  tab.click("Record")
  for key in ["q", "p"] {
    tab.press(key)
    steps(tab, 2)
  }

  (button, after) = each(
    ("Record", "Repeating"),
    ("Repeat", "Stopped"),
    ("Hush", "Stopped"),
    ("Show me", "Stopped"),
    ("Twinge", "Repeating"),
  )
  tab.click(button)
  expect mode(tab) == after and tab.is_enabled("Reset this body")
  tab.click("Undo")
  expect mode(tab) == after and tab.is_disabled("Reset this body") and tab.is_disabled("Undo")
}

test "an edit ends the take and is a step of its own, but picking a tool or a tempo doesn't" {
  tab = paused_on("Blank")
  tab.click("Record")
  tab.press("f")
  tab.click("Draw")
  tab.type("Tempo", "90")
  tab.type("Tempo", "120")
  expect mode(tab) == "Recording"
  draw_by_keys(tab, "Left big toe", "Brain")
  expect mode(tab) == "Repeating"
  tab.click("Undo")
  expect tab.count(css(".nerve")) == 0 and firings(tab, "Left big toe", 33) == [1, 33]
  tab.click("Undo")
  expect tab.is_disabled("Reset this body") and mode(tab) == "Repeating"
}

test "Undo and Redo end the take first" {
  tab = paused_on("Blank")
  tab.click("Record")
  tab.press("f")
  tab.click("Undo")
  expect mode(tab) == "Repeating" and tab.is_disabled("Reset this body")
  tab.click("Record")
  tab.click("Redo")
  expect mode(tab) == "Repeating" and tab.is_enabled("Reset this body")
  tab.click("Undo")
  tab.click("Record")
  tab.press("j")
  expect tab.is_disabled("Redo")
}

test "a habit is saved as it grows, opens stopped, and plays when its body is chosen" {
  tab = paused_on("Blank")
  tab.click("Record")
  tab.press("f")
  tab.reload()
  wait(1s)
  expect mode(tab) == "Stopped" and hits(tab) == 0
  tab.click("Twinge")
  expect mode(tab) == "Stopped"
  tab.click("Blank")
  wait(8100ms)
  expect mode(tab) == "Repeating" and hits(tab) == 3
}

test "another tab follows the habit, and its own change ends the take but not Repeat" {
  first = paused_on("Blank")
  second = paused_on("Blank")
  first.click("Record")
  first.press("f")
  steps(first, 2)
  expect mode(second) == "Stopped"
  second.click("Record")
  expect firings(second, "Left big toe", 4) == [1] and mode(first) == "Recording"
  second.press("j")
  expect mode(first) == "Repeating" and first.is_disabled("Undo")
  expect firings(first, "Right second toe", 4) == [3]
}
