import test_tabs { BrowserTab, css, open_tab, wait }
import ./helpers { Ear, draw_by_keys, pick, pulse_count }
import ./speaker { Speaker }

with test_tabs, Speaker = Ear {}

fn done(tab: BrowserTab) -> List<Text> {
  tab.texts(css(".done .title")).map(title => title.replace(" (done)", ""))
}

test "the picture points at the toe until it's stubbed, and a reload goes on from there" {
  tab = open_tab("/")
  expect done(tab).is_empty() and tab.attribute(css(".beacon"), "transform") == "translate(232 502)"
  tab.press("f")
  wait(3s)
  expect done(tab) == ["Stub a toe"] and tab.count(css(".beacon")) == 0
  tab.click("Next")
  expect tab.texts(css(".open .title")) == ["Drop some beats"]
  tab.reload()
  expect done(tab) == ["Stub a toe"] and tab.texts(css(".open .title")) == ["Drop some beats"]
}

test "Show me starts the loop and cancels it head-on" {
  tab = open_tab("/")
  tab.click("Cancel the loop")
  tab.click("Show me")
  wait(3s)
  expect done(tab) == ["Start a loop"]
  wait(4s)
  expect pulse_count(tab) == 0 and done(tab).has("Cancel the loop")
  expect tab.texts(css(".tally span"))[1] == "1 collision"
}

test "hushing a loop doesn't count as canceling it, and nor do other bodies' loops" {
  tab = open_tab("/")
  tab.press("h")
  wait(1s)
  tab.click("Hush")
  tab.click("Crossfire")
  wait(5s)
  tab.click("Twinge")
  expect done(tab) == ["Start a loop"]
}

test "a drawn nerve counts once a pulse has gone down it" {
  tab = open_tab("/")
  draw_by_keys(tab, "Left thumb", "Brain")
  expect done(tab).is_empty()
  tab.press("r")
  wait(1s)
  expect done(tab) == ["Grow a nerve"]
}

test "a demo isn't offered once its part has been removed" {
  tab = open_tab("/")
  tab.click("Start a loop")
  expect tab.is_visible("Show me")
  pick(tab, "Liver")
  tab.click("Remove")
  tab.click("Tap")
  expect not tab.is_visible("Show me") and tab.has_text(css(".open"), "You've rewired this part.")
}

test "a habit counts once a tap that she recorded has come round, and has no Show me" {
  tab = open_tab("/")
  tab.click("Give it a habit")
  expect not tab.is_visible("Show me") and tab.has_text(css(".open"), "Press Record")
  tab.click("Record")
  tab.press("p")
  wait(3500ms)
  expect not done(tab).has("Give it a habit")
  wait(500ms)
  expect done(tab).has("Give it a habit")
}
