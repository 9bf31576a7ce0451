// A link that replaces a gift, and getting that gift back.
import random
import test_tabs { BrowserTab, css, open_tab, wait }
import ./helpers {
  Ear, chosen, draw_by_keys, grid, hits, mode, nerves_named, old_address, open_as_friend, open_link,
  pick, poke, rename, shared_address, undo_all,
}
import ./speaker { Speaker }

with test_tabs, Speaker = Ear {}

fn expect_gift(tab: BrowserTab, junctions: Int, tempo: Int) {
  expect chosen(tab) == ["Gift"]
  expect tab.count(css(".junction")) == junctions and tab.is_visible("{tempo} bpm")
}

test "a first gift opens from another body with no question and no step, and so does its link again" {
  set_time_limit(120s)
  tab = open_tab("/")
  twinge = shared_address(tab)
  for _ in 0..2 {
    tab.click("Blank")
    open_link(tab, twinge)
    expect_gift(tab, 43, 124)
    expect not tab.is_visible("Replace it") and tab.is_disabled("Undo")
  }
}

test "a second gift replaces the first once she agrees, and Undo brings that back" {
  tab = open_tab("/")
  first = shared_address(tab)
  tab.click("Blank")
  second = shared_address(tab)
  friend = open_as_friend(first)
  open_link(friend, second)
  expect nerves_named(friend, "Throat → Brain") == 1
  friend.click("Replace it")
  expect friend.count(css(".nerve")) == 0 and friend.is_visible("120 bpm")
  friend.click("Undo")
  expect nerves_named(friend, "Throat → Brain") == 1 and friend.is_visible("124 bpm")
}

test "another body stays on the stage while a link asks, and the new gift opens still, as one step" {
  set_time_limit(120s)
  tab = open_tab("/")
  twinge = shared_address(tab)
  tab.click("Jitterbug")
  jitterbug = shared_address(tab)
  open_link(tab, twinge)
  tab.click("Blank")
  open_link(tab, jitterbug)
  expect chosen(tab) == ["Blank"]
  expect tab.count(css(".junction")) == 17
  tab.click("Replace it")
  wait(1s)
  expect chosen(tab) == ["Gift"] and tab.is_visible("104 bpm") and hits(tab) == 0
  tab.click("Undo")
  expect_gift(tab, 43, 124)
  expect tab.is_disabled("Undo")
}

test "she can refuse a second gift, and isn't asked about the one that she has" {
  set_time_limit(120s)
  tab = open_tab("/")
  first = shared_address(tab)
  tab.click("Blank")
  friend = open_as_friend(first)
  open_link(friend, shared_address(tab))
  friend.click("Keep mine")
  for address in [friend.address(), first] {
    friend.visit(address)
    friend.reload()
    wait(100ms)
    expect nerves_named(friend, "Throat → Brain") == 1 and not friend.is_visible("Keep mine")
  }
}

test "opening a link again doesn't wipe out what she has made of its gift" {
  address = shared_address(open_tab("/"))
  friend = open_as_friend(address)
  draw_by_keys(friend, "Heart", "Brain")
  friend.close()

  again = open_as_friend(address)
  again.close()
  expect nerves_named(open_tab("/", browser: "friend"), "Heart → Brain") == 1
}

test "a gift asks before it takes her habit, and Undo brings that back" {
  tab = open_as_friend(old_address)
  tab.click("Record")
  tab.press("f")
  open_link(tab, old_address)
  tab.click("Replace it")
  expect grid(tab).is_empty() and mode(tab) == "Stopped"
  tab.click("Undo")
  expect grid(tab) == ["Left big toe: 1"]
}

// Makes a gift with a junction called "Mine", and lets a link to `body` replace it. Returns that
// link.
fn replace_mine(tab: BrowserTab, body: Str) -> Text {
  tab.click(body)
  address = shared_address(tab)
  for button in ["Blank", "Draw"] { tab.click(button) }
  for y in [400.0, 600.0] {
    poke(tab, 500.0, y)
    tab.press("escape")
  }

  tab.click("Tune")
  rename(tab, "Mine")
  open_link(tab, shared_address(tab))
  open_link(tab, address)
  tab.click("Replace it")
  address
}

fn shows_mine(tab: BrowserTab) -> Bool {
  tab.count(css(".junction")) == 19 and tab.count(css(".junction[aria-label=Mine]")) == 1
}

test "Undo reaches a replaced gift after 250 edits, and Redo the last of those" {
  set_time_limit(10m)
  tab = open_tab("/")
  _ = replace_mine(tab, "Twinge")
  pick(tab, "Heart")
  for press in 0..250 {
    tab.press(if press % 2 == 0 { "shift+right" } else { "shift+left" })
  }

  undo_all(tab)
  expect shows_mine(tab) and tab.is_visible("120 bpm")
  while tab.is_enabled("Redo") { tab.press("ctrl+shift+z") }
  expect tab.count(css(".junction")) == 43 and tab.is_visible("124 bpm")
  expect tab.attribute(css(".junction[aria-label=Heart]"), "transform") == "translate(500 402)"
}

test "a gift's link asks nothing the second time, and one Undo still brings back the replaced gift" {
  set_time_limit(120s)
  tab = open_tab("/")
  open_link(tab, replace_mine(tab, "Twinge"))
  expect not tab.is_visible("Replace it") and tab.is_enabled("Undo")
  tab.click("Undo")
  expect shows_mine(tab)
}

test "a link that takes an empty gift's place without asking doesn't lose the one before that" {
  set_time_limit(120s)
  tab = open_tab("/")
  twinge = shared_address(tab)
  _ = replace_mine(tab, "Blank")
  open_link(tab, twinge)
  expect not tab.is_visible("Replace it") and tab.count(css(".junction")) == 43
  undo_all(tab)
  expect shows_mine(tab)
}

test "a link to the gift on the stage stops it, and keeps a take, Undo and Redo" {
  set_time_limit(120s)
  tab = open_tab("/")
  address = replace_mine(tab, "Twinge")
  for key in ["8", "f"] { tab.press(key) }
  open_link(tab, shared_address(tab))
  expect mode(tab) == "Stopped" and grid(tab) == ["Left big toe: 1"]
  tab.click("Undo")
  open_link(tab, address)
  expect grid(tab).is_empty() and tab.count(css(".junction")) == 43
  tab.click("Redo")
  expect grid(tab) == ["Left big toe: 1"]
}

test "the replaced gift is forgotten at another body, a reload, a further link or another tab" {
  set_time_limit(240s)
  tab = open_tab("/")
  address = replace_mine(tab, "Twinge")
  match each(0..4) {
    0 => for body in ["Blank", "Gift"] { tab.click(body) }
    1 => tab.reload()
    2 => {
      tab.type("Tempo", "77")
      open_link(tab, address)
      for button in ["Replace it", "Undo"] { tab.click(button) }
      expect tab.is_visible("77 bpm")
    }
    else => open_tab("/").type("Tempo", "77")
  }

  expect tab.is_disabled("Undo") and tab.count(css(".junction")) == 43
}

// What can happen while she stays on the Gift, and no other tab changes it.
type Happening =
  | many_edits
  | one_edit
  | recording
  | tempo
  | undoing
  | redoing
  | same_body
  | same_link
  | declined_link
  | damaged_link
  | other_body_elsewhere

fn let_happen(tab: BrowserTab, happening: Happening, other_link: Str) {
  match happening {
    :many_edits => {
      draw_by_keys(tab, "Left thumb", "Right thumb")
      tab.click("Tune")
      for press in 0..200 { tab.press(["shift+down", "shift+up"][press % 2]) }
    }
    :one_edit => draw_by_keys(tab, "Left thumb", "Brain")
    :recording => for key in ["8", "f", "0"] { tab.press(key) }
    :tempo => {
      // The slider is no step, so on her own gift it would change what Undo is to bring back.
      if not tab.is_visible("Mine") { tab.type("Tempo", "77") }
    }
    :undoing => for _ in 0..3 { tab.press("ctrl+z") }
    :redoing => tab.press("ctrl+shift+z")
    :same_body => tab.click("Gift")
    :same_link => open_link(tab, shared_address(tab))
    :declined_link => {
      open_link(tab, other_link)
      tab.click("Keep mine")
    }
    :damaged_link => open_link(tab, "/#body=nonsense")
    :other_body_elsewhere => {
      other = open_tab("/")
      other.click("Blank")
      other.type("Tempo", "66")
      other.close()
    }
  }
}

test "whatever happens while she stays on the Gift, Undo brings back all of the replaced one" {
  set_time_limit(10m)
  seed = each(1, 2)
  var dice = random.new(seed)
  var happenings = List.filled_by(Happening.all.size, at => Happening.all[at])
  dice.shuffle(edit happenings)
  tab = open_tab("/")
  other_link = shared_address(tab)
  tab.click("Blank")
  tab.type("Tempo", "99")
  _ = replace_mine(tab, "Blank")
  tab.click("Undo")
  mine = shared_address(tab)

  // She goes on with the new gift, or with the one that she has brought back.
  if seed == 1 { tab.click("Redo") }
  for happening in happenings { let_happen(tab, happening, other_link) }
  undo_all(tab)
  expect shared_address(tab) == mine
}
