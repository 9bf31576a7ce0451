import random
import test_tabs { BrowserTab, css, open_blank_tab, open_tab, wait }
import ./helpers { Ear, draw_by_keys, nerves_named }
import ./point { Spot }
import ./speaker { Speaker }
import ./voice { Sound, Voice }
import ./wiring { Link, Wiring }

with test_tabs, Speaker = Ear {}

// The address that the Share dialog copies, without its site.
fn shared_address(tab: BrowserTab) -> Text {
  tab.click("Share this body")
  wait(100ms)
  tab.click("Copy link")
  (_, code) = (tab.copied() else "").cut('#')
  "/#{code else panic("the link has no body in it")}"
}

test "a friend gets the same body and tempo, beside her own, and can change it" {
  tab = open_tab("/")
  tab.click("Blank")
  draw_by_keys(tab, "Left thumb", "Brain")
  tab.type("Tempo", "77")
  address = shared_address(tab)

  friend = open_tab("/", browser: "friend")
  draw_by_keys(friend, "Heart", "Brain")
  expect not friend.is_visible("Gift")
  friend.visit(address)
  wait(100ms)
  expect friend.texts(css(".choices [aria-pressed=true]")) == ["Gift"]
    and friend.is_visible("77 bpm")
  expect friend.count(css(".nerve")) == 1 and nerves_named(friend, "Left thumb → Brain") == 1
  draw_by_keys(friend, "Right thumb", "Brain")
  friend.reload()
  expect friend.count(css(".nerve")) == 2
  friend.click("Twinge")
  expect nerves_named(friend, "Heart → Brain") == 1
}

test "a second gift replaces the first once she agrees, and Undo brings that back" {
  tab = open_tab("/")
  first = shared_address(tab)
  tab.click("Blank")
  second = shared_address(tab)
  friend = open_tab(first, browser: "friend")
  wait(100ms)
  friend.visit(second)
  wait(100ms)
  expect nerves_named(friend, "Throat → Brain") == 1
  friend.click("Replace it")
  expect friend.count(css(".nerve")) == 0 and friend.is_visible("120 bpm")
  friend.click("Undo")
  expect nerves_named(friend, "Throat → Brain") == 1 and friend.is_visible("124 bpm")
}

test "opening a link again doesn't wipe out what she has made of its gift" {
  address = shared_address(open_tab("/"))
  friend = open_tab(address, browser: "friend")
  wait(100ms)
  draw_by_keys(friend, "Heart", "Brain")
  friend.close()

  again = open_tab(address, browser: "friend")
  wait(100ms)
  again.close()
  expect nerves_named(open_tab("/", browser: "friend"), "Heart → Brain") == 1
}

test "she can refuse a second gift, and isn't asked about the one that she has" {
  set_time_limit(120s)
  tab = open_tab("/")
  first = shared_address(tab)
  tab.click("Blank")
  friend = open_tab(first, browser: "friend")
  wait(100ms)
  friend.visit(shared_address(tab))
  wait(100ms)
  friend.click("Keep mine")
  for address in [friend.address(), first] {
    friend.visit(address)
    friend.reload()
    wait(100ms)
    expect nerves_named(friend, "Throat → Brain") == 1 and not friend.is_visible("Keep mine")
  }
}

test "a link that's opened while Reset asks takes the question away, and neither body is reset" {
  tab = open_tab("/")
  draw_by_keys(tab, "Heart", "Brain")
  address = shared_address(tab)
  tab.click("Reset this body")
  expect tab.is_visible("Reset it")
  tab.visit(address)
  wait(100ms)
  expect tab.texts(css(".choices [aria-pressed=true]")) == ["Gift"]
  expect not tab.is_visible("Reset it") and nerves_named(tab, "Heart → Brain") == 1
  tab.click("Twinge")
  expect nerves_named(tab, "Heart → Brain") == 1
}

test "a link that's cut short says so, and changes nothing" {
  address = shared_address(open_tab("/"))
  friend = open_tab(address.first_bytes(address.size - 40), browser: "friend")
  wait(100ms)
  expect friend.has_text(css(".toast"), "That link is damaged") and not friend.is_visible("Gift")
}

// It's made at random, so that it packs badly.
fn fullest_body() -> Piece {
  var plan = Wiring(), dice = random.new(1)
  while plan.nodes.size < 160 {
    at = Spot { x: 50 + dice.below(900), y: 50 + dice.below(700) }
    _ = plan.add_node(at, Sound { voice: Voice.all[dice.below(8)], note: 1 + dice.below(10) })
  }

  for from in 0..160 {
    _ = plan.add_link(Link {
      from,
      to: (from + 1 + dice.below(159)) % 160,
      crossing: 1 + dice.below(16),
      rest: 1 + dice.below(16),
      is_two_way: dice.below(2) == 0,
      bend: dice.below(601) - 300,
    })
  }

  Piece { wiring: plan, tempo: 99 }
}

test "the fullest body fits in a link, and arrives unchanged" {
  saved = `{"pieces":[["gift",` + json.encode(fullest_body()) + "]]}"
  tab = open_blank_tab()
  tab.store(:local, "bodies", saved)
  tab.visit("/")
  tab.click("Gift")
  friend = open_tab(shared_address(tab), browser: "friend")
  wait(100ms)
  expect friend.count(css(".nerve")) == 160 and friend.stored(:local, "bodies") == saved
}
