import random
import test_tabs { css, open_blank_tab, open_tab, wait }
import ./habit { Habit }
import ./helpers {
  Ear, bars, chosen, draw_by_keys, grid, hits, mode, nerves_named, old_address, open_as_friend,
  open_link, poke, record_two_toes, reset_body, shared_address, steps, two_toes,
}
import ./junction { Trigger }
import ./point { Spot }
import ./speaker { Speaker }
import ./voice { Sound, Voice }
import ./wiring { Link, Node, Wiring }

with test_tabs, Speaker = Ear {}

test "a friend gets the same body and tempo, beside her own, and can change it" {
  tab = open_tab("/")
  tab.click("Blank")
  draw_by_keys(tab, "Left thumb", "Brain")
  tab.type("Tempo", "77")
  address = shared_address(tab)

  friend = open_tab("/", browser: "friend")
  draw_by_keys(friend, "Heart", "Brain")
  expect not friend.is_visible("Gift")
  open_link(friend, address)
  expect chosen(friend) == ["Gift"] and friend.is_visible("77 bpm")
  expect friend.count(css(".nerve")) == 1 and nerves_named(friend, "Left thumb → Brain") == 1
  draw_by_keys(friend, "Right thumb", "Brain")
  friend.reload()
  expect friend.count(css(".nerve")) == 2
  friend.click("Twinge")
  expect nerves_named(friend, "Heart → Brain") == 1
  friend.reload()
  friend.click("Gift")
  expect friend.count(css(".nerve")) == 2
}

test "a link that's opened while Reset asks takes the question away, and neither body is reset" {
  tab = open_tab("/")
  draw_by_keys(tab, "Heart", "Brain")
  address = shared_address(tab)
  tab.click("Reset this body")
  expect tab.is_visible("Reset it")
  open_link(tab, address)
  expect chosen(tab) == ["Gift"]
  expect not tab.is_visible("Reset it") and nerves_named(tab, "Heart → Brain") == 1
  tab.click("Twinge")
  expect nerves_named(tab, "Heart → Brain") == 1
}

test "a link that's cut short says so, and changes nothing" {
  address = shared_address(open_tab("/"))
  friend = open_as_friend(address.first_bytes(address.size - 40))
  expect friend.has_text(css(".toast"), "That link is damaged") and not friend.is_visible("Gift")
}

test "a habit outlasts Hush and a reload, goes in a link, and is emptied by Reset" {
  set_time_limit(120s)
  tab = record_two_toes()
  tab.click("Hush")
  steps(tab, 32)
  expect hits(tab) == 2 and grid(tab) == two_toes
  tab.reload()
  wait(1s)
  expect hits(tab) == 0 and grid(tab) == two_toes
  for body in ["Twinge", "Blank"] { tab.click(body) }
  wait(600ms)
  expect Speaker.play.calls[2..].map(call => call.args.sound.note) == [4, 6]

  friend = open_tab(shared_address(tab), browser: "friend")
  wait(1s)
  expect grid(friend) == two_toes and bars(friend) == "1"
  expect mode(friend) == "Stopped" and hits(friend) == 0

  reset_body(tab)
  expect grid(tab).is_empty() and bars(tab) == "2" and mode(tab) == "Repeating"
  tab.click("Undo")
  expect grid(tab) == two_toes and bars(tab) == "1"
}

test "a link from before habits opens with its wiring, its tempo and an empty habit" {
  tab = open_as_friend(old_address)
  expect nerves_named(tab, "Left thumb → Brain") == 1 and tab.is_visible("77 bpm")
  expect grid(tab).is_empty() and bars(tab) == "2"
}

test "a query that comes with a link stays in the address, and in the links that she shares" {
  tab = open_tab("/")
  open_link(tab, shared_address(tab).replace("/#", "/?from=mail#"))
  expect chosen(tab) == ["Gift"]

  // This leaves out the empty "#" at the end, so test/links.py checks that.
  expect tab.address() == "/?from=mail"
  _ = shared_address(tab)
  expect tab.copied()?.contains("/?from=mail#body=") == true
}

// It's made at random, so that it packs badly.
fn fullest_body() -> Piece {
  var plan = Wiring(), dice = random.new(1)
  while plan.nodes.size < 160 {
    at = Spot { x: 50 + dice.below(900), y: 50 + dice.below(700) }
    _ = plan.add_node(at, Sound { voice: Voice.all[dice.below(8)], note: 1 + dice.below(10) })
  }

  for from in 0..160 {
    _ = plan.add_link(Link {
      from,
      to: (from + 1 + dice.below(159)) % 160,
      crossing: 1 + dice.below(16),
      rest: 1 + dice.below(16),
      is_two_way: dice.below(2) == 0,
      bend: dice.below(601) - 300,
    })
  }

  Piece { wiring: plan, tempo: 99 }
}

// Every junction has random settings, and its row is as likely to have any slot as not.
fn fullest_with_habit() -> Piece {
  var plan = fullest_body().wiring, habit = Habit(4), dice = random.new(2), ids = plan.nodes.keys()
  dice.shuffle(edit ids)
  for id in ids {
    trigger = Trigger {
      needs: 1 + dice.below(4),
      window: 1 + dice.below(8),
      rest: 1 + dice.below(16),
    }

    plan.replace_node(id, Node { ..plan.nodes[id], trigger, twitch: dice.below(33) })
    for slot in 0..64 { habit.set(id, slot, dice.below(2) == 0) }
  }

  Piece { wiring: plan, tempo: 99, habit }
}

// Each name is 20 characters of four bytes, from all over the planes that have those.
fn fullest_with_names() -> Piece {
  fullest = fullest_with_habit()
  var plan = fullest.wiring, dice = random.new(3)
  for id in 17..160 {
    letters = List.filled_by(20, _ => Char(0x10000 + dice.below(0x100000)))
    plan.rename_node(id, letters.map(letter => "{letter}").join(""))
  }

  Piece { ..fullest, wiring: plan }
}

fn saved_as_gift(piece: Piece) -> Text { `{"pieces":[["gift",` + json.encode(piece) + "]]}" }

fn link_to(piece: Piece) -> Text {
  tab = open_blank_tab()
  tab.store(:local, "bodies", saved_as_gift(piece))
  tab.store(:local, "chosen", `"gift"`)
  tab.visit("/")
  shared_address(tab)
}

fn expect_to_arrive_unchanged(piece: Piece, link_limit: Int, row_count: Int) {
  address = link_to(piece)
  expect address.size < link_limit
  friend = open_as_friend(address)
  expect friend.count(css(".nerve")) == 160 and friend.count(css("[role=row]")) == row_count
  expect friend.stored(:local, "bodies") == saved_as_gift(piece)
}

// Links were at most this long before junctions could be renamed, and a body with no new names
// still has to fit in two thirds of that.
const longest_code_before_names = 20_000

test "the fullest body fits in a link, and arrives unchanged" {
  set_time_limit(120s)
  expect_to_arrive_unchanged(fullest_body(), longest_code_before_names * 2 / 3, 0)
}

test "the fullest body with the habit that packs worst fits in a link, and arrives unchanged" {
  set_time_limit(120s)
  expect_to_arrive_unchanged(fullest_with_habit(), longest_code_before_names * 2 / 3, 160)
}

test "the fullest body with the names that pack worst fits in a link, and arrives unchanged" {
  set_time_limit(120s)
  expect_to_arrive_unchanged(fullest_with_names(), longest_code * 2 / 3, 160)
}

test "a body that a link brings full says so when she draws, and doesn't change" {
  set_time_limit(120s)
  friend = open_as_friend(link_to(fullest_body()))
  friend.click("Draw")
  poke(friend, 5.0, 795.0)
  expect friend.is_visible("This body is full. Remove something with Tune to make room.")
  expect friend.count(css(".junction")) == 160 and friend.is_disabled("Undo")
}
