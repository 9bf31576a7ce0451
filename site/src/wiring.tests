const middle = Spot { x: 500, y: 400 }
const click = Sound { voice: :click }

test "removing a junction takes its nerves, and leaves the others" {
  var wiring = Wiring()
  expect wiring.add_node(middle, click) == 17
  expect wiring.add_link(Link { from: 0, to: 17 }) == 0
  expect wiring.add_link(Link { from: 17, to: 16 }) == 1
  expect wiring.add_link(Link { from: 0, to: 16 }) == 2
  wiring.remove_node(17)
  expect wiring.links.keys() == [2] and wiring.nodes.size == 17
}

test "a finger can't be removed, and a nerve can't go nowhere" {
  var wiring = Wiring()
  wiring.remove_node(0)
  expect wiring.add_link(Link { from: 0, to: 17 }) is none
  expect wiring == Wiring()
}

test "a full wiring takes no more, until something is removed" {
  var wiring = Wiring()
  for _ in 17..160 { expect wiring.add_node(middle, click) is not none }
  for _ in 0..160 { expect wiring.add_link(Link { from: 0, to: 1 }) is not none }
  expect wiring.add_node(middle, click) is none
  expect wiring.add_link(Link { from: 0, to: 1 }) is none
  wiring.remove_link(40)
  expect wiring.add_link(Link { from: 0, to: 1 }) == 40
}

test "saved text with a dangling nerve isn't read" {
  var wiring = Wiring()
  _ = wiring.add_link(Link { from: 0, to: 16 })
  text = json.encode(wiring)
  expect json.try_decode<Wiring>(text) == wiring
  expect json.try_decode<Wiring>(text.replace(`"to":16`, `"to":17`)) is none
}

fn with_two_drawn() -> Wiring {
  var wiring = Wiring()
  for _ in 0..2 { _ = wiring.add_node(middle, click) }
  wiring
}

test "a name has 1 to 20 characters, however many bytes they take" {
  var wiring = with_two_drawn()
  letter = each("a", "ж", "鼓", "🥁")
  expect wiring.rename_node(17, "") fails Refusal.empty
  expect wiring.rename_node(17, letter.repeat(21)) fails Refusal.too_long
  for name in [letter.repeat(1), letter.repeat(20)] {
    wiring.rename_node(17, name)
    expect wiring.nodes[17].name == name and json.try_decode<Wiring>(json.encode(wiring)) == wiring
  }
}

test "a name is taken only while another junction has just that one, and the brain keeps its own" {
  var wiring = with_two_drawn()
  expect wiring.rename_node(16, "Snare") fails Refusal.fixed
  expect wiring.rename_node(17, "Brain") fails Refusal.taken
  expect wiring.rename_node(17, "Junction 19") fails Refusal.taken
  wiring.rename_node(18, "brain")
  wiring.rename_node(17, "Junction 19")
  expect wiring.nodes.values()[16..].map(node => node.name) == ["Brain", "Junction 19", "brain"]
}

test "a junction that's given its first name again is just as it was" {
  var wiring = with_two_drawn()
  for name in ["Kick", "Snare", "Junction 18"] { wiring.rename_node(17, name) }
  expect wiring == with_two_drawn()
}

test "a new junction passes over the numbers that are taken" {
  var wiring = with_two_drawn()
  wiring.rename_node(17, "Junction 21")
  wiring.rename_node(18, "Junction 20")
  for _ in 0..2 { _ = wiring.add_node(middle, click) }
  expect wiring.nodes.values()[19..].map(node => node.name) == ["Junction 22", "Junction 23"]
}

test "an older body's names are read as they are, even long ones that are the same" {
  long = "x".repeat(40)
  text = json.encode(with_two_drawn()).replace("Junction 18", long).replace("Junction 19", long)
  var wiring = json.decode<Wiring>(text)
  wiring.rename_node(17, long)
  expect json.encode(wiring) == text and not text.contains("renamed_from")
}

// These are written out from Unicode's lists, with the ends of each range.
const spaces = "\t\n\r \u{85}\u{a0}\u{1680}\u{2000}\u{200a}\u{2028}\u{2029}\u{202f}\u{205f}\u{3000}"

const unseen = "\u{0}\u{1f}\u{7f}\u{9f}\u{ad}\u{34f}\u{61c}\u{115f}\u{1160}\u{17b4}\u{180b}\u{180f}"
  + "\u{200b}\u{200f}\u{202a}\u{202e}\u{2060}\u{206f}\u{2800}\u{3164}\u{fe00}\u{fe0f}\u{feff}"
  + "\u{ffa0}\u{fff0}\u{1bca0}\u{1d173}\u{e0000}\u{e0fff}"

test "no kind of space, and nothing unseen, makes a name new or keeps it from being empty" {
  for space in spaces.chars {
    for blank in unseen.chars {
      for twin in [
        "Le{space}{space}caf\u{e9}",
        "Le{space}{blank}{space}caf\u{e9}",
        "{blank}{space}L{blank}e caf\u{e9}{space}{blank}",
        "Le cafe{blank}\u{301}",
      ] {
        var wiring = with_two_drawn()
        wiring.rename_node(17, "Le caf\u{e9}")
        expect wiring.rename_node(18, twin) fails Refusal.taken

        // A junction's own name doesn't stand in its way.
        wiring.rename_node(17, twin)
        expect wiring.rename_node(18, "Le caf\u{e9}") fails Refusal.taken
        expect wiring.rename_node(18, "{blank}{space}".repeat(11)) fails Refusal.empty
      }
    }
  }
}

test "a space, an accent or a letter from another script still makes a name new" {
  var wiring = with_two_drawn()
  expect wiring.rename_node(17, each("Br ain", "Br\tain", "Br\u{e1}in", "Br\u{430}in")) succeeds
}

test "an older body's twin names and invisible ones are read as they are" {
  text = json.encode(with_two_drawn())
    .replace("Junction 18", "Left  big toe")
    .replace("Junction 19", "\u{2800}")
  expect json.decode<Wiring>(text).nodes.values()[17..].map(node => node.name)
    == ["Left  big toe", "\u{2800}"]
}
