const middle = Spot { x: 500, y: 400 }
const click = Sound { voice: :click }

test "removing a junction takes its nerves, and leaves the others" {
  var wiring = Wiring()
  expect wiring.add_node(middle, click) == 17
  expect wiring.add_link(Link { from: 0, to: 17 }) == 0
  expect wiring.add_link(Link { from: 17, to: 16 }) == 1
  expect wiring.add_link(Link { from: 0, to: 16 }) == 2
  wiring.remove_node(17)
  expect wiring.links.keys() == [2] and wiring.nodes.size == 17
}

test "a finger can't be removed, and a nerve can't go nowhere" {
  var wiring = Wiring()
  wiring.remove_node(0)
  expect wiring.add_link(Link { from: 0, to: 17 }) is none
  expect wiring == Wiring()
}

test "a full wiring takes no more, until something is removed" {
  var wiring = Wiring()
  for _ in 17..160 { expect wiring.add_node(middle, click) is not none }
  for _ in 0..160 { expect wiring.add_link(Link { from: 0, to: 1 }) is not none }
  expect wiring.add_node(middle, click) is none
  expect wiring.add_link(Link { from: 0, to: 1 }) is none
  wiring.remove_link(40)
  expect wiring.add_link(Link { from: 0, to: 1 }) == 40
}

test "saved text with a dangling nerve isn't read" {
  var wiring = Wiring()
  _ = wiring.add_link(Link { from: 0, to: 16 })
  text = json.encode(wiring)
  expect json.try_decode<Wiring>(text) == wiring
  expect json.try_decode<Wiring>(text.replace(`"to":16`, `"to":17`)) is none
}
