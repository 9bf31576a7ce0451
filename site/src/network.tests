import ./junction { Trigger }
import ./point { Spot }
import ./voice { Sound }
import ./wiring { Node }

fn wired(links: [Link]) -> Wiring {
  var plan = Wiring()
  for link in links { _ = plan.add_link(link) }
  plan
}

// Plays for `ticks`, with taps given as (tick, junction), and lists what sounded in the same form.
fn heard(edit network: Network, taps: [(Int, Id)], ticks: Int) -> List<(Int, Id)> {
  var sounds = List<(Int, Id)>()
  for now in 0..ticks {
    due = taps.filter(tap => tap.0 == now).map(tap => tap.1)
    for id in network.tick(due).sounded { sounds.push((now, id)) }
  }

  sounds
}

const triangle = [
  Link { from: 0, to: 1, crossing: 2 },
  Link { from: 1, to: 2, crossing: 3 },
  Link { from: 2, to: 0, crossing: 4 },
]

test "a quick nerve and a slow one turn one tap into two beats" {
  var network = Network(wired([Link { from: 0, to: 1 }, Link { from: 0, to: 1, crossing: 6 }]))
  expect heard(edit network, [(0, 0)], 20) == [(0, 0), (1, 1), (6, 1)]
  expect not network.has_pulse()
}

test "only a two-way nerve carries a pulse backward, and it doesn't echo" {
  var network = Network(wired([
    Link { from: 0, to: 1 },
    Link { from: 2, to: 1, crossing: 3, is_two_way: true },
  ]))
  expect heard(edit network, [(0, 1)], 20) == [(0, 1), (3, 2)]
}

test "pulses from both ends of a nerve reach neither" (crossing: nerve.Crossing, rest: nerve.Rest) {
  for late in 0..crossing {
    var network = Network(wired([Link { from: 0, to: 1, crossing, rest, is_two_way: true }]))
    expect heard(edit network, [(0, 0), (late, 1)], 40) == [(0, 0), (late, 1)]
  }
}

test "a junction that needs two pulses sounds once for a pair, and not for one" {
  var plan = wired([Link { from: 0, to: 2 }, Link { from: 1, to: 2, crossing: 2 }])
  plan.replace_node(2, Node { ..plan.nodes[2], trigger: Trigger { needs: 2, window: 2 } })
  var network = Network(plan)
  expect heard(edit network, [(0, 0), (10, 0), (10, 1)], 20) == [(0, 0), (10, 0), (10, 1), (12, 2)]
}

test "a tap on a resting junction is reported as dropped" {
  var network = Network(Wiring())
  expect network.tick([3]) == Report { sounded: [3] }
  expect network.tick([3]) == Report { losses: [Loss { fate: :dropped, place: :at_junction(3) }] }
}

test "a loop keeps a pulse circling, until it's pinched just ahead of it" {
  var network = Network(wired(triangle))
  expect heard(edit network, [(0, 0)], 12) == [(0, 0), (2, 1), (5, 2), (9, 0), (11, 1)]
  network.pinch(2, 3)
  expect heard(edit network, [], 9) == [(2, 2), (6, 0), (8, 1)]
  network.pinch(2, 0)
  expect heard(edit network, [], 20) == [(2, 2)]
}

test "drawing and erasing elsewhere leaves a circling pulse on time" {
  var plan = wired(triangle), network = Network(plan)
  _ = heard(edit network, [(0, 0)], 4)
  added = plan.add_node(Spot { x: 50, y: 50 }, Sound { voice: :ding }) else panic("there's room")
  _ = plan.add_link(Link { from: 2, to: added })
  network.rewire(plan)
  expect heard(edit network, [], 3) == [(1, 2), (2, added)]
  plan.remove_node(added)
  network.rewire(plan)
  expect heard(edit network, [added].map(id => (0, id)), 3) == [(2, 0)]
}

test "an edit elsewhere leaves a nerve resting, whether it has fired or was pinched" {
  var plan = wired([Link { from: 0, to: 1, rest: 8 }, Link { from: 2, to: 3 }])
  var network = Network(plan)
  expect heard(edit network, [(0, 0)], 3) == [(0, 0), (1, 1)]
  network.pinch(1, 0)
  _ = plan.add_link(Link { from: 4, to: 5 })
  network.rewire(plan)
  expect heard(edit network, [(3, 2), (5, 0)], 9) == [(3, 2), (5, 0)]
  expect heard(edit network, [(0, 0), (0, 2)], 2) == [(0, 0), (0, 2), (1, 1), (1, 3)]
}

test "neither a pinch nor a shorter setting cuts short a rest that has begun" {
  var network = Network(wired([Link { from: 0, to: 1, rest: 8 }]))
  _ = heard(edit network, [(0, 0)], 2)
  network.pinch(0, 0)
  network.rewire(wired([Link { from: 0, to: 1, rest: 1 }]))
  expect heard(edit network, [(6, 0), (8, 0)], 10) == [(6, 0), (8, 0), (9, 1)]
}

test "a reversed nerve's rests stay where they are in the picture" {
  link = Link { from: 0, to: 1, crossing: 4, rest: 8 }
  var network = Network(wired([link]))
  _ = heard(edit network, [(0, 0)], 2)
  network.rewire(wired([link.reversed()]))
  expect network.nerves[0].stretches.map(stretch => stretch.rest_left) == [0, 0, 8, 7]
  expect heard(edit network, [(0, 1)], 20) == [(0, 1)]
}
