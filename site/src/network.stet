// A wiring brought to life. In each tick, its junctions hear the pulses that leave the nerves, and
// those that fire send new ones into every nerve that leads away from them.
must only panic explicitly

import ./junction { Junction }
import ./nerve { Fate, Incoming, Nerve }
import ./wiring { Id, Link, Wiring }

pub type Network {
  pub readonly wiring: Wiring,
  pub readonly junctions: Map<Id, Junction>,
  pub readonly nerves: Map<Id, Nerve>,
}
  // What plays is just what the wiring says.
  claim every id, _ in @junctions { @wiring.nodes.has(id) }
  claim every id, _ in @nerves { @wiring.links.has(id) }
  claim every id, node in @wiring.nodes { @junctions.get(id)?.trigger == node.trigger }
  claim every id, link in @wiring.links {
    @nerves.has(id)
      and @nerves[id].stretches.size == link.crossing
      and @nerves[id].rest == link.rest
  }
  // Nothing ever goes backward on a one-way nerve, so nothing can collide there.
  claim every id, link in @wiring.links {
    link.is_two_way
      or every stretch in @nerves[id].stretches { stretch.pulse is none | some(:forward) }
  }
  claim every method except [tick] { wakes_nothing(old self, self) }

// No rest has been cut short on the parts that are still there, and no part has a pulse that it
// didn't have itself before.
pub spec fn wakes_nothing(before: Network, after: Network) -> Bool {
  (every id, now in after.junctions {
    if keeps_junction(before.wiring, after.wiring, id) {
      was = before.junctions[id]
      now.rest_left >= was.rest_left and (now.recent.is_empty() or now.recent == was.recent)
    } else {
      now.recent.is_empty()
    }
  })
    and every id, each in after.nerves {
      every at, now in each.stretches {
        if keeps_nerve(before, after, id) and at < before.nerves[id].stretches.size {
          was = nerve.stretch_of(before.nerves[id], at, reverses_nerve(before, after, id))
          now.rest_left >= was.rest_left and (now.pulse is none or now.pulse == was.pulse)
        } else {
          now.pulse is none
        }
      }
    }
}

// Whether a junction is in both. Ids are used again, so it has to have begun with the same name
// too.
pub spec fn keeps_junction(before: Wiring, after: Wiring, id: Id) -> Bool {
  was = before.nodes.get(id) else return false
  now = after.nodes.get(id) else return false
  (now.renamed_from else now.name) == (was.renamed_from else was.name)
}

// Whether a nerve is in both, and joins the same two junctions, whichever way it runs.
pub spec fn keeps_nerve(before: Network, after: Network, id: Id) -> Bool {
  was = before.wiring.links.get(id) else return false
  now = after.wiring.links.get(id) else return false
  keeps_junction(before.wiring, after.wiring, was.from)
    and keeps_junction(before.wiring, after.wiring, was.to)
    and ((now.from == was.from and now.to == was.to) or reverses_nerve(before, after, id))
}

pub spec fn reverses_nerve(before: Network, after: Network, id: Id) -> Bool {
  was = before.wiring.links.get(id) else return false
  now = after.wiring.links.get(id) else return false
  now.from == was.to and now.to == was.from
}

pub spec fn is_fresh(network: Network) -> Bool {
  (every _, each in network.junctions { junction.is_fresh(each) })
    and every _, each in network.nerves { nerve.is_fresh(each) }
}

pub fn Network.new(take wiring: Wiring) -> Network {
  claim identical(result.wiring, wiring) and is_fresh(result)

  var junctions = Map<Id, Junction>(), nerves = Map<Id, Nerve>()
  for id, node in wiring.nodes { junctions[id] = Junction(node.trigger) }
  for id, link in wiring.links { nerves[id] = Nerve(link.crossing, link.rest) }
  Network { wiring, junctions, nerves }
}

// Changes the wiring without stopping the pulses in the parts that remain.
pub fn Network.rewire(edit self, take wiring: Wiring) {
  claim identical(@wiring, wiring) and carries_over(old self, self)

  // An edit elsewhere doesn't touch a nerve.
  claim every id, link in old @wiring.links {
    if wiring.links.get(id) == link and keeps_nerve(old self, self, id) {
      @nerves[id].stretches == (old @nerves)[id].stretches
    }
  }

  var junctions = Map<Id, Junction>(), nerves = Map<Id, Nerve>()
  for id, node in wiring.nodes {
    var junction = if @wiring.keeps_node(wiring, id) {
      @junctions[id]
    } else {
      Junction(node.trigger)
    }

    junction.retune(node.trigger)
    junctions[id] = junction
  }

  for id, link in wiring.links { nerves[id] = @nerve_for(wiring, id, link) }
  self = Network { wiring, junctions, nerves }
}

// The rules for an edit.
pub spec fn carries_over(before: Network, after: Network) -> Bool {
  (every id, now in after.junctions {
    if keeps_junction(before.wiring, after.wiring, id) {
      junction.carries_over(before.junctions[id], now)
    } else {
      junction.is_fresh(now)
    }
  })
    and every id, now in after.nerves {
      if keeps_nerve(before, after, id) {
        is_two_way = after.wiring.links[id].is_two_way
        nerve.carries_over(before.nerves[id], now, is_two_way, reverses_nerve(before, after, id))
      } else {
        nerve.is_fresh(now)
      }
    }
}

// What plays for one of `next`'s links.
fn Network.nerve_for(self, next: Wiring, id: Id, link: Link) -> Nerve {
  if not @wiring.keeps_link(next, id) { return Nerve(link.crossing, link.rest) }

  var kept = @nerves[id]
  if link.runs_against(@wiring.links[id]) { kept.reverse() }
  kept.retune(link.crossing, link.rest, link.is_two_way)
  kept
}

// `along` counts half stretches from the nerve's start.
pub type Place = at_junction(Id) | on_nerve(id: Id, along: Int)

pub data Loss { fate: Fate, place: Place }

// The pulses that `rewire` would have no place for. Their places are in the present wiring.
pub fn Network.losses_in_edit(self, wiring: Wiring) -> List<Loss> {
  var losses = List<Loss>()
  for id, nerve in @nerves {
    if not nerve.has_pulse() { continue }
    next = wiring.links.get(id).map(link => @nerve_for(wiring, id, link))
    is_reversed = wiring.links.get(id)?.runs_against(@wiring.links[id]) == true
    losses.extend(nerve.losses_in_edit(next, is_reversed).map(loss => on_nerve(id, loss)))
  }

  losses
}

fn on_nerve(id: Id, loss: nerve.Loss) -> Loss {
  Loss { fate: loss.fate, place: :on_nerve(id, loss.along) }
}

// What happened in one tick.
pub data Report { sounded: List<Id> = [], losses: List<Loss> = [] }

// Moves everything on by one tick. A tap is one more pulse for its junction.
pub fn Network.tick(edit self, taps: [Id]) -> Report {
  claim follows(old self, self, id => taps.count(tap => tap == id))

  // A junction sounds exactly once when it fires, and nothing else sounds.
  claim lists_each_firing_once(result.sounded, @junctions)

  // These two follow from the rules above, and spare a caller's proof from working them out. A tick
  // keeps every stretch, and a tap on a ready junction that needs no more makes it sound.
  claim every id, was in old @nerves {
    @nerves.has(id) and @nerves[id].stretches.size == was.stretches.size
  }

  claim every id, was in old @junctions {
    if was.rest_left == 0 and was.trigger.needs == 1 and taps.has(id) { result.sounded.has(id) }
  }

  var losses = List<Loss>()
  deliveries = @deliveries(taps)
  sounded = advance_junctions(edit @junctions, deliveries, edit losses)
  advance_nerves(edit @nerves, @wiring, sounded, edit losses)
  prove every id, junction in @junctions { sounded.has(id) == junction.has_fired }
  Report { sounded, losses }
}

// The rules for one tick of a network, in which each junction is tapped `taps_at` times.
pub spec fn follows(before: Network, after: Network, taps_at: fn(Id) -> Int) -> Bool {
  nerves_follow(before, after) and every id, was in before.junctions {
    junction.follows(was, after.junctions[id], taps_at(id) + pulses_for(before, id))
  }
}

spec fn nerves_follow(before: Network, after: Network) -> Bool {
  identical(after.wiring, before.wiring) and every id, link in before.wiring.links {
    launched = Incoming {
      from_start: after.junctions[link.from].has_fired,
      from_end: link.is_two_way and after.junctions[link.to].has_fired,
    }

    nerve.follows(before.nerves[id], after.nerves[id], launched)
  }
}

pub spec fn lists_each_firing_once(ids: [Id], junctions: Map<Id, Junction>) -> Bool {
  every id: Id {
    ids.count(other => other == id) == if junctions.get(id)?.has_fired == true { 1 } else { 0 }
  }
}

// How many pulses are about to leave all the nerves for one junction.
spec fn pulses_for(network: Network, id: Id) -> Int {
  claim result >= 0

  network.wiring.links.keys().sum(link_id => pulses_from(network, link_id, id))
}

// How many pulses are about to leave one nerve for one junction.
spec fn pulses_from(network: Network, link_id: Id, id: Id) -> Int {
  link = network.wiring.links.get(link_id) else return 0
  stretches = network.nerves[link_id].stretches
  (if link.to == id and stretches[link.crossing - 1].pulse == :forward { 1 } else { 0 })
    + (if link.from == id and stretches[0].pulse == :backward { 1 } else { 0 })
}

// The junction that each pulse reaches in the next tick.
fn Network.deliveries(self, taps: [Id]) -> List<Id> {
  claim every id: Id {
    result.count(other => other == id) == taps.count(tap => tap == id) + pulses_for(self, id)
  }

  var reached: List<Id> = taps
  link_ids = @wiring.links.keys()
  for at, link_id in link_ids {
    invariant every id: Id {
      reached.count(other => other == id)
        == taps.count(tap => tap == id) + link_ids[..at].sum(done => pulses_from(self, done, id))
    }

    if @nerves[link_id].reaches_end() { reached.push(@wiring.links[link_id].to) }
    if @nerves[link_id].reaches_start() { reached.push(@wiring.links[link_id].from) }
  }

  reached
}

// Returns the junctions that fired.
fn advance_junctions(
  edit junctions: Map<Id, Junction>,
  deliveries: [Id],
  edit losses: List<Loss>,
) -> List<Id> {
  claim every id: Id { junctions.has(id) == (old junctions).has(id) }
  claim every id, before in old junctions {
    junction.follows(before, junctions[id], deliveries.count(other => other == id))
  }

  claim lists_each_firing_once(result, junctions)

  var fired = List<Id>()
  for id, edit junction in junctions {
    invariant every any_id: Id {
      fired.count(other => other == any_id)
        == if not _rest.has(any_id) and junctions.get(any_id)?.has_fired == true { 1 } else { 0 }
    }

    arrivals = deliveries.count(other => other == id)
    if junction.is_resting() {
      for _ in 0..arrivals {
        losses.push(Loss { fate: :dropped, place: :at_junction(id) })
      }
    }

    junction.advance(arrivals)
    if junction.has_fired { fired.push(id) }
  }

  fired
}

fn launched_into(link: Link, fired: [Id]) -> Incoming {
  Incoming { from_start: fired.has(link.from), from_end: link.is_two_way and fired.has(link.to) }
}

fn advance_nerves(
  edit nerves: Map<Id, Nerve>,
  wiring: Wiring,
  fired: [Id],
  edit losses: List<Loss>,
) {
  proved require every id, _ in nerves { wiring.links.has(id) }
  claim every id: Id { nerves.has(id) == (old nerves).has(id) }
  claim every id, before in old nerves {
    nerve.follows(before, nerves[id], launched_into(wiring.links[id], fired))
  }

  for id, edit nerve in nerves {
    launched = launched_into(wiring.links[id], fired)
    losses.extend(nerve.losses(launched).map(loss => on_nerve(id, loss)))
    nerve.advance(launched)
  }
}

// The rules for a pinch, which does nothing if there's no such stretch.
pub spec fn is_pinched(before: Network, after: Network, pinched: Id, stretch: Size) -> Bool {
  identical(after.wiring, before.wiring)
    and identical(after.junctions, before.junctions)
    and every id, was in before.nerves {
      now = after.nerves[id]
      if id == pinched { nerve.is_pinched(was, now, stretch) } else { identical(now, was) }
    }
}

pub fn Network.pinch(edit self, id: Id, stretch: Size) {
  claim is_pinched(old self, self, id, stretch)

  if edit @nerves.get(id) is some(nerve) and stretch < nerve.stretches.size { nerve.pinch(stretch) }
}

pub fn Network.has_pulse(self) -> Bool { @nerves.any((_, nerve) => nerve.has_pulse()) }

// Whether a tick with no taps would change nothing that matters.
pub fn Network.is_still(self) -> Bool {
  claim result == is_settled(self)

  @nerves.all((_, nerve) => not nerve.stretches.any(stretch => stretch.is_resting()))
    and @junctions.all((_, junction) => not junction.is_resting() and junction.charge() == 0)
}

// No pulse is on its way or being held, and nothing is resting.
pub spec fn is_settled(network: Network) -> Bool {
  (every _, each in network.nerves { nerve.is_fresh(each) })
    and every _, each in network.junctions { each.rest_left == 0 and each.recent.sum() == 0 }
}

// Whatever ticks, pinches and edits come between, a stretch doesn't fire until it has sat out all
// of its rest. `history` is a network after each of those, and `is_tick` says which were ticks.
// `at` has the stretch's number at each step, since a reversed nerve is counted from its other end.
pub proof fn rests_through_edits(history: [Network], is_tick: [Bool], id: Id, at: [Size]) {
  require is_tick.size == history.size >= 1 and at.size == history.size
  require every step, network in history {
    network.nerves.has(id) and at[step] < network.nerves[id].stretches.size
  }

  require every step in 1..history.size {
    at[step]
      == if reverses_nerve(history[step - 1], history[step], id) {
        history[step - 1].nerves[id].stretches.size - 1 - at[step - 1]
      } else {
        at[step - 1]
      }
  }

  require every step in 1..history.size {
    (before, after) = (history[step - 1], history[step])
    if is_tick[step] {
      nerves_follow(before, after)
    } else {
      wakes_nothing(before, after) and keeps_nerve(before, after, id)
    }
  }

  claim every step in 1..history.size {
    if is_tick[step] and history[step].nerves[id].stretches[at[step]].pulse is not none {
      is_tick[1..step].count(it => it) >= history[0].nerves[id].stretches[at[0]].rest_left
    }
  }

  prove every step in 0..history.size {
    history[step].nerves[id].stretches[at[step]].rest_left + is_tick[1..step + 1].count(it => it)
      >= history[0].nerves[id].stretches[at[0]].rest_left
  }
}
