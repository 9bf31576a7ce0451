// The plan of a nervous system, which is what a person draws and what gets saved. Each node is the
// plan of a junction, and each link is the plan of a nerve.
import json { Json }
import ./anatomy { Part, part_count }
import ./junction { Trigger }
import ./naming { appearance }
import ./nerve { Crossing, Rest }
import ./network
import ./point { Spot }
import ./voice { Sound }

// A wiring has at most this many nodes and this many links, which keeps the page quick.
pub const capacity = 160

pub const slowest_twitch = 32
pub const widest_bend = 300

// She can give a junction a name of this many code points, each of which takes up to four bytes.
pub const longest_name = 20

pub type Id = Int where 0 <= it < capacity
pub type Name = Text where 1 <= it.size <= 4 * longest_name

// A junction that twitches taps itself once in this many ticks. With 0 it never does.
pub type Twitch = Int where 0 <= it <= slowest_twitch

// How far the middle of a nerve is from the straight line, toward the right of its way.
pub type Bend = Int where -widest_bend <= it <= widest_bend

pub data Node is Json {
  name: Name,
  at: Spot,
  sound: Sound,
  trigger: Trigger = Trigger {},
  twitch: Twitch = 0,
  // The name that it began with, while it has another.
  renamed_from: Name? = none,
}

pub fn Node.first_name(self) -> Str { @renamed_from else @name }

// Why a junction can't have a name. A finger, a toe and the brain are fixed.
pub type Refusal = fixed | empty | too_long | taken

// A pulse can always go from `from` to `to`, and can go back only if the link is two-way.
pub data Link {
  from: Id,
  to: Id,
  crossing: Crossing = 1,
  rest: Rest = 1,
  is_two_way: Bool = false,
  bend: Bend = 0,
} where from != to

pub Link is Json

pub fn Link.touches(self, node: Id) -> Bool { @from == node or @to == node }

pub fn Link.arrow(self) -> Str {
  if @is_two_way { "↔" } else { "→" }
}

pub fn Link.reversed(self) -> Link { Link { ..self, from: @to, to: @from, bend: -@bend } }

pub fn Link.runs_against(self, other: Link) -> Bool { @from == other.to and @to == other.from }

pub type Wiring { pub readonly nodes: Map<Id, Node>, pub readonly links: Map<Id, Link> }
  // No nerve dangles, and the body never loses a finger, a toe or its brain.
  claim every _, link in @links { @nodes.has(link.from) and @nodes.has(link.to) }
  claim every id in 0..part_count { @nodes.has(id) }

pub Wiring is Json

// A body with no nerves at all.
pub fn Wiring.new() -> Wiring {
  var nodes = Map<Id, Node>()
  for id in 0..part_count {
    part = Part.all[id]
    nodes[id] = Node { name: part.label, at: part.spot(), sound: first_sound(part) }
  }

  Wiring { nodes, links: Map() }
}

// The fingers play a rising scale from left to right, and so do the toes.
fn first_sound(part: Part) -> Sound {
  match part.id() {
    0..=7 => Sound { voice: :plink, note: part.id() + 2 }
    8..=15 => Sound { voice: :knock, note: part.id() - 7 }
    else => Sound { voice: :slap }
  }
}

fn free_id<T>(taken: Map<Id, T>) -> Id? {
  for id in 0..capacity {
    if not taken.has(id) { return id }
  }

  none
}

// Whether any junction but this one has a name that looks the same.
fn Wiring.has_twin(self, id: Id, name: Str) -> Bool {
  seen = appearance(name)
  @nodes.any((other, node) => other != id and appearance(node.name) == seen)
}

// Two junctions have names that look the same only if they both had them before, as they can in an
// older body, or a link that was written by hand.
spec fn keeps_names_apart(before: Wiring, after: Wiring) -> Bool {
  every id, node in after.nodes {
    every other_id, other in after.nodes {
      id == other_id
        or appearance(node.name) != appearance(other.name)
        or before.nodes.get(id)?.name == node.name
    }
  }
}

// Returns none if there's no room for it.
pub fn Wiring.add_node(edit self, at: Spot, sound: Sound) -> Id? {
  claim @links == old @links
  claim every id, node in old @nodes { @nodes.get(id) == node }
  claim (result is none) == every id: Id { (old @nodes).has(id) }
  claim every id: Id { @nodes.has(id) == ((old @nodes).has(id) or result == id) }
  claim keeps_names_apart(old self, self)

  id = try free_id(@nodes)
  var number = id + 1
  while @has_twin(id, "Junction {number}") { number += 1 }
  @nodes[id] = Node { name: "Junction {number}", at, sound }
  id
}

pub fn Wiring.rename_node(edit self, id: Id, name: Str) {
  require @nodes.has(id)
  spec was = (old @nodes)[id]
  spec is_free = every other_id, other in old @nodes {
    other_id == id or appearance(other.name) != appearance(name)
  }

  spec is_fit = 1 <= name.char_count() <= 20 and appearance(name) != ""
  claim succeeds == (id >= part_count and (name == was.name or (is_fit and is_free)))
  claim if fails or name == was.name { identical(self, old self) }
  claim if succeeds { @nodes[id].name == name }
  claim keeps_names_apart(old self, self)

  // Only its name changes, and it's still the same junction, so it loses no pulse or tap.
  claim @links == old @links
  claim every other: Id { other == id or @nodes.get(other) == (old @nodes).get(other) }
  claim Node { ..@nodes[id], name: was.name, renamed_from: was.renamed_from } == was
  claim every other, _ in old @nodes { network.keeps_junction(old self, self, other) }

  if id < part_count { fail Refusal.fixed }
  node = @nodes[id]
  if name == node.name { return }
  if appearance(name).is_empty() { fail Refusal.empty }
  if name.char_count() > longest_name { fail Refusal.too_long }
  if @has_twin(id, name) { fail Refusal.taken }

  first = node.first_name()
  @nodes[id] = Node { ..node, name, renamed_from: if name == first { none } else { first } }
}

// Returns none if there's no room for it, or if one of its ends isn't there.
pub fn Wiring.add_link(edit self, link: Link) -> Id? {
  claim @nodes == old @nodes
  claim every id, other in old @links { @links.get(id) == other }
  claim if result is some(id) { @links.get(id) == link }
  claim every id: Id { @links.has(id) == ((old @links).has(id) or result == id) }
  claim if @nodes.has(link.from) and @nodes.has(link.to) {
    (result is none) == every id: Id { (old @links).has(id) }
  }

  if not @nodes.has(link.from) or not @nodes.has(link.to) { return none }
  id = try free_id(@links)
  @links[id] = link
  id
}

pub fn Wiring.replace_node(edit self, id: Id, take node: Node) {
  claim @links == old @links
  claim every other: Id {
    was = (old @nodes).get(other)
    @nodes.get(other) == if other == id and was is not none { some(node) } else { was }
  }

  if @nodes.has(id) { @nodes[id] = node }
}

pub fn Wiring.replace_link(edit self, id: Id, link: Link) {
  claim @nodes == old @nodes
  claim every other: Id { other == id or @links.get(other) == (old @links).get(other) }
  claim if (old @links).has(id) and @nodes.has(link.from) and @nodes.has(link.to) {
    @links.get(id) == link
  }

  if @links.has(id) and @nodes.has(link.from) and @nodes.has(link.to) { @links[id] = link }
}

// Its links go with it, and no others do. A finger, a toe or the brain stays.
pub fn Wiring.remove_node(edit self, id: Id) {
  claim id < part_count or not @nodes.has(id)
  claim every other, node in old @nodes { other == id or @nodes.get(other) == node }
  claim every other, link in old @links {
    link.from == id or link.to == id or @links.get(other) == link
  }

  claim id >= part_count or identical(self, old self)

  if id < part_count { return }
  @links.retain((_, link) => not link.touches(id))
  @nodes.retain((other, _) => other != id)
}

pub fn Wiring.remove_link(edit self, id: Id) {
  claim @nodes == old @nodes and not @links.has(id)
  claim every other: Id { other == id or @links.get(other) == (old @links).get(other) }

  @links.retain((other, _) => other != id)
}

// Ids are used again, so after Reset or Undo, the node with this one may be a different node.
pub fn Wiring.keeps_node(self, next: Wiring, id: Id) -> Bool {
  @nodes.get(id) is some(node) and next.nodes.get(id)?.first_name() == node.first_name()
}

// A link is the same one only if it joins the same two nodes, whichever way it runs.
pub fn Wiring.keeps_link(self, next: Wiring, id: Id) -> Bool {
  was = @links.get(id) else return false
  now = next.links.get(id) else return false
  [was.from, was.to].all(end => now.touches(end) and @keeps_node(next, end))
}

pub fn Wiring.has_twitches(self) -> Bool { @nodes.any((_, node) => node.twitch > 0) }

pub fn Wiring.name_of(self, link: Link) -> Text {
  "{@nodes[link.from].name} {link.arrow()} {@nodes[link.to].name}"
}
