// A short way to write a wiring by hand, with junctions known by their names. It's only used for
// constants, so a misspelled name stops the build.
import ./junction { Needed, Span, Trigger }
import ./nerve { Crossing, Rest }
import ./point { Across, Down, Spot }
import ./voice { Note, Sound, Voice }
import ./wiring { Bend, Id, Link, Node, Twitch, Wiring }

pub type Sketch { pub readonly wiring: Wiring }

pub fn Sketch.new() -> Sketch { Sketch { wiring: Wiring() } }

pub fn id_named(wiring: Wiring, name: Str) -> Id {
  for id, node in wiring.nodes {
    if node.name == name { return id }
  }

  panic("no junction is called {name}")
}

pub fn Sketch.junction(edit self, name: Str, x: Across, y: Down, voice: Voice, note: Note = 5) {
  id = @wiring.add_node(Spot { x, y }, Sound { voice, note }) else panic("the wiring is full")
  @wiring.replace_node(id, Node { ..@wiring.nodes[id], name })
}

pub fn Sketch.sound(edit self, name: Str, voice: Voice, note: Note) {
  id = id_named(@wiring, name)
  @wiring.replace_node(id, Node { ..@wiring.nodes[id], sound: Sound { voice, note } })
}

pub fn Sketch.trigger(edit self, name: Str, needs: Needed = 1, window: Span = 2, rest: Rest = 1) {
  id = id_named(@wiring, name)
  @wiring.replace_node(id, Node { ..@wiring.nodes[id], trigger: Trigger { needs, window, rest } })
}

pub fn Sketch.twitch(edit self, name: Str, twitch: Twitch) {
  id = id_named(@wiring, name)
  @wiring.replace_node(id, Node { ..@wiring.nodes[id], twitch })
}

pub fn Sketch.nerve(
  edit self,
  start: Str,
  end: Str,
  crossing: Crossing,
  rest: Rest = 1,
  bend: Bend = 0,
  is_two_way: Bool = false,
) {
  link = Link {
    from: id_named(@wiring, start),
    to: id_named(@wiring, end),
    crossing,
    rest,
    bend,
    is_two_way,
  }

  _ = @wiring.add_link(link) else panic("the wiring is full")
}
