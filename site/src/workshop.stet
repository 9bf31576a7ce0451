// Changes to the wiring of the body that's on the stage.
import widgets/toasts
import ./bodies { Piece }
import ./drawing
import ./occasions
import ./player
import ./point { Point }
import ./tools
import ./undoing
import ./wiring { Id, Link, Node, Wiring }

// This makes no step to undo.
pub fn rewire(take next: Wiring) {
  occasions.make_way_for_wiring(next)
  player.rewire(next)
}

// Makes the body into this piece while it plays on, and makes no step either.
pub fn switch_to(take next: Piece) {
  rewire(next.wiring)
  player.set_habit(next.habit)
  player.set_tempo(next.tempo)
}

// Shows and plays a change that's still being made. Any number of these make one step to undo.
fn preview(take next: Wiring) {
  undoing.begin_preview()
  rewire(next)
}

pub fn preview_node(id: Id, take node: Node) {
  var next = player.wiring
  next.replace_node(id, node)
  preview(next)
}

pub fn preview_link(id: Id, link: Link) {
  var next = player.wiring
  next.replace_link(id, link)
  preview(next)
}

// Makes a change as a step of its own.
pub fn change(take next: Wiring) {
  undoing.end_preview()
  preview(next)
  undoing.end_preview()
}

pub fn remove_selection() {
  var next = player.wiring
  match tools.selection {
    :junction(id) => next.remove_node(id)
    :nerve(id) => next.remove_link(id)
    :nothing => {}
  }

  change(next)
}

fn say_full() {
  toasts.show("This body is full. Remove something with Tune to make room.", kind: :warning)
}

// Adds a junction, and makes it the start of the next nerve.
pub fn draw_junction(point: Point) {
  var next = player.wiring
  id = drawing.add_junction(edit next, point) else return say_full()
  change(next)
  tools.set_anchor(id)
  tools.select(:junction(id))
}

pub type Ending = existing(Id) | fresh(Point)

// Draws a nerve from the anchor.
pub fn draw_nerve(ending: Ending, stroke: [Point]) {
  from = tools.anchor else return
  tools.set_anchor(none)
  if ending == :existing(from) { return }

  var next = player.wiring
  to = match ending {
    :existing(id) => id
    :fresh(point) => drawing.add_junction(edit next, point) else return say_full()
  }

  id = drawing.add_nerve(edit next, from, to, stroke) else return say_full()
  change(next)
  tools.select(:nerve(id))
}
