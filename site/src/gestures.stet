// What pointers do on the picture, with each of the tools.
import ./anatomy { part_count }
import ./curve
import ./drawing
import ./player
import ./point { Point, picture_height, picture_width }
import ./target
import ./tools
import ./undoing
import ./wiring { Bend, Id, Link, Node, widest_bend }
import ./workshop { Ending }

// A press that moves less than this is a click.
const click_slack = 8.0

// The second of two clicks can slip by this many of the screen's pixels.
const slip_pixels = 10.0

const nudge_length = 20.0

// A press in Draw is `ending` a nerve whose start was already picked, until it's plainly a drag.
type Drag = drawing | ending(slack: F64) | moving(junction: Id) | bending(nerve: Id, from: Bend)

// Any number of pointers can drum, but only one at a time can change the wiring.
data Grip { pointer: Int, drag: Drag, stroke: List<Point> }

// The junction that each drumming pointer is holding down.
var pressed = Map<Int, Id>()
var grip: Grip? = none

// Where a nerve was last pinched, and a count that tells one pinch from the next.
pub data Pinch { at: Point, number: Int }

pub var last_pinch: Pinch? = none
pub var hover: Point? = none
pub live stroke: List<Point> = @grip?.stroke else []

// One of the screen's pixels covers `pixel_size` of the picture.
pub fn begin(pointer: Int, point: Point, pixel_size: F64, at_ms: F64) {
  @hover = point
  match tools.tool {
    :tap => touch(pointer, point, at_ms)
    :draw => if @grip is none { begin_drawing(pointer, point, pixel_size) }
    :tune => if @grip is none { begin_tuning(pointer, point) }
  }
}

pub fn move(pointer: Int, point: Point, at_ms: F64) {
  if @pressed.has(pointer) { return strum(pointer, point, at_ms) }
  if @grip is some(other) and other.pointer != pointer { return }

  @hover = point
  if edit @grip is some(held) { held.stroke.push(point) }
  if @grip is some(held) and held.has_moved() {
    match held.drag {
      :moving(junction) => move_junction(junction, point)
      :bending(nerve, from) => bend_nerve(nerve, from, held.stroke[0], point)
      :ending(slack) => if has_left(held.stroke[0], point, slack) {
        draw_from(pointer, held.stroke)
      }
      :drawing => {}
    }
  }
}

pub fn end(pointer: Int, point: Point) {
  release(pointer)
  held = take_grip(pointer) else return
  match held.drag {
    :drawing => if held.has_moved() { end_drawing(held, point) }
    :ending(_) => end_drawing(held, point)
    :moving(_) | :bending(_, _) => undoing.end_preview()
  }
}

// The browser has taken the pointer away, so its drag comes to nothing. A junction that its press
// made stays, as it would after a click.
pub fn cancel(pointer: Int) {
  release(pointer)
  if @grip?.pointer == pointer { put_down() }
}

pub fn leave() { @hover = none }

// Gives up the nerve that's being drawn, or puts back what's being dragged.
pub fn put_down() {
  if @grip.take() is not none { undoing.abandon_preview() }
  tools.set_anchor(none)
}

// What Enter does on a junction that has the focus.
pub fn activate(junction: Id, at_ms: F64) {
  match tools.tool {
    :tap => player.tap(junction, at_ms)
    :draw if tools.anchor is none => tools.set_anchor(junction)
    :draw => workshop.draw_nerve(:existing(junction), [])
    :tune => tools.select(:junction(junction))
  }
}

// What a click on an empty place does in Draw, for someone who has no pointer.
pub fn draw_afresh() {
  if tools.anchor is some(id) {
    start = player.wiring.nodes[id].at.point()
    workshop.draw_nerve(:fresh(drawing.clear_place(player.wiring, start)), [])
  } else {
    middle = Point { x: F64(picture_width / 2), y: F64(picture_height / 2) }
    workshop.draw_junction(drawing.clear_place(player.wiring, middle))
  }
}

// What a short drag of the selection does in Tune, for someone who has no pointer.
pub fn nudge(right: Int, down: Int) {
  match tools.selection {
    :junction(id) if id >= part_count =>
      move_junction(id, nudged(player.wiring.nodes[id].at.point(), right, down))
    :nerve(id) => {
      link = copy player.wiring.links[id]
      start = player.wiring.nodes[link.from].at.point()
      bend_nerve(id, link.bend, start, nudged(start, right, down))
    }
    else => {}
  }

  undoing.end_preview()
}

fn nudged(point: Point, right: Int, down: Int) -> Point {
  Point { x: point.x + nudge_length * F64(right), y: point.y + nudge_length * F64(down) }
}

fn take_grip(pointer: Int) -> Grip? {
  if @grip?.pointer == pointer { @grip.take() } else { none }
}

fn Grip.has_moved(self) -> Bool {
  @stroke.any(point => point.distance_to(@stroke[0]) > click_slack)
}

fn touch(pointer: Int, point: Point, at_ms: F64) {
  match target.at(player.wiring, point) {
    :junction(id) => press(pointer, id, at_ms)
    :nerve(id, stretch) => {
      player.pinch(id, stretch)
      @last_pinch = Pinch { at: point, number: (@last_pinch?.number else 0) + 1 }
    }
    :nothing => {}
  }
}

fn press(pointer: Int, junction: Id, at_ms: F64) {
  @pressed[pointer] = junction
  player.press(:pointer(pointer), junction, at_ms)
}

// Sliding from one junction to the next taps each of them.
fn strum(pointer: Int, point: Point, at_ms: F64) {
  under = target.junction_at(player.wiring, point) else return
  if @pressed.get(pointer) != under { press(pointer, under, at_ms) }
}

fn release(pointer: Int) {
  @pressed.swap_remove(pointer)
  player.release(:pointer(pointer))
}

// A nerve is drawn by dragging from its start to its end, or by clicking one and then the other.
fn begin_drawing(pointer: Int, point: Point, pixel_size: F64) {
  if tools.anchor is none { return draw_from(pointer, [point]) }
  @grip = Grip { pointer, drag: :ending(slip_pixels * pixel_size), stroke: [point] }
}

// A pointer that's still on the junction that it pressed has only slipped, however far.
fn has_left(start: Point, point: Point, slack: F64) -> Bool {
  junction = target.junction_at(player.wiring, start)
  point.distance_to(start) > slack
    and (junction is none or junction != target.junction_at(player.wiring, point))
}

// Starts a nerve where the pointer's path began, whatever was picked before.
fn draw_from(pointer: Int, take path: List<Point>) {
  tools.set_anchor(target.junction_at(player.wiring, path[0]))
  if tools.anchor is none { workshop.draw_junction(path[0]) }
  @grip = Grip { pointer, drag: :drawing, stroke: path }
}

fn end_drawing(held: Grip, point: Point) {
  if not point.is_in_picture() { return tools.set_anchor(none) }

  under = target.junction_at(player.wiring, point)
  workshop.draw_nerve(under.map(id => Ending.existing(id)) else :fresh(point), held.stroke)
}

fn begin_tuning(pointer: Int, point: Point) {
  match target.at(player.wiring, point) {
    :junction(id) => {
      tools.select(:junction(id))
      if id >= part_count { @grip = Grip { pointer, drag: :moving(id), stroke: [point] } }
    }
    :nerve(id, _) => {
      tools.select(:nerve(id))
      @grip = Grip { pointer, drag: :bending(id, player.wiring.links[id].bend), stroke: [point] }
    }
    :nothing => tools.select(:nothing)
  }
}

fn move_junction(id: Id, point: Point) {
  node = player.wiring.nodes.get(id) else return
  workshop.preview_node(id, Node { ..node, at: point.nearest_spot() })
}

// The nerve's middle moves as far to the side as the pointer has, wherever it was grabbed.
fn bend_nerve(id: Id, from: Bend, grabbed: Point, point: Point) {
  link = player.wiring.links.get(id) else return
  line = curve.of_link(player.wiring, link)
  moved = curve.bend_toward(line.start, line.end, point)
    - curve.bend_toward(line.start, line.end, grabbed)
  workshop.preview_link(id, Link { ..link, bend: (from + moved).clamp(-widest_bend, widest_bend) })
}
