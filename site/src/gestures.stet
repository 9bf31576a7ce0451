// What pointers do on the picture, with each of the tools.
import ./player
import ./point { Point }
import ./target
import ./wiring { Id }
import ./workshop { Ending }

// A press that moves less than this is a click.
const click_slack = 8.0

// `was_anchored` tells a second click on a junction, which lets go of it, from the first.
pub type Drag = drawing(was_anchored: Bool)

// Any number of pointers can drum, but only one at a time can change the wiring.
data Grip { pointer: Int, drag: Drag, stroke: List<Point> }

// The junction that each drumming pointer is holding down.
var pressed = Map<Int, Id>()
var grip: Grip? = none

pub var hover: Point? = none
pub live stroke: List<Point> = @grip?.stroke else []

pub fn begin(pointer: Int, point: Point) {
  @hover = point
  match workshop.tool {
    :tap => touch(pointer, point)
    :draw => if @grip is none { begin_drawing(pointer, point) }
    :tune => {}
  }
}

pub fn move(pointer: Int, point: Point) {
  if @pressed.has(pointer) { return strum(pointer, point) }
  if @grip is none { @hover = point }
  if edit @grip is some(held) and held.pointer == pointer {
    held.stroke.push(point)
    @hover = point
  }
}

pub fn end(pointer: Int, point: Point) {
  release(pointer)
  held = take_grip(pointer) else return
  match held.drag {
    :drawing(was_anchored) => end_drawing(held, point, was_anchored)
  }
}

// The browser has taken the pointer away, so whatever it had begun comes to nothing.
pub fn cancel(pointer: Int) {
  release(pointer)
  if @grip?.pointer == pointer { put_down() }
}

pub fn leave() { @hover = none }

// Gives up the nerve that's being drawn.
pub fn put_down() {
  @grip = none
  workshop.set_anchor(none)
}

// What Enter does on a junction that has the focus.
pub fn activate(junction: Id) {
  match workshop.tool {
    :tap => player.tap(junction)
    :draw if workshop.anchor is none => workshop.set_anchor(junction)
    :draw => workshop.draw_nerve(:existing(junction), [])
    :tune => {}
  }
}

fn take_grip(pointer: Int) -> Grip? {
  if @grip?.pointer == pointer { @grip.take() } else { none }
}

fn Grip.has_moved(self) -> Bool {
  @stroke.any(point => point.distance_to(@stroke[0]) > click_slack)
}

fn touch(pointer: Int, point: Point) {
  match target.at(workshop.plan, point) {
    :junction(id) => press(pointer, id)
    :nerve(id, stretch) => player.pinch(id, stretch)
    :nothing => {}
  }
}

fn press(pointer: Int, junction: Id) {
  @pressed[pointer] = junction
  player.press(:pointer(pointer), junction)
}

// Sliding from one junction to the next taps each of them.
fn strum(pointer: Int, point: Point) {
  under = target.junction_at(workshop.plan, point) else return
  if @pressed.get(pointer) != under { press(pointer, under) }
}

fn release(pointer: Int) {
  @pressed.swap_remove(pointer)
  player.release(:pointer(pointer))
}

// A nerve is drawn by dragging from its start to its end, or by clicking one and then the other.
fn begin_drawing(pointer: Int, point: Point) {
  @grip = Grip { pointer, drag: :drawing(workshop.anchor is not none), stroke: [point] }
  if workshop.anchor is none { anchor_at(point) }
}

fn anchor_at(point: Point) {
  if target.junction_at(workshop.plan, point) is some(id) {
    workshop.set_anchor(id)
  } else {
    workshop.draw_junction(point)
  }
}

fn end_drawing(held: Grip, point: Point, was_anchored: Bool) {
  if not was_anchored and not held.has_moved() { return }
  if not point.is_in_picture() { return workshop.set_anchor(none) }

  under = target.junction_at(workshop.plan, point)
  workshop.draw_nerve(under.map(id => Ending.existing(id)) else :fresh(point), held.stroke)
}
