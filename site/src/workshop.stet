// Changes to the wiring, which can all be undone, and the tool and the selection that make them.
import extra/undo
import widgets/toasts
import ./drawing
import ./player
import ./point { Point }
import ./wiring { Id, Link, Node, Wiring }

pub table Tool | label: Str {
  tap          | "Tap"
  draw         | "Draw"
  tune         | "Tune"
}

pub type Selection = junction(Id) | nerve(Id) | nothing

pub var tool = Tool.tap
pub var selection = Selection.nothing

// The junction that the next nerve will start from.
pub var anchor: Id? = none

var history = undo.History<Wiring>.new(max_steps: 200)

// How the wiring was before the drag or the slide that's under way.
var before_preview: Wiring? = none

pub live plan = player.show.network.wiring
pub live can_undo = @history.can_undo()
pub live can_redo = @history.can_redo()

// Ids are used again, so nothing may go on pointing at a part that has gone.
fn apply(take next: Wiring) {
  is_gone = match @selection {
    :junction(id) => not next.nodes.has(id)
    :nerve(id) => not next.links.has(id)
    :nothing => false
  }

  if is_gone { @selection = :nothing }
  if @anchor is some(id) and not next.nodes.has(id) { @anchor = none }
  player.rewire(next)
}

// Shows and plays a change that's still being made. Any number of these make one step to undo.
fn preview(take next: Wiring) {
  if @before_preview is none { @before_preview = @plan }
  apply(next)
}

pub fn preview_node(id: Id, take node: Node) {
  var next = @plan
  next.replace_node(id, node)
  preview(next)
}

pub fn preview_link(id: Id, link: Link) {
  var next = @plan
  next.replace_link(id, link)
  preview(next)
}

pub fn abandon_preview() {
  if @before_preview.take() is some(before) { apply(before) }
}

pub fn commit() {
  before = @before_preview.take() else return
  if before != @plan { @history.record(before) }
}

pub fn change(take next: Wiring) {
  commit()
  preview(next)
  commit()
}

pub fn undo_step() {
  commit()
  var next = @plan
  if @history.undo(edit next) { apply(next) }
}

pub fn redo_step() {
  commit()
  var next = @plan
  if @history.redo(edit next) { apply(next) }
}

// Forgets all about the wiring that was being worked on.
pub fn start_afresh() {
  @history.clear()
  @before_preview = none
  @selection = :nothing
  @anchor = none
}

pub fn pick_tool(chosen: Tool) {
  @tool = chosen
  @anchor = none
}

pub fn select(chosen: Selection) {
  commit()
  @selection = chosen
}

pub fn is_tuning(part: Selection) -> Bool { @tool == :tune and @selection == part }

pub fn remove_selection() {
  var next = @plan
  match @selection {
    :junction(id) => next.remove_node(id)
    :nerve(id) => next.remove_link(id)
    :nothing => {}
  }

  change(next)
}

pub fn set_anchor(junction: Id?) { @anchor = junction }

fn say_full() {
  toasts.show("This body is full. Remove something with Tune to make room.", kind: :warning)
}

// Adds a junction, and makes it the start of the next nerve.
pub fn draw_junction(point: Point) {
  var next = @plan
  id = drawing.add_junction(edit next, point) else return say_full()
  change(next)
  @anchor = id
  @selection = :junction(id)
}

pub type Ending = existing(Id) | fresh(Point)

// Draws a nerve from the anchor.
pub fn draw_nerve(ending: Ending, stroke: [Point]) {
  from = @anchor.take() else return
  if ending == :existing(from) { return }

  var next = @plan
  to = match ending {
    :existing(id) => id
    :fresh(point) => drawing.add_junction(edit next, point) else return say_full()
  }

  id = drawing.add_nerve(edit next, from, to, stroke) else return say_full()
  change(next)
  @selection = :nerve(id)
}
