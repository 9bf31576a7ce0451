// Changes to the wiring, which can all be undone, and the tool and the selection that make them.
import extra/undo
import widgets/toasts
import ./bodies { Piece }
import ./drawing
import ./player
import ./point { Point }
import ./wiring { Id, Link, Node, Wiring }

pub table Tool | label: Str {
  tap          | "Tap"
  draw         | "Draw"
  tune         | "Tune"
}

pub type Selection = junction(Id) | nerve(Id) | nothing

pub var tool = Tool.tap
pub var selection = Selection.nothing

// The junction that the next nerve will start from.
pub var anchor: Id? = none

// A new edition begins whenever the whole piece is replaced. That's the only step that changes the
// tempo, so undoing any other leaves the tempo where she has put it.
data Version { piece: Piece, edition: Int }

var edition = 0
var history = undo.History<Version>.new(max_steps: 200)

// How the wiring was before the drag or the slide that's under way.
var before_preview: Wiring? = none

// Only Tune can finish a preview, so one that outlived it would be no step, and could be abandoned.
tested claim @before_preview is none or @tool == :tune

pub live plan = player.show.network.wiring
pub live piece = Piece { wiring: @plan, tempo: player.tempo }
pub live can_undo = @history.can_undo()
pub live can_redo = @history.can_redo()

// Ids are used again, so nothing may go on pointing at a part that has gone.
fn apply(take next: Wiring) {
  is_gone = match @selection {
    :junction(id) => not @plan.keeps_node(next, id)
    :nerve(id) => not @plan.keeps_link(next, id)
    :nothing => false
  }

  if is_gone { @selection = :nothing }
  if @anchor is some(id) and not @plan.keeps_node(next, id) { @anchor = none }
  player.rewire(next)
}

// Shows and plays a change that's still being made. Any number of these make one step to undo.
fn preview(take next: Wiring) {
  if @before_preview is none { @before_preview = @plan }
  apply(next)
}

pub fn preview_node(id: Id, take node: Node) {
  var next = @plan
  next.replace_node(id, node)
  preview(next)
}

pub fn preview_link(id: Id, link: Link) {
  var next = @plan
  next.replace_link(id, link)
  preview(next)
}

pub fn abandon_preview() {
  if @before_preview.take() is some(before) { apply(before) }
}

fn version_with(take wiring: Wiring) -> Version {
  Version { piece: Piece { wiring, tempo: player.tempo }, edition: @edition }
}

fn go_to(take version: Version) {
  if version.edition != @edition { player.set_tempo(version.piece.tempo) }
  @edition = version.edition
  apply(version.piece.wiring)
}

pub fn commit() {
  before = @before_preview.take() else return
  if before != @plan { @history.record(version_with(before)) }
}

fn change(take next: Wiring) {
  commit()
  preview(next)
  commit()
}

// Replaces the wiring and the tempo, as one step.
pub fn replace_piece(take next: Piece) {
  commit()
  if next == @piece { return }

  @history.record(version_with(@plan))
  go_to(Version { piece: next, edition: @edition + 1 })
}

pub fn undo_step() {
  commit()
  var next = version_with(@plan)
  if @history.undo(edit next) { go_to(next) }
}

pub fn redo_step() {
  commit()
  var next = version_with(@plan)
  if @history.redo(edit next) { go_to(next) }
}

// Forgets all about the wiring that was being worked on.
pub fn start_afresh() {
  @history.clear()
  @before_preview = none
  @selection = :nothing
  @anchor = none
}

// A slider that goes away while it's held never says that its slide is over.
pub fn pick_tool(chosen: Tool) {
  commit()
  @tool = chosen
  @anchor = none
}

pub fn select(chosen: Selection) {
  commit()
  @selection = chosen
}

pub fn is_tuning(part: Selection) -> Bool { @tool == :tune and @selection == part }

pub fn remove_selection() {
  var next = @plan
  match @selection {
    :junction(id) => next.remove_node(id)
    :nerve(id) => next.remove_link(id)
    :nothing => {}
  }

  change(next)
}

pub fn set_anchor(junction: Id?) { @anchor = junction }

fn say_full() {
  toasts.show("This body is full. Remove something with Tune to make room.", kind: :warning)
}

// Adds a junction, and makes it the start of the next nerve.
pub fn draw_junction(point: Point) {
  var next = @plan
  id = drawing.add_junction(edit next, point) else return say_full()
  change(next)
  @anchor = id
  @selection = :junction(id)
}

pub type Ending = existing(Id) | fresh(Point)

// Draws a nerve from the anchor.
pub fn draw_nerve(ending: Ending, stroke: [Point]) {
  from = @anchor.take() else return
  if ending == :existing(from) { return }

  var next = @plan
  to = match ending {
    :existing(id) => id
    :fresh(point) => drawing.add_junction(edit next, point) else return say_full()
  }

  id = drawing.add_nerve(edit next, from, to, stroke) else return say_full()
  change(next)
  @selection = :nerve(id)
}
