// Changes to the wiring and the habit, which can all be undone, and the tool and the selection that
// make them.
import widgets/toasts
import ./bodies { Piece }
import ./drawing
import ./habit { Bars, Habit }
import ./history { History }
import ./naming
import ./player
import ./point { Point }
import ./wiring { Id, Link, Node, Wiring }

pub table Tool | label: Str {
  tap          | "Tap"
  draw         | "Draw"
  tune         | "Tune"
}

pub type Selection = junction(Id) | nerve(Id) | nothing

pub var tool = Tool.tap
pub var selection = Selection.nothing

// The junction that the next nerve will start from.
pub var anchor: Id? = none

// What's in the Name field, from her first change to it until that's taken or given up.
pub var typed_name: Text? = none

// It's for the junction that's being tuned, and mustn't be left over for another.
tested claim @typed_name is none or (@tool == :tune and @selection is :junction(_))

// A new edition begins whenever the whole piece is replaced. That's the only step that changes the
// tempo, so undoing any other leaves the tempo where she has put it.
data Version { piece: Piece, edition: Int }

const most_steps = 200

var edition = 0
var steps = History<Version>.new(most_steps)

// How the piece was before the drag or the slide that's under way.
var before_preview: Piece? = none

// Only Tune can finish a preview, so one that outlived it would be no step, and could be abandoned.
tested claim @before_preview is none or @tool == :tune

// How the habit was before the latest take. Hush and Repeat can end a take too, so it only goes
// into the history when `end_take` is called, which is before any other step.
var before_take: Habit? = none

tested claim @before_take is not none or not player.show.looper.is_listening()
tested claim @before_take is none or @before_preview is none

// The junctions whose rows she has emptied by switching a cell. Those stay in the grid, so that the
// next row doesn't move up under her pointer, but they're no part of the habit.
pub var emptied_rows: List<Id> = []

tested claim @emptied_rows.all(id => player.wiring.nodes.has(id))

live has_take = @before_take is some(before) and before != player.habit
pub live can_undo = @has_take or @steps.can_undo()
pub live can_redo = not @has_take and @steps.can_redo()

// Ids are used again, so nothing may go on pointing at a part that has gone.
fn apply(take next: Wiring) {
  is_gone = match @selection {
    :junction(id) => not player.wiring.keeps_node(next, id)
    :nerve(id) => not player.wiring.keeps_link(next, id)
    :nothing => false
  }

  if is_gone { (@selection, @typed_name) = (:nothing, none) }
  if @anchor is some(id) and not player.wiring.keeps_node(next, id) { @anchor = none }
  @emptied_rows = @emptied_rows.filter(id => player.wiring.keeps_node(next, id))
  player.rewire(next)
}

// Shows and plays a change that's still being made. Any number of these make one step to undo.
fn preview(take next: Wiring) {
  end_take()
  if @before_preview is none { @before_preview = player.piece }
  apply(next)
}

pub fn preview_node(id: Id, take node: Node) {
  var next = player.wiring
  next.replace_node(id, node)
  preview(next)
}

pub fn preview_link(id: Id, link: Link) {
  var next = player.wiring
  next.replace_link(id, link)
  preview(next)
}

pub fn abandon_preview() {
  if @before_preview.take() is some(before) { apply(before.wiring) }
}

fn version_of(take kept: Piece) -> Version { Version { piece: kept, edition: @edition } }

fn go_to(take version: Version) {
  if version.edition != @edition {
    player.set_tempo(version.piece.tempo)
    @emptied_rows = []
  }

  @edition = version.edition
  apply(version.piece.wiring)
  player.set_habit(version.piece.habit)
}

pub fn commit() {
  before = @before_preview.take() else return
  if before.wiring != player.wiring { @steps.record(version_of(before)) }
}

fn end_take() {
  before = @before_take.take() else return
  player.stop_recording()
  if before != player.habit {
    @steps.record(version_of(Piece { ..player.piece, habit: before }))
  }
}

// Whatever is under way becomes a step of its own.
fn finish() {
  take_name()
  commit()
  end_take()
}

pub fn toggle_record() {
  was_on = player.show.looper.is_listening()
  finish()
  if was_on { return }

  @before_take = player.habit
  player.start_recording()
}

fn change(take next: Wiring) {
  commit()
  preview(next)
  commit()
}

pub fn type_name(take typed: Text) { @typed_name = typed }

pub fn abandon_name() { @typed_name = none }

// Renames the junction to what has been typed. If that's refused, it returns why.
pub fn try_name() -> Text? {
  typed = try @typed_name.take()
  :junction(id) = @selection else return none
  var next = player.wiring
  next.rename_node(id, naming.tidy(typed)) catch refusal {
    return "{naming.reason(refusal)} This one is still {player.wiring.nodes[id].name}."
  }

  if next != player.wiring { change(next) }
  none
}

// A field that goes away never says that it has been left, so picking anything else calls this too.
pub fn take_name() {
  if try_name() is some(why) { toasts.show(why, kind: :warning) }
}

fn change_habit(take next: Habit) {
  finish()
  if next == player.habit { return }

  @steps.record(version_of(player.piece))
  player.set_habit(next)
}

pub fn switch_cell(junction: Id, slot: Size) {
  var next = player.habit
  next.set(junction, slot, not player.habit.has(junction, slot))
  change_habit(next)
  if not player.habit.rows.has(junction) and not @emptied_rows.has(junction) {
    @emptied_rows.push(junction)
  }
}

pub fn set_bars(bars: Bars) { change_habit(player.habit.resized(bars)) }

pub fn clear_habit() {
  change_habit(Habit(player.habit.bars))
  @emptied_rows = []
}

// Replaces the wiring, the tempo and the habit, as one step. If it's for a gift, Undo goes on
// reaching that however many steps follow.
pub fn replace_piece(take next: Piece, is_gift: Bool = false) {
  finish()
  if next == player.piece { return }

  if is_gift { @steps.keep_first() }
  @steps.record(version_of(player.piece))
  go_to(Version { piece: next, edition: @edition + 1 })
}

pub fn undo_step() {
  finish()
  var next = version_of(player.piece)
  if @steps.undo(edit next) { go_to(next) }
}

pub fn redo_step() {
  finish()
  var next = version_of(player.piece)
  if @steps.redo(edit next) { go_to(next) }
}

fn forget_steps() {
  end_take()
  @steps = History<Version>.new(most_steps)
  @before_preview = none
}

// Forgets all about the piece that was being worked on.
pub fn start_afresh() {
  forget_steps()
  @typed_name = none
  @selection = :nothing
  @anchor = none
  @emptied_rows = []
}

// Takes another tab's wiring. A junction that's still there stays picked, since she may be in its
// Name field, and if that went away, the rest of her typing would drum.
pub fn follow(take next: Wiring) {
  forget_steps()
  if @selection is :nerve(_) { @selection = :nothing }
  apply(next)
}

// A slider that goes away while it's held never says that its slide is over.
pub fn pick_tool(chosen: Tool) {
  take_name()
  commit()
  @tool = chosen
  @anchor = none
}

pub fn select(chosen: Selection) {
  take_name()
  commit()
  @selection = chosen
}

pub fn is_tuning(part: Selection) -> Bool { @tool == :tune and @selection == part }

pub fn remove_selection() {
  var next = player.wiring
  match @selection {
    :junction(id) => next.remove_node(id)
    :nerve(id) => next.remove_link(id)
    :nothing => {}
  }

  change(next)
}

pub fn set_anchor(junction: Id?) { @anchor = junction }

fn say_full() {
  toasts.show("This body is full. Remove something with Tune to make room.", kind: :warning)
}

// Adds a junction, and makes it the start of the next nerve.
pub fn draw_junction(point: Point) {
  var next = player.wiring
  id = drawing.add_junction(edit next, point) else return say_full()
  change(next)
  @anchor = id
  @selection = :junction(id)
}

pub type Ending = existing(Id) | fresh(Point)

// Draws a nerve from the anchor.
pub fn draw_nerve(ending: Ending, stroke: [Point]) {
  from = @anchor.take() else return
  if ending == :existing(from) { return }

  var next = player.wiring
  to = match ending {
    :existing(id) => id
    :fresh(point) => drawing.add_junction(edit next, point) else return say_full()
  }

  id = drawing.add_nerve(edit next, from, to, stroke) else return say_full()
  change(next)
  @selection = :nerve(id)
}
