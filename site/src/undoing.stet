// Undo and Redo, and the step that's still under way, which is a preview or a take.
import ./bodies { Piece }
import ./habit { Habit }
import ./history { History }
import ./occasions
import ./player
import ./tools
import ./workshop

// A new edition begins whenever the whole piece is replaced. That's the only step that changes the
// tempo, so undoing any other leaves the tempo where she has put it.
data Version { piece: Piece, edition: Int }

const most_steps = 200

var edition = 0
var steps = History<Version>.new(most_steps)

// How the piece was before the drag or the slide that's under way.
var before_preview: Piece? = none

// Only Tune can finish a preview, so one that outlived it would be no step, and could be abandoned.
tested claim @before_preview is none or tools.tool == :tune

// How the habit was before the latest take. Hush and Repeat can end a take too, so it only goes
// into the history when `end_take` is called, which is before any other step.
var before_take: Habit? = none

tested claim @before_take is not none or not player.show.looper.is_listening()
tested claim @before_take is none or @before_preview is none

live has_take = @before_take is some(before) and before != player.habit
pub live can_undo = @has_take or @steps.can_undo()
pub live can_redo = not @has_take and @steps.can_redo()

fn version_of(take piece: Piece) -> Version { Version { piece, edition: @edition } }

// Makes a step of the change that's about to be made.
pub fn add_step() { @steps.add(version_of(player.piece)) }

pub fn forget_steps() { @steps = History<Version>.new(most_steps) }

// All the changes to the wiring from now until `end_preview` make one step.
pub fn begin_preview() {
  end_take()
  if @before_preview is none { @before_preview = player.piece }
}

pub fn end_preview() {
  before = @before_preview.take() else return
  if before.wiring != player.wiring { @steps.add(version_of(before)) }
}

pub fn abandon_preview() {
  if @before_preview.take() is some(before) { workshop.rewire(before.wiring) }
}

pub fn begin_take() {
  @before_take = player.habit
  player.start_recording()
}

pub fn end_take() {
  before = @before_take.take() else return
  player.stop_recording()
  if before != player.habit {
    @steps.add(version_of(Piece { ..player.piece, habit: before }))
  }
}

// Replaces the wiring, the tempo and the habit, as one step.
pub fn replace_piece(take next: Piece) {
  occasions.make_way(:step)
  if next == player.piece { return }

  add_step()
  go_to(Version { piece: next, edition: @edition + 1 })
}

// Replaces a gift, which Undo then reaches however many steps follow.
pub fn replace_gift(take next: Piece) {
  occasions.make_way(:step)
  if next == player.piece { return }

  @steps.add_pinned(version_of(player.piece))
  go_to(Version { piece: next, edition: @edition + 1 })
}

pub fn undo() {
  occasions.make_way(:step)
  var next = version_of(player.piece)
  if @steps.undo(edit next) { go_to(next) }
}

pub fn redo() {
  occasions.make_way(:step)
  var next = version_of(player.piece)
  if @steps.redo(edit next) { go_to(next) }
}

fn go_to(take version: Version) {
  if version.edition == @edition {
    workshop.switch_to(Piece { ..version.piece, tempo: player.tempo })
  } else {
    occasions.make_way(:other_habit)
    @edition = version.edition
    workshop.switch_to(version.piece)
  }
}
