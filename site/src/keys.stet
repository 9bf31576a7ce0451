// What the keyboard does. Letters drum, and the other keys run commands.
import widgets/shortcuts { Command }
import ./anatomy
import ./gestures
import ./habit_edits
import ./player
import ./tools { Tool }
import ./undoing
import ./workshop

pub type Order =
  | pick(Tool)
  | pause
  | step
  | hush
  | record
  | repeat
  | undo
  | redo
  | draw_afresh
  | nudge(right: Int, down: Int)
  | remove
  | let_go

pub const commands: List<Command<Order>> = [
  Command { id: :pick(:tap), label: "Tap", keys: "1" },
  Command { id: :pick(:draw), label: "Draw", keys: "2" },
  Command { id: :pick(:tune), label: "Tune", keys: "3" },
  Command { id: :pause, label: "Pause or resume", keys: "," },
  Command { id: :step, label: "Step one tick", keys: "." },
  Command { id: :record, label: "Record your taps", keys: "8" },
  Command { id: :repeat, label: "Repeat them", keys: "9" },
  Command { id: :hush, label: "Hush", keys: "0" },
  Command { id: :undo, label: "Undo", keys: "mod+z" },
  Command { id: :redo, label: "Redo", keys: "mod+shift+z" },
  Command { id: :draw_afresh, label: "Draw a new junction", keys: "n" },
  Command { id: :nudge(-1, 0), label: "Move what you're tuning left", keys: "shift+left" },
  Command { id: :nudge(1, 0), label: "Move it right", keys: "shift+right" },
  Command { id: :nudge(0, -1), label: "Move it up", keys: "shift+up" },
  Command { id: :nudge(0, 1), label: "Move it down", keys: "shift+down" },
  Command { id: :remove, label: "Remove what you're tuning", keys: "backspace" },
  Command { id: :let_go, label: "Give up drawing or dragging", keys: "escape" },
]

var listener = shortcuts.Listener()

pub fn down(event: KeyEvent) {
  // Typing a name never drums, and never runs one of the page's keys.
  claim if event.in_text_field { obey never called }

  if not event.in_text_field { obey(event) }
}

fn obey(event: KeyEvent) {
  if event.key == "Delete" { return run(:remove, event) }
  if @listener.press(event, commands) is some(order) { return run(order, event) }
  if event.ctrl or event.meta or event.alt { return }

  part = anatomy.part_for_key(event.key) else return
  event.prevent_default()
  if not event.repeat { player.press(:key(event.code), part.id(), event.time_stamp) }
}

// A held key is known by its place on the keyboard, since Shift or Option can change its name.
pub fn up(event: KeyEvent) {
  // A Mac doesn't report the keys that are let go while Command is down.
  if event.key == "Meta" { return player.release_all() }
  player.release(:key(event.code))
}

fn run(order: Order, event: KeyEvent) {
  // A drag can't outlast a change to its tool or to what it's dragging.
  if order is not (:pause | :step | :hush | :record | :repeat | :draw_afresh) {
    gestures.put_down()
  }

  match order {
    :pick(tool) => tools.pick(tool)
    :pause => player.toggle_pause()
    :step => player.step(event.time_stamp)
    :hush => player.hush()
    :record => if not event.repeat { habit_edits.toggle_record() }
    :repeat => if not event.repeat { player.toggle_repeat() }
    :undo => undoing.undo()
    :redo => undoing.redo()
    :draw_afresh => if tools.tool == :draw and not event.repeat { gestures.draw_afresh() }
    :nudge(right, down) => if tools.tool == :tune { gestures.nudge(right, down) }
    :remove => if tools.tool == :tune { workshop.remove_selection() }
    :let_go => {}
  }
}
