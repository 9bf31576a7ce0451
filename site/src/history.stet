// The steps to undo and redo. Old ones are forgotten, but Undo always reaches a pinned version.
import extra/undo

// `pinned` has at most one step, from the pinned version to the oldest that `latest` remembers.
pub type History<T> { pinned: undo.History<T>, latest: undo.History<T> }

pub fn History.new<T>(max_steps: Size) -> History<T> {
  History { pinned: undo.History<T>.new(), latest: undo.History<T>.new(max_steps: max_steps) }
}

pub fn History.can_undo(self) -> Bool { @latest.can_undo() or @pinned.can_undo() }

pub fn History.can_redo(self) -> Bool { @pinned.can_redo() or @latest.can_redo() }

// Adds a step. If Undo has gone back to the pinned version, that stays pinned.
pub fn History.add(edit self, take before: T) {
  if @pinned.can_redo() { @start_from(before) } else { @latest.record(before) }
}

// Adds a step, and pins the version before it, unless an older one is pinned already.
pub fn History.add_pinned(edit self, take before: T) {
  if @pinned.can_undo() { @latest.record(before) } else { @start_from(before) }
}

// Pins a version, and forgets all the others.
fn History.start_from(edit self, take version: T) {
  @pinned.record(version)
  @latest.clear()
}

pub fn History.undo(edit self, edit value: T) -> Bool {
  @latest.undo(edit value) or @pinned.undo(edit value)
}

pub fn History.redo(edit self, edit value: T) -> Bool {
  @pinned.redo(edit value) or @latest.redo(edit value)
}
