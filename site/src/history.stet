// The steps to undo and redo. Old ones are forgotten, but the very first can be kept for good.
import extra/undo

// Undoing the first step also takes back the forgotten ones that followed it.
pub type History<T> { first: undo.History<T>, later: undo.History<T>, keeps_first: Bool = false }

pub fn History.new<T>(max_steps: Size) -> History<T> {
  History { first: undo.History<T>.new(), later: undo.History<T>.new(max_steps: max_steps) }
}

pub fn History.can_undo(self) -> Bool { @later.can_undo() or @first.can_undo() }

pub fn History.can_redo(self) -> Bool { @first.can_redo() or @later.can_redo() }

// From now on it keeps a first step. If it has none, the next begins the history afresh as that.
pub fn History.keep_first(edit self) { @keeps_first = true }

pub fn History.record(edit self, take before: T) {
  if @keeps_first and not @first.can_undo() {
    @first.record(before)
    @later.clear()
  } else {
    @later.record(before)
  }
}

pub fn History.undo(edit self, edit value: T) -> Bool {
  @later.undo(edit value) or @first.undo(edit value)
}

pub fn History.redo(edit self, edit value: T) -> Bool {
  @first.redo(edit value) or @later.redo(edit value)
}
