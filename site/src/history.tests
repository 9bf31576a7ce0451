type Move = change | back | forward

// The model is a row of versions, and a place in it.
test "every short run of steps agrees with a plain list, which never loses a first that it keeps" {
  keeps_first = each(true, false)
  for run in 0..3.pow(8) {
    var history = History<Int>.new(2), value = 0
    if keeps_first { history.keep_first() }
    var versions: List<Int> = [0], at = 0
    for turn in 0..8 {
      match Move.all[run / 3.pow(turn) % 3] {
        :change => {
          history.record(value)
          value = turn + 1
          versions.truncate(at + 1)
          versions.push(value)
          oldest_to_go = if keeps_first { 1 } else { 0 }
          if versions.size - oldest_to_go > 3 { _ = versions.remove(oldest_to_go) }
          at = versions.size - 1
        }
        :back => {
          expect history.undo(edit value) == (at > 0)
          at = max(at - 1, 0)
        }
        :forward => {
          expect history.redo(edit value) == (at < versions.size - 1)
          at = min(at + 1, versions.size - 1)
        }
      }

      expect value == versions[at]
      expect history.can_undo() == (at > 0) and history.can_redo() == (at < versions.size - 1)
    }
  }
}
