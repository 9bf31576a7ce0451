type Move = change | pinned_change | back | forward

// The model is a row of versions, and a place in it.
test "every short run of steps agrees with a plain list, which never loses a pinned version" {
  set_time_limit(120s)
  for run in 0..4.pow(8) {
    var history = History<Int>.new(2), value = 0
    var versions: List<Int> = [0], at = 0, is_first_pinned = false
    for turn in 0..8 {
      move = Move.all[run / 4.pow(turn) % 4]
      match move {
        :change | :pinned_change => {
          if move == :change { history.add(value) } else { history.add_pinned(value) }
          versions.truncate(at + 1)
          if move == :pinned_change and not is_first_pinned {
            versions = [value]
            is_first_pinned = true
          }

          value = turn + 1
          versions.push(value)
          oldest_to_go = if is_first_pinned { 1 } else { 0 }
          if versions.size - oldest_to_go > 3 { _ = versions.remove(oldest_to_go) }
          at = versions.size - 1
        }
        :back => {
          expect history.undo(edit value) == (at > 0)
          at = max(at - 1, 0)
        }
        :forward => {
          expect history.redo(edit value) == (at < versions.size - 1)
          at = min(at + 1, versions.size - 1)
        }
      }

      expect value == versions[at]
      expect history.can_undo() == (at > 0) and history.can_redo() == (at < versions.size - 1)
    }
  }
}
