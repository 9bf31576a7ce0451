// What she can do to the habit, and the rows that the grid keeps for her meanwhile.
import ./habit { Bars, Habit }
import ./occasions
import ./player
import ./undoing
import ./wiring { Id }

// The junctions whose rows she has emptied by switching a cell. Those stay in the grid, so that the
// next row doesn't move up under her pointer, but they're no part of the habit.
pub var emptied_rows: List<Id> = []

tested claim @emptied_rows.all(id => player.wiring.nodes.has(id))

pub fn keep_emptied_rows(stays: fn(Id) -> Bool) { @emptied_rows = @emptied_rows.filter(stays) }

pub fn drop_emptied_rows() { @emptied_rows = [] }

pub fn toggle_record() {
  was_on = player.show.looper.is_listening()
  occasions.make_way(:step)
  if not was_on { undoing.begin_take() }
}

fn change(take next: Habit) {
  occasions.make_way(:step)
  if next == player.habit { return }

  undoing.add_step()
  player.set_habit(next)
}

pub fn switch_cell(junction: Id, slot: Size) {
  var next = player.habit
  next.set(junction, slot, not player.habit.has(junction, slot))
  change(next)
  if not player.habit.rows.has(junction) and not @emptied_rows.has(junction) {
    @emptied_rows.push(junction)
  }
}

pub fn set_bars(bars: Bars) { change(player.habit.resized(bars)) }

pub fn clear() {
  change(Habit(player.habit.bars))
  occasions.make_way(:other_habit)
}
