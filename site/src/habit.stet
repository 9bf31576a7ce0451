// A loop of taps, with one slot for each tick. It's saved with its body.
import json { Json }
import ./wiring { Id, Wiring }

pub const slots_per_bar = 16

pub type Bars = Int where it == 1 or it == 2 or it == 4

pub const bar_choices: List<Bars> = [1, 2, 4]

// A row says whether its junction is tapped in each slot. Slots count from 0 here, and from 1 on
// the page.
pub type Habit { pub readonly bars: Bars, pub readonly rows: Map<Id, List<Bool>> }
  // Only a junction that has taps has a row, so two habits with the same taps are equal.
  claim every _, row in @rows { row.size == @bars * slots_per_bar and row.has(true) }

pub Habit is Json

pub fn Habit.new(bars: Bars = 2) -> Habit { Habit { bars, rows: Map() } }

pub fn Habit.slot_count(self) -> Size { @bars * slots_per_bar }

pub fn Habit.is_empty(self) -> Bool { @rows.is_empty() }

pub fn Habit.has(self, junction: Id, slot: Size) -> Bool {
  @rows.get(junction) is some(row) and slot < row.size and row[slot]
}

// Whether all of its taps are on junctions that are there.
pub fn Habit.fits(self, wiring: Wiring) -> Bool { @rows.all((id, _) => wiring.nodes.has(id)) }

pub fn Habit.set(edit self, junction: Id, slot: Size, is_on: Bool) {
  require slot < @slot_count()
  claim @bars == old @bars
  claim every id: Id {
    every at: Size {
      @has(id, at) == if id == junction and at == slot { is_on } else { (old self).has(id, at) }
    }
  }

  blank = List.filled(@slot_count(), false)
  edit row = @rows.get_or_insert(junction, blank)
  row[slot] = is_on
  if not row.has(true) { _ = @rows.swap_remove(junction) }
}

// Lengthening repeats what's there, and shortening cuts off the end.
pub fn Habit.resized(self, bars: Bars) -> Habit {
  claim result.bars == bars
  claim every id: Id {
    every slot in 0..result.slot_count() { result.has(id, slot) == @has(id, slot % @slot_count()) }
  }

  var rows = Map<Id, List<Bool>>()
  for id, row in @rows {
    invariant every done, cells in rows {
      @rows.has(done)
        and not _rest.has(done)
        and cells.size == bars * slots_per_bar
        and cells.has(true)
    }

    invariant every done, was in @rows {
      _rest.has(done) or every slot in 0..bars * slots_per_bar {
        (rows.has(done) and rows[done][slot]) == was[slot % was.size]
      }
    }

    fitted = List.filled_by(bars * slots_per_bar, slot => row[slot % row.size])
    if fitted.has(true) { rows[id] = fitted }
  }

  Habit { bars, rows }
}

// A junction's taps go when it's removed, or when another takes its place.
pub fn Habit.rewire(edit self, before: Wiring, after: Wiring) {
  claim @bars == old @bars and @fits(after)
  claim every id: Id {
    every slot: Size {
      @has(id, slot) == ((old self).has(id, slot) and before.keeps_node(after, id))
    }
  }

  @rows.retain((id, _) => before.keeps_node(after, id))
}
