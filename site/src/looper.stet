// A habit being played: whether it's going, and where it has got to.
import ./habit { Habit }
import ./wiring { Id, Wiring }

pub type Mode = stopped | repeating

pub type Looper {
  pub readonly habit: Habit,
  pub readonly mode: Mode = :stopped,
  // The slot of the next tick.
  pub readonly next: Size = 0,
  // The slot of the latest tick, if that had one. It's only for showing.
  pub readonly playing: Size? = none,
}
  claim @next < @habit.slot_count()

pub fn Looper.new(take habit: Habit) -> Looper { Looper { habit } }

pub fn Looper.is_going(self) -> Bool { @mode == :repeating }

pub fn Looper.set_repeating(edit self, is_on: Bool) {
  claim @is_going() == is_on and identical(@habit, old @habit)
  claim if is_on { @next == if old @is_going() { old @next } else { 0 } }

  if is_on and @is_going() { return }
  @mode = if is_on { :repeating } else { :stopped }
  @next = 0
  @playing = none
}

// Play keeps its slot, wrapped round to fit.
pub fn Looper.set_habit(edit self, take habit: Habit) {
  claim identical(@habit, habit) and carries_on(old self, self)

  @next %= habit.slot_count()
  @playing = @playing.map(slot => slot % habit.slot_count())
  @habit = habit
}

pub fn Looper.rewire(edit self, before: Wiring, after: Wiring) {
  claim carries_on(old self, self)

  @habit.rewire(before, after)
}

// The rules for an edit, which doesn't stop it or start it.
pub spec fn carries_on(before: Looper, after: Looper) -> Bool {
  after.is_going() == before.is_going() and after.next == before.next % after.habit.slot_count()
}

// How many taps the habit gives a junction in the next tick.
pub spec fn repeats(looper: Looper, junction: Id) -> Int {
  if looper.is_going() and looper.habit.has(junction, looper.next) { 1 } else { 0 }
}

pub fn Looper.taps_due(self) -> List<Id> {
  claim every id: Id { result.count(tap => tap == id) == repeats(self, id) }

  if not @is_going() { return [] }
  @habit.rows.keys().filter(id => @habit.has(id, @next))
}

pub fn Looper.move_on(edit self) {
  if not @is_going() { return }
  @playing = @next
  @next = (@next + 1) % @habit.slot_count()
}
