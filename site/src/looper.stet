// A habit being played or recorded: whether it's going, and where it has got to.
import ./habit { Habit, slots_per_bar }
import ./taps { Hold, is_on_beat }
import ./twitches { PlaceInBar }
import ./wiring { Id, Wiring }

// While it's waiting, Record is on, but the habit won't start until the first tap.
pub type Mode = stopped | waiting | recording | repeating

// A method that may start the habit is given `joins`, which is the place of the next tick in the
// twitches' bar, or none if the body isn't twitching.
pub type Looper {
  pub readonly habit: Habit,
  pub readonly mode: Mode = :stopped,
  // The slot of the next tick.
  pub readonly next: Size = 0,
  // The slot of the latest tick, if that had one. It's only for showing.
  pub readonly playing: Size? = none,
  // The junctions and slots that have been added since the latest tick. Their live taps are still
  // to arrive, so the next tick doesn't repeat them.
  pub readonly newest: List<(Id, Size)> = [],
}
  claim @next < @habit.slot_count()
  claim @mode != :waiting or @habit.is_empty()

pub fn Looper.new(take habit: Habit) -> Looper { Looper { habit } }

// Whether Repeat is on.
pub fn Looper.is_going(self) -> Bool { @mode is :recording | :repeating }

// Whether Record is on.
pub fn Looper.is_listening(self) -> Bool { @mode is :waiting | :recording }

pub fn Looper.set_repeating(edit self, is_on: Bool, joins: PlaceInBar?) {
  if is_on and @is_going() { return }
  @mode = if not is_on { :stopped } else if @is_listening() { :recording } else { :repeating }
  @next = joins else 0
  @playing = none
}

pub fn Looper.start_recording(edit self, joins: PlaceInBar?) {
  if not @is_going() and @habit.is_empty() {
    @mode = :waiting
  } else {
    @set_repeating(true, joins)
    @mode = :recording
  }
}

pub fn Looper.stop_recording(edit self) {
  @mode = if @is_going() { :repeating } else { :stopped }
}

pub fn Looper.set_habit(edit self, take habit: Habit) {
  @stop_recording()
  @next %= habit.slot_count()
  @playing = @playing.map(slot => slot % habit.slot_count())
  @habit = habit
}

pub fn Looper.rewire(edit self, before: Wiring, after: Wiring) {
  @stop_recording()
  @habit.rewire(before, after)
  @newest.retain(((junction, _)) => before.keeps_node(after, junction))
}

// The rules for an edit. It ends the take, but doesn't stop Repeat, and play keeps its slot.
pub spec fn carries_on(before: Looper, after: Looper) -> Bool {
  not after.is_listening()
    and after.is_going() == before.is_going()
    and after.next == before.next % after.habit.slot_count()
}

// Hears of a tap that will arrive in the next tick. One that's late belongs to the tick before.
pub fn Looper.remember(edit self, junction: Id, is_late: Bool, joins: PlaceInBar?) {
  claim remembers(old self, self, junction, is_late, joins)

  if not @is_listening() { return }
  if @mode == :waiting {
    @mode = :recording
    behind = if is_late { 1 } else { 0 }
    first = if joins is some(place) { (place - behind).floor_mod(slots_per_bar) } else { 0 }
    @next = (first + behind) % @habit.slot_count()
  }

  slot = if is_late { (@next - 1).floor_mod(@habit.slot_count()) } else { @next }
  if @habit.has(junction, slot) { return }
  @habit.set(junction, slot, true)
  @newest.push((junction, slot))
}

// The slot of the tick that's this many before the next.
pub spec fn slot_back(looper: Looper, ticks: Int) -> Int {
  if looper.next >= ticks {
    looper.next - ticks
  } else {
    looper.next - ticks + looper.habit.slot_count()
  }
}

// The rules for recording one tap.
pub spec fn remembers(
  before: Looper,
  after: Looper,
  junction: Id,
  is_late: Bool,
  joins: Int?,
) -> Bool {
  if not before.is_listening() { return identical(after, before) }

  slot = slot_back(after, if is_late { 1 } else { 0 })
  is_in_place = if before.mode != :waiting {
    after.next == before.next
  } else if joins is some(place) {
    slot < 16 and after.next % 16 == place
  } else {
    slot == 0
  }

  after.mode == :recording
    and after.habit.bars == before.habit.bars
    and is_in_place
    and every id: Id {
      every at: Size {
        after.habit.has(id, at) == (before.habit.has(id, at) or (id == junction and at == slot))
      }
    }
}

// How many taps the habit gives a junction in the next tick.
pub spec fn repeats(looper: Looper, junction: Id) -> Int {
  is_due = looper.is_going() and looper.habit.has(junction, looper.next)
  if is_due and not looper.newest.has((junction, looper.next)) { 1 } else { 0 }
}

pub fn Looper.taps_due(self) -> List<Id> {
  claim every id: Id { result.count(tap => tap == id) == repeats(self, id) }

  if not @is_going() { return [] }
  @habit.rows.keys().filter(id => @habit.has(id, @next) and not @newest.has((id, @next)))
}

fn Looper.move_on(edit self) {
  @newest.clear()
  if not @is_going() { return }
  @playing = @next
  @next = (@next + 1) % @habit.slot_count()
}

// Plays the tick `now`. If Record is on, it remembers the beats of the rolls that fall in it.
pub fn Looper.advance(edit self, holds: [Hold], now: Int, joins: PlaceInBar?) {
  require joins is none or not @is_going() or joins == @next % 16
  claim follows(old self, self, holds, now)
  claim if joins is some(place) and @is_going() { @next % 16 == (place + 1) % 16 }

  // The slot that it has just played had the twitches' place in their bar.
  claim if joins is some(place) and @is_going() { slot_back(self, 1) % 16 == place }

  for at, hold in holds {
    invariant not @is_listening() or has_rolls(old self, self, holds[..at], now, 0)
    invariant identical(self, old self) or (@mode == :recording and (old self).is_listening())
    invariant not (old self).is_going() or @next == (old self).next

    if hold.rolls_at(now) { @remember(hold.junction, hold.is_late, joins) }
  }

  @move_on()
}

// The rules for one tick of a habit. If it's going, it moves on by exactly one slot, and comes
// round after its last. Playing leaves its taps as they were, and recording adds only the beats of
// rolls.
pub spec fn follows(before: Looper, after: Looper, holds: [Hold], now: Int) -> Bool {
  after.newest.is_empty()
    and after.is_listening() == before.is_listening()
    and (before.mode == :waiting or after.mode == before.mode)
    and (not before.is_going() or after.next == (before.next + 1) % before.habit.slot_count())
    and if before.is_listening() {
      has_rolls(before, after, holds, now, 1)
    } else {
      identical(after.habit, before.habit)
    }
}

// Whether the habit has gained just the beats that fall at `now`, which is `ago` ticks before its
// next.
spec fn has_rolls(before: Looper, after: Looper, holds: [Hold], now: Int, ago: Int) -> Bool {
  after.habit.bars == before.habit.bars and every id: Id {
    every slot: Size {
      after.habit.has(id, slot)
        == (before.habit.has(id, slot) or any hold in holds {
          hold.junction == id
            and is_on_beat(hold, now)
            and slot == slot_back(after, if hold.is_late { ago + 1 } else { ago })
        })
    }
  }
}

// From wherever it is, a pass comes to each slot exactly once, and plays each tap that's there.
// `history` is a habit that's going, before each tick of one pass, and `holds` is the fingers that
// are held down in each. It may be recording meanwhile.
pub proof fn plays_each_tap_once(
  history: [Looper],
  holds: [List<Hold>],
  start: Int,
  junction: Id,
  slot: Size,
) {
  require holds.size == history.size >= 1 and history.size == history[0].habit.slot_count()
  require history[0].is_going() and history[0].newest.is_empty()
  require history[0].habit.has(junction, slot)
  require every t in 1..history.size { follows(history[t - 1], history[t], holds[t], start + t) }

  spec first = history[0].next
  spec due = if slot >= first { slot - first } else { slot - first + history.size }
  claim every t, now in history { (now.next == slot) == (t == due) }
  claim 0 <= due < history.size and repeats(history[due], junction) == 1

  prove every t in 0..history.size {
    history[t].is_going()
      and history[t].newest.is_empty()
      and history[t].habit.bars == history[0].habit.bars
      and history[t].habit.has(junction, slot)
      and history[t].next
        == if first + t < history.size { first + t } else { first + t - history.size }
  }
}
