// The taps that are waiting for a tick, and the fingers that are held down and so roll.
import ./network { keeps_junction }
import ./wiring { Id, Wiring }

// A held junction waits this long after its first tap, and then rolls.
const roll_delay = 4
pub const roll_gap = 2

pub type Holder = key(Text) | pointer(Int)

// A late tap is one that came just behind a tick. It's remembered in that tick's slot, and each
// beat of its roll is remembered a slot early too.
pub data Hold { holder: Holder, junction: Id, since: Int, is_late: Bool }

// A tap that's due after `delay` more ticks.
pub data Cue { junction: Id, delay: Size = 0 }

pub type Taps { pub readonly cues: List<Cue> = [], pub readonly holds: List<Hold> = [] }

pub fn Taps.new() -> Taps { Taps {} }

pub fn Taps.is_empty(self) -> Bool { @cues.is_empty() and @holds.is_empty() }

pub fn Taps.is_pressed(self, junction: Id) -> Bool {
  @holds.any(hold => hold.junction == junction) or @cues.has(Cue { junction })
}

pub fn Taps.cue(edit self, cue: Cue) { @cues.push(cue) }

// A holder has one junction at a time.
pub fn Taps.hold(edit self, take hold: Hold) {
  @release(hold.holder)
  @holds.push(hold)
}

pub fn Taps.release(edit self, holder: Holder) { @holds.retain(hold => hold.holder != holder) }

pub fn Taps.release_all(edit self) { @holds.clear() }

pub fn Taps.rewire(edit self, before: Wiring, after: Wiring) {
  @cues.retain(cue => before.keeps_node(after, cue.junction))
  @holds.retain(hold => before.keeps_node(after, hold.junction))
}

// The rules for an edit. A tap or a roll stays with the junction that was touched, and goes if that
// does.
pub spec fn carries_over(before: Taps, after: Taps, was: Wiring, now: Wiring) -> Bool {
  after.cues == before.cues.filter(cue => keeps_junction(was, now, cue.junction))
    and after.holds == before.holds.filter(hold => keeps_junction(was, now, hold.junction))
}

pub fn Hold.rolls_at(self, now: Int) -> Bool {
  held_for = now - @since
  held_for >= roll_delay and held_for % roll_gap == 0
}

// A junction is here once for each tap that it gets in the tick `now`.
pub fn Taps.due(self, now: Int) -> List<Id> {
  claim every id: Id { result.count(tap => tap == id) == taps_at(self, id, now) }
  claim every id: Id { not @cues.has(Cue { junction: id }) or result.has(id) }

  var due = @cues.filter(cue => cue.delay == 0).map(cue => cue.junction)
  for at, hold in @holds {
    invariant every id: Id {
      due.count(tap => tap == id) == waiting(@cues, id, 0) + rolling(@holds[..at], id, now)
    }

    if hold.rolls_at(now) { due.push(hold.junction) }
  }

  due
}

pub fn Taps.advance(edit self) {
  claim follows(old self, self)

  @cues = @cues.filter(cue => cue.delay > 0).map(cue => Cue { ..cue, delay: cue.delay - 1 })
}

// The rules for one tick. A tap that was due is used up, and each of the others comes one tick
// nearer.
pub spec fn follows(before: Taps, after: Taps) -> Bool {
  after.holds == before.holds and every id: Id {
    every delay: Size {
      waiting(after.cues, id, delay) == waiting(before.cues, id, delay + 1)
    }
  }
}

// How many taps a junction gets in the tick `now`: those that were waiting for it, and one for each
// finger that's rolling on it.
pub spec fn taps_at(taps: Taps, junction: Id, now: Int) -> Int {
  waiting(taps.cues, junction, 0) + rolling(taps.holds, junction, now)
}

pub spec fn waiting(cues: [Cue], junction: Id, delay: Int) -> Int {
  cues.count(cue => cue.junction == junction and cue.delay == delay)
}

spec fn rolling(holds: [Hold], junction: Id, now: Int) -> Int {
  holds.count(hold => hold.junction == junction and is_on_beat(hold, now))
}

// A roll starts a beat after its first tap, and goes on in every other tick.
pub spec fn is_on_beat(hold: Hold, now: Int) -> Bool {
  now - hold.since >= 4 and (now - hold.since) % 2 == 0
}
