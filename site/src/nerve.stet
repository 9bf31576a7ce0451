// A nerve is a row of stretches, and a pulse crosses one stretch in each tick. So a quick nerve has
// a few long stretches, and a slow one has many short ones.

pub const longest_rest = 16
pub const longest_crossing = 16

// How many ticks a pinched stretch stays numb for.
pub const pinch_rest = 4

pub type Rest = Int where 1 <= it <= longest_rest
pub type RestLeft = Int where 0 <= it <= longest_rest
pub type Crossing = Int where 1 <= it <= longest_crossing

// Forward is from the nerve's start to its end. A stretch is colliding if pulses came in at both of
// its ends, and neither of those comes out.
pub type Pulse = forward | backward | colliding

// `rest_left` is how many of the coming ticks the stretch has to sit out.
pub data Stretch { pulse: Pulse? = none, rest_left: RestLeft = 0 }

pub fn Stretch.is_resting(self) -> Bool { @rest_left > 0 }

table opposite(pulse: Pulse) -> Pulse {
  :forward   => :backward
  :backward  => :forward
  :colliding => :colliding
}

// The pulses that come at a nerve, or at one stretch of it, in a tick.
pub data Incoming { from_start: Bool = false, from_end: Bool = false }

fn Stretch.next(self, incoming: Incoming, rest: Rest) -> Stretch {
  if @rest_left > 0 { return Stretch { rest_left: @rest_left - 1 } }

  match (incoming.from_start, incoming.from_end) {
    (true, true) => Stretch { pulse: :colliding, rest_left: rest }
    (true, false) => Stretch { pulse: :forward, rest_left: rest }
    (false, true) => Stretch { pulse: :backward, rest_left: rest }
    (false, false) => Stretch {}
  }
}

pub type Nerve { pub readonly stretches: List<Stretch>, pub readonly rest: Rest }
  claim @stretches.size >= 1
  // A stretch that has just fired is resting.
  claim every stretch in @stretches { stretch.pulse is none or stretch.rest_left > 0 }

// It has no pulse, and no stretch of it is resting.
pub spec fn is_fresh(nerve: Nerve) -> Bool {
  every stretch in nerve.stretches { stretch.pulse is none and stretch.rest_left == 0 }
}

pub fn Nerve.new(crossing: Crossing, rest: Rest) -> Nerve {
  Nerve { stretches: List.filled(crossing, Stretch {}), rest }
}

fn Nerve.incoming_at(self, at: Size, launched: Incoming) -> Incoming {
  require at < @stretches.size

  is_last = at == @stretches.size - 1
  Incoming {
    from_start: if at == 0 { launched.from_start } else { @stretches[at - 1].pulse == :forward },
    from_end: if is_last { launched.from_end } else { @stretches[at + 1].pulse == :backward },
  }
}

// Moves the nerve on by one tick, in which its junctions send it the `launched` pulses.
pub fn Nerve.advance(edit self, launched: Incoming) {
  claim follows(old self, self, launched)

  @stretches = List.filled_by(@stretches.size, at => {
    @stretches[at].next(@incoming_at(at, launched), @rest)
  })
}

// The rules for one tick of a nerve.
pub spec fn follows(before: Nerve, after: Nerve, launched: Incoming) -> Bool {
  (was, now) = (before.stretches, after.stretches)
  now.size == was.size and after.rest == before.rest and every at in 0..was.size {
    from_start = if at == 0 { launched.from_start } else { was[at - 1].pulse == :forward }
    from_end = if at == was.size - 1 { launched.from_end } else { was[at + 1].pulse == :backward }
    if was[at].rest_left > 0 {
      now[at].pulse is none and now[at].rest_left == was[at].rest_left - 1
    } else {
      (now[at].pulse == :forward) == (from_start and not from_end)
        and (now[at].pulse == :backward) == (from_end and not from_start)
        and (now[at].pulse == :colliding) == (from_start and from_end)
        and now[at].rest_left == if from_start or from_end { before.rest } else { 0 }
    }
  }
}

// Whether a pulse comes out of that end in the next tick.
pub fn Nerve.reaches_start(self) -> Bool { @stretches[0].pulse == :backward }
pub fn Nerve.reaches_end(self) -> Bool { @stretches[@stretches.size - 1].pulse == :forward }

pub fn Nerve.has_pulse(self) -> Bool { @stretches.any(stretch => stretch.pulse is not none) }

// Makes one stretch rest, so that a pulse which gets there soon is stopped.
pub fn Nerve.pinch(edit self, at: Size) {
  require at < @stretches.size
  claim is_pinched(old self, self, at)

  @stretches[at].rest_left = max(@stretches[at].rest_left, pinch_rest)
}

// The rules for a pinch. One stretch rests for at least four ticks, and nothing else changes.
pub spec fn is_pinched(before: Nerve, after: Nerve, pinched: Int) -> Bool {
  after.stretches.size == before.stretches.size
    and after.rest == before.rest
    and every at, was in before.stretches {
      now = after.stretches[at]
      now.pulse == was.pulse
        and now.rest_left == if at == pinched and was.rest_left < 4 { 4 } else { was.rest_left }
    }
}

// Swaps the nerve's start and its end. Its pulses and its rests stay where they are in the body.
pub fn Nerve.reverse(edit self) {
  claim @stretches.size == old @stretches.size and @rest == old @rest
  claim every at, now in @stretches { now == stretch_of(old self, at, true) }

  @stretches = List.filled_by(@stretches.size, at => {
    was = @stretches[@stretches.size - 1 - at]
    Stretch { ..was, pulse: was.pulse.map(opposite) }
  })
}

// Changes the nerve while it plays. The stretches that remain keep their rests, and their pulses
// too, unless those go a way that the nerve no longer does.
pub fn Nerve.retune(edit self, crossing: Crossing, rest: Rest, is_two_way: Bool) {
  claim @stretches.size == crossing and @rest == rest
  claim carries_over(old self, self, is_two_way, false)

  @stretches = List.filled_by(crossing, at => {
    was = @stretches.get(at) else Stretch {}
    if is_two_way or was.pulse == :forward { was } else { Stretch { ..was, pulse: none } }
  })

  @rest = rest
}

// The rules for tuning a nerve. Stretches are added and cut off at its end.
pub spec fn carries_over(before: Nerve, after: Nerve, is_two_way: Bool, is_reversed: Bool) -> Bool {
  every at, now in after.stretches {
    if at < before.stretches.size {
      was = stretch_of(before, at, is_reversed)
      now.rest_left == was.rest_left
        and now.pulse == if not is_two_way and was.pulse != :forward { none } else { was.pulse }
    } else {
      now.rest_left == 0 and now.pulse is none
    }
  }
}

// A stretch as it's seen from the nerve's start, or from its end if `is_from_end`.
pub spec fn stretch_of(nerve: Nerve, at: Int, is_from_end: Bool) -> Stretch {
  if not is_from_end { return nerve.stretches[at] }

  stretch = nerve.stretches[nerve.stretches.size - 1 - at]
  match stretch.pulse {
    some(:forward) => Stretch { ..stretch, pulse: :backward }
    some(:backward) => Stretch { ..stretch, pulse: :forward }
    else => stretch
  }
}

// Two pulses met head-on, or one ran into something that was resting, or lost its place in an edit.
pub type Fate = collided | dropped

// `along` counts half stretches from the nerve's start, since pulses can meet inside a stretch.
pub data Loss { fate: Fate, along: Int }

// The pulses that would vanish in the next tick.
pub fn Nerve.losses(self, launched: Incoming) -> List<Loss> {
  var losses = List<Loss>()
  for at, stretch in @stretches {
    incoming = @incoming_at(at, launched)
    if stretch.pulse == :colliding { losses.push(Loss { fate: :collided, along: 2 * at + 1 }) }
    if not stretch.is_resting() { continue }

    // A junction that answers a pulse back down its own nerve has lost nothing, and a collision
    // between two stretches is counted from the later one alone.
    if incoming.from_start {
      if stretch.pulse != :backward {
        losses.push(Loss { fate: :dropped, along: 2 * at })
      } else if at > 0 {
        losses.push(Loss { fate: :collided, along: 2 * at })
      }
    }

    if incoming.from_end and stretch.pulse != :forward {
      losses.push(Loss { fate: :dropped, along: 2 * at + 2 })
    }
  }

  losses
}

// The pulses that would vanish if the nerve were replaced by `next`, or removed if that's none.
pub fn Nerve.losses_in_edit(self, next: Nerve?, is_reversed: Bool) -> List<Loss> {
  var losses = List<Loss>()
  for at, stretch in @stretches {
    next_at = if is_reversed { @stretches.size - 1 - at } else { at }
    if stretch.pulse is none or next?.stretches.get(next_at)?.pulse is not none { continue }
    fate: Fate = if stretch.pulse == :colliding { :collided } else { :dropped }
    losses.push(Loss { fate, along: 2 * at + 1 })
  }

  losses
}

// However it's tapped, a stretch never fires again until it has had its whole rest. `history` is a
// nerve after each of many ticks.
pub proof fn rests_after_firing(history: [Nerve], launches: [Incoming], at: Size, fired: Size) {
  require launches.size == history.size
  require every tick in 1..history.size {
    follows(history[tick - 1], history[tick], launches[tick])
  }

  require 1 <= fired < history.size and at < history[fired].stretches.size
  require history[fired].stretches[at].pulse is not none
  claim every tick in fired + 1..min(fired + history[fired].rest + 1, history.size) {
    history[tick].stretches[at].pulse is none
  }

  prove every tick in fired..min(fired + history[fired].rest + 1, history.size) {
    history[tick].stretches.size == history[fired].stretches.size
      and history[tick].stretches[at].rest_left == history[fired].rest - (tick - fired)
  }
}

// Whether they meet between two stretches or inside one, two pulses that meet head-on both vanish.
pub proof fn head_on_pulses_vanish(before: Nerve, after: Nerve, launched: Incoming, at: Size) {
  require follows(before, after, launched)

  spec was = before.stretches
  spec now = after.stretches
  claim if at + 1 < was.size and was[at].pulse == :forward and was[at + 1].pulse == :backward {
    now[at].pulse is none and now[at + 1].pulse is none
  }

  claim if at + 2 < was.size and was[at].pulse == :forward and was[at + 2].pulse == :backward {
    now[at + 1].pulse is none | some(:colliding)
  }

  claim if at < was.size and was[at].pulse == :colliding {
    now[at].pulse is none
      and (at == 0 or now[at - 1].pulse != :backward)
      and (at + 1 == was.size or now[at + 1].pulse != :forward)
  }
}
