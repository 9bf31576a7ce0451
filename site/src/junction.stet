// A junction counts the pulses that reach it, and fires when enough of them come close together.
import json { Json }
import ./nerve { Rest, RestLeft }

pub const most_needed = 4
pub const widest_window = 8

pub type Needed = Int where 1 <= it <= most_needed
pub type Span = Int where 1 <= it <= widest_window

// It takes `needs` pulses within `window` ticks to fire. A window of 1 means in the very same tick.
pub data Trigger is Json { needs: Needed = 1, window: Span = 2, rest: Rest = 1 }

// `recent` has the number of pulses that came in each of the latest ticks, oldest first. It goes
// back only as far as those can still count.
pub type Junction {
  pub readonly trigger: Trigger,
  pub readonly recent: List<Size> = [],
  pub readonly rest_left: RestLeft = 0,
  pub readonly has_fired: Bool = false,
}
  claim @recent.size < @trigger.window
  claim @rest_left == 0 or @recent.is_empty()

// It holds no pulse, and isn't resting.
pub spec fn is_fresh(junction: Junction) -> Bool {
  junction.recent.is_empty() and junction.rest_left == 0 and not junction.has_fired
}

pub fn Junction.new(trigger: Trigger) -> Junction { Junction { trigger } }

pub fn Junction.is_resting(self) -> Bool { @rest_left > 0 }

// How many pulses it's holding toward its next firing.
pub fn Junction.charge(self) -> Int { @recent.sum() }

// Moves the junction on by one tick, in which `arrivals` pulses reach it.
pub fn Junction.advance(edit self, arrivals: Size) {
  claim follows(old self, self, arrivals)

  @has_fired = not @is_resting() and @charge() + arrivals >= @trigger.needs
  if @is_resting() {
    @rest_left -= 1
  } else if @has_fired {
    @recent.clear()
    @rest_left = @trigger.rest
  } else {
    @recent.push(arrivals)
    if @recent.size == @trigger.window { _ = @recent.remove(0) }
  }
}

// Changes the junction while it plays. It forgets the pulses that it held, and finishes its rest.
pub fn Junction.retune(edit self, trigger: Trigger) {
  claim @trigger == trigger and carries_over(old self, self)

  if trigger == @trigger { return }
  @recent.clear()
  @trigger = trigger
}

// The rules for tuning a junction.
pub spec fn carries_over(before: Junction, after: Junction) -> Bool {
  after.rest_left == before.rest_left
    and after.has_fired == before.has_fired
    and if after.trigger == before.trigger {
      after.recent == before.recent
    } else {
      after.recent.is_empty()
    }
}

// The rules for one tick of a junction.
pub spec fn follows(before: Junction, after: Junction, arrivals: Int) -> Bool {
  trigger = before.trigger
  heard = before.recent + [arrivals]
  after.trigger == trigger
    and if before.rest_left > 0 {
      not after.has_fired and after.recent.is_empty() and after.rest_left == before.rest_left - 1
    } else if heard.sum() >= trigger.needs {
      after.has_fired and after.recent.is_empty() and after.rest_left == trigger.rest
    } else {
      not after.has_fired
        and after.rest_left == 0
        and after.recent == heard[if heard.size == trigger.window { 1 } else { 0 }..]
    }
}

// However pulses arrive, a junction fires only if enough of them came within its window, and none
// of those has made it fire before. `history` is a new junction, and then that after each tick.
pub proof fn fires_only_on_enough(history: [Junction], arrivals: [Size], tick: Size) {
  require arrivals.size == history.size and 1 <= tick < history.size
  require history[0].recent.is_empty()
  require every t in 1..history.size { follows(history[t - 1], history[t], arrivals[t]) }

  spec trigger = history[0].trigger
  claim if history[tick].has_fired {
    any first in max(1, tick + 1 - trigger.window)..=tick {
      arrivals[first..tick + 1].sum() >= trigger.needs
        and every t in first..tick { not history[t].has_fired }
    }
  }

  prove every t in 0..history.size {
    kept = history[t].recent.size
    history[t].trigger == trigger
      and kept <= t
      and history[t].recent == arrivals[t + 1 - kept..t + 1]
      and every earlier in t + 1 - kept..t + 1 { not history[earlier].has_fired }
  }
}
