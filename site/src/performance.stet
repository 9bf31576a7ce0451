// A network being played. It keeps the taps, the twitches, the habit and the log in step with one
// another, a tick at a time.
import ./habit { Habit }
import ./looper { Looper }
import ./network { Network, keeps_junction }
import ./taps { Cue, Hold, Holder, Taps }
import ./tick_log { Entry, TickLog }
import ./twitches { PlaceInBar, Twitches }
import ./wiring { Id, Wiring }

pub const ticks_per_beat = 4

// After this many ticks with nothing going on, the clock stops, so the last phrase stays in view.
const ticks_until_idle = 8

// A pulse counts as circling if, left alone, there would still be one this many ticks from now.
const forecast_ticks = 128

pub type Performance {
  pub readonly network: Network,
  pub readonly looper: Looper,
  pub readonly taps: Taps = Taps(),
  pub readonly twitches: Twitches = Twitches(),
  pub readonly log: TickLog = TickLog(),
  pub readonly now: Int = 0,
  pub readonly is_circling: Bool = false,
  quiet_ticks: Int = ticks_until_idle,
}
  claim @quiet_ticks < ticks_until_idle or network.is_settled(@network)
  // Between two ticks, only Hush can end a rest, and only a pinch or an edit changes anything else.
  claim every method except [advance, hush] { network.wakes_nothing(old @network, @network) }
  claim every method except [advance, hush, pinch, rewire] { identical(@network, old @network) }
  // Only a tick moves time on, and nothing makes or loses a waiting tap on the side.
  claim every method except [advance] { @now == old @now }
  claim every method except [advance, cue, tap, press, rewire, hush] {
    @taps.cues == old @taps.cues
  }
  // The habit has no tap on a junction that's gone, and nothing changes it or its place on the
  // side.
  claim @looper.habit.fits(@network.wiring)
  claim every hold in @taps.holds { @network.wiring.nodes.has(hold.junction) }
  claim every method except [rewire, set_habit] {
    old @looper.is_listening() or identical(@looper.habit, old @looper.habit)
  }
  claim every method except [advance, tap, press, rewire, set_habit] {
    identical(@looper.habit, old @looper.habit)
  }
  claim every method except [advance, rewire, set_habit, set_repeating, hush, begin] {
    not old @looper.is_going() or (@looper.is_going() and @looper.next == old @looper.next)
  }
  claim every method except [start_recording] {
    old @looper.is_listening() or not @looper.is_listening()
  }
  // The habit leaves out a tap only if it has just been recorded, and so is about to arrive live.
  claim every (junction, _) in @looper.newest { @taps.cues.has(Cue { junction }) }
  // The habit and the twitches share one bar.
  claim @twitches.downbeat <= @now
  claim not (is_twitching(self) and @looper.is_going())
    or @looper.next % 16 == twitches.place_in_bar(@twitches, @now)
  // Only `begin` moves twitches that are playing, and nothing switches Twitching on the side.
  claim every method except [begin] {
    not is_twitching(old self) or @twitches.downbeat == old @twitches.downbeat
  }
  claim every method except [begin, set_twitching, hush] { @twitches.is_on == old @twitches.is_on }

pub fn Performance.new(take wiring: Wiring, take habit: Habit = Habit()) -> Performance {
  require habit.fits(wiring)
  claim identical(result.network.wiring, wiring) and network.is_fresh(result.network)
  claim identical(result.looper.habit, habit) and result.looper.mode == :stopped

  Performance { network: Network(wiring), looper: Looper(habit) }
}

// A cue is one of the page's own taps, so it isn't recorded.
pub fn Performance.cue(edit self, cue: Cue) {
  claim @taps.cues == old @taps.cues + [cue]

  @taps.cue(cue)
}

pub fn Performance.tap(edit self, junction: Id, is_late: Bool = false) {
  require @network.wiring.nodes.has(junction)
  claim is_tapped(old self, self, junction, is_late)

  @cue(Cue { junction })
  @looper.remember(junction, is_late, @twitches_place())
}

// Taps a junction, and then rolls on it until `holder` lets go.
pub fn Performance.press(edit self, take holder: Holder, junction: Id, is_late: Bool = false) {
  require @network.wiring.nodes.has(junction)
  claim is_tapped(old self, self, junction, is_late)

  @tap(junction, is_late: is_late)
  @taps.hold(Hold { holder, junction, since: @now, is_late })
}

// The rules for a live tap. Recorded or not, late or not, it adds just one pulse to the next tick.
spec fn is_tapped(before: Performance, after: Performance, junction: Id, is_late: Bool) -> Bool {
  after.taps.cues == before.taps.cues + [Cue { junction, delay: 0 }]
    and (every id: Id {
      looper.repeats(after.looper, id) == looper.repeats(before.looper, id)
    })
    and looper.remembers(before.looper, after.looper, junction, is_late, joining(before))
}

pub fn Performance.release(edit self, holder: Holder) { @taps.release(holder) }

pub fn Performance.release_all(edit self) { @taps.release_all() }

spec fn is_twitching(show: Performance) -> Bool {
  twitches.is_twitching(show.twitches, show.network.wiring)
}

// Where a habit would join the twitches, if it were started now.
spec fn joining(show: Performance) -> Int? {
  twitches.joining(show.twitches, show.network.wiring, show.now)
}

fn Performance.twitches_place(self) -> PlaceInBar? {
  claim result == joining(self)

  @twitches.place(@network.wiring, @now)
}

// Twitches that begin while the habit is going fall in with it. Any that were already playing are
// in its bar, and so don't move.
fn join_habit(edit twitches: Twitches, wiring: Wiring, looper: Looper, now: Int) {
  if twitches.are_playing(wiring) and looper.is_going() { twitches.fall_in(now, looper.next) }
}

pub fn Performance.set_twitching(edit self, is_on: Bool) {
  claim @twitches.is_on == is_on

  @twitches.switch(is_on)
  join_habit(edit @twitches, @network.wiring, @looper, @now)
}

// Starts the twitches on the next tick, and the habit with them, if there's anything to play.
pub fn Performance.begin(edit self) {
  claim @twitches.is_on and @twitches.downbeat == @now
  claim @looper.mode == if @looper.habit.is_empty() { :stopped } else { :repeating }
  claim @looper.next == 0

  @twitches.begin(@now)
  @looper.set_repeating(false, none)
  @looper.set_repeating(not @looper.habit.is_empty(), none)
}

pub fn Performance.set_repeating(edit self, is_on: Bool) {
  claim @looper.is_going() == is_on
  claim @looper.is_listening() == (is_on and old @looper.is_listening())
  claim if is_on {
    @looper.next == if old @looper.is_going() { old @looper.next } else { joining(old self) else 0 }
  }

  @looper.set_repeating(is_on, @twitches_place())
}

// This switches Repeat on, except that an empty, stopped habit waits for its first tap.
pub fn Performance.start_recording(edit self) {
  spec was = old @looper
  claim @looper.mode
    == if not was.is_going() and was.habit.is_empty() { :waiting } else { :recording }
  claim if @looper.is_going() and not was.is_going() { @looper.next == (joining(old self) else 0) }

  @looper.start_recording(@twitches_place())
}

pub fn Performance.stop_recording(edit self) {
  claim looper.carries_on(old @looper, @looper)

  @looper.stop_recording()
}

pub fn Performance.set_habit(edit self, take habit: Habit) {
  require habit.fits(@network.wiring)
  claim identical(@looper.habit, habit) and looper.carries_on(old @looper, @looper)

  @looper.set_habit(habit)
}

pub fn Performance.pinch(edit self, nerve: Id, stretch: Size) {
  claim network.is_pinched(old @network, @network, nerve, stretch)

  @network.pinch(nerve, stretch)
  @quiet_ticks = 0
  @look_ahead()
}

pub fn Performance.rewire(edit self, take wiring: Wiring) {
  claim identical(@network.wiring, wiring) and network.carries_over(old @network, @network)
  claim taps.carries_over(old @taps, @taps, old @network.wiring, wiring)

  // The habit's taps stay with their junction too, and go if that does.
  claim looper.carries_on(old @looper, @looper) and @looper.habit.bars == old @looper.habit.bars
  claim every id: Id {
    every slot: Size {
      @looper.habit.has(id, slot)
        == ((old @looper).habit.has(id, slot) and keeps_junction(old @network.wiring, wiring, id))
    }
  }

  join_habit(edit @twitches, wiring, @looper, @now)
  @looper.rewire(@network.wiring, wiring)
  @taps.rewire(@network.wiring, wiring)
  @log.add_edit(@network.losses_in_edit(wiring), @network.wiring)
  @network.rewire(wiring)
  @is_circling = will_circle(@network)
}

// Stops everything, and leaves the body fully rested. It keeps the habit, the log and the twitches'
// bar.
pub fn Performance.hush(edit self) {
  claim identical(@network.wiring, old @network.wiring) and network.is_fresh(@network)
  claim not @is_busy() and @looper.mode == :stopped

  @twitches.switch(false)
  @log.forget_edits()
  self = Performance {
    network: Network(@network.wiring),
    looper: Looper(@looper.habit),
    twitches: @twitches,
    log: @log,
    now: @now,
  }
}

pub fn Performance.is_busy(self) -> Bool {
  // If the clock stopped too soon, a tap or a pulse would hang, and a rest or a window would last.
  claim result
    or (network.is_settled(@network) and @taps.cues.is_empty() and @taps.holds.is_empty())
  claim result or not @twitches.is_on or every _, node in @network.wiring.nodes { node.twitch == 0 }
  claim result or not @looper.is_going()

  @quiet_ticks < ticks_until_idle
    or not @taps.is_empty()
    or @looper.is_going()
    or @twitches.are_playing(@network.wiring)
}

// Plays one tick.
pub fn Performance.advance(edit self) -> Entry {
  // The network moves on by exactly one tick, and hears each tap that's due exactly once.
  claim network.follows(old @network, @network, id => taps_at(old self, id))
  claim result.tick == old @now and @now == old @now + 1

  claim taps.follows(old @taps, @taps)
  claim looper.follows(old @looper, @looper, @taps.holds, old @now)

  // However the two were started, a twitch that fits a bar falls on slot 1 of each pass, and on
  // the same other slots too.
  claim every id, node in old @network.wiring.nodes {
    if old @twitches.is_on and node.twitch is 1 | 2 | 4 | 8 | 16 and @looper.is_going() {
      (twitches.taps_at(old @twitches, old @network.wiring, id, old @now) == 1)
        == (looper.slot_back(@looper, 1) % node.twitch == 0)
    }
  }

  // What goes to the speaker is one strike for each junction that fired, with that junction's
  // sound.
  claim network.lists_each_firing_once(
    result.strikes.map(strike => strike.junction),
    @network.junctions,
  )
  claim every strike in result.strikes {
    @network.wiring.nodes.get(strike.junction)?.sound == strike.sound
  }

  // Nothing that's resting fires, and a tap on a ready junction that needs no more is never lost.
  claim every strike in result.strikes { (old @network).junctions[strike.junction].rest_left == 0 }
  claim every id, nerve in old @network.nerves {
    every at, was in nerve.stretches {
      was.rest_left == 0 or @network.nerves[id].stretches[at].pulse is none
    }
  }

  claim every id, was in old @network.junctions {
    if was.rest_left == 0
        and was.trigger.needs == 1
        and (old @taps.cues).has(Cue { junction: id }) {
      result.strikes.any(strike => strike.junction == id)
    }
  }

  repeated = @looper.taps_due()
  due = @taps.due(@now) + @twitches.due(@network.wiring, @now) + repeated
  @looper.advance(@taps.holds, @now, @twitches_place())
  @taps.advance()
  report = @network.tick(due)

  @log.count_repeats(repeated.size)
  entry = @log.add_tick(@now, report, @network.wiring)

  @quiet_ticks = if due.is_empty() and @network.is_still() { @quiet_ticks + 1 } else { 0 }
  @now += 1
  if not due.is_empty() or not @network.has_pulse() { @look_ahead() }
  entry
}

// How many taps a junction gets in the next tick: those that were waiting for it, one for each
// finger that's rolling on it, its own twitch, and the habit's.
spec fn taps_at(show: Performance, junction: Id) -> Int {
  taps.taps_at(show.taps, junction, show.now)
    + twitches.taps_at(show.twitches, show.network.wiring, junction, show.now)
    + looper.repeats(show.looper, junction)
}

// Left alone, a loop goes on as it was forecast to, so only a tap or a pinch calls for this.
fn Performance.look_ahead(edit self) {
  was_circling = @is_circling
  @is_circling = will_circle(@network)
  if was_circling and not @is_circling { @log.count_stopped_loop() }
}

fn will_circle(take future: Network) -> Bool {
  for _ in 0..forecast_ticks {
    if not future.has_pulse() { return false }
    _ = future.tick([])
  }

  true
}
