import ./anatomy { Part }
import ./point { Point }
import ./sketch { Sketch }
import ./tick_log { Spark, Tally }
import ./tour
import ./wiring { Link, Twitch }

const thumb = Part.left_thumb.id()

// The ticks, out of the next `count`, in which a junction sounds.
fn ticks_of(edit show: Performance, junction: Id, count: Int) -> List<Int> {
  var ticks = List<Int>()
  for _ in 0..count {
    entry = show.advance()
    if entry.strikes.any(strike => strike.junction == junction) { ticks.push(entry.tick) }
  }

  ticks
}

test "a held junction rolls until it's let go" {
  var show = Performance(Wiring())
  show.press(:key("r"), thumb)
  expect ticks_of(edit show, thumb, 9) == [0, 4, 6, 8]
  show.release(:pointer(1))
  expect ticks_of(edit show, thumb, 2) == [10]
  show.release(:key("r"))
  expect ticks_of(edit show, thumb, 20).is_empty() and not show.is_busy()
}

test "a tap that's over before the next tick still counts" {
  var show = Performance(Wiring())
  show.press(:pointer(1), thumb)
  show.release(:pointer(1))
  expect ticks_of(edit show, thumb, 9) == [0]
}

test "removing a junction ends its roll, so the next one to get its id isn't tapped" {
  var plan = Sketch()
  plan.junction("Elbow", 300, 300, :click)
  var show = Performance(plan.wiring)
  show.press(:pointer(1), 17)
  show.rewire(Wiring())
  show.rewire(plan.wiring)
  expect not show.is_busy() and ticks_of(edit show, 17, 9).is_empty()
}

test "each waiting tap counts once, in its own tick" {
  var plan = Sketch()
  plan.trigger("Left thumb", needs: 2, window: 1)
  var show = Performance(plan.wiring)
  for delay in [7, 0, 3, 7, 9, 3] { show.cue(Cue { junction: thumb, delay }) }
  expect ticks_of(edit show, thumb, 20) == [3, 7] and show.log.tally == Tally { hits: 2 }
}

test "a twitch taps only while twitching is on" {
  var plan = Sketch()
  plan.twitch("Left thumb", 3)
  var show = Performance(plan.wiring)
  expect not show.is_busy() and ticks_of(edit show, thumb, 4).is_empty()
  show.set_twitching(true)
  expect show.is_busy() and ticks_of(edit show, thumb, 9) == [6, 9, 12]
  show.hush()
  expect not show.is_busy()
}

test "the clock runs until even the longest rest is over" {
  var plan = Sketch()
  plan.nerve("Left thumb", "Brain", 1, rest: 16)
  var show = Performance(plan.wiring)
  show.cue(Cue { junction: thumb })
  while show.is_busy() { _ = show.advance() }
  expect show.now == 24
}

test "only a pulse that's bound for a loop counts as circling" {
  var show = Performance(tour.body)
  show.cue(Cue { junction: Part.left_big_toe.id() })
  _ = show.advance()
  expect not show.is_circling
  show.cue(Cue { junction: Part.right_big_toe.id() })
  show.cue(Cue { junction: Part.right_little_toe.id(), delay: 16 })
  for _ in 0..16 { _ = show.advance() }
  expect show.is_circling
  _ = show.advance()
  expect not show.is_circling and show.log.tally.loops_stopped == 1
}

test "a collision is logged where it happens, and is counted once" {
  var show = Performance(tour.body)
  show.cue(Cue { junction: thumb })
  show.cue(Cue { junction: Part.right_thumb.id(), delay: 2 })
  for _ in 0..54 { _ = show.advance() }
  expect show.log.entries.size == 48 and show.log.entries[0].tick == 6

  // The shoulders are 8 stretches of 28 units apart, and the left pulse crosses 5 of them.
  expect show.log.entries.flat_map(entry => entry.sparks)
    == [Spark { fate: :collided, at: Point { x: 528.0, y: 335.0 } }]
  expect show.log.tally == Tally { hits: 13, collided: 1, dropped: 0 }
}

// A ring between the thumbs, whose pulse has just got to one stretch of the 8-tick nerve 0.
fn circling_at(stretch: Size) -> Performance {
  var plan = Sketch()
  plan.nerve("Left thumb", "Right thumb", 8)
  plan.nerve("Right thumb", "Left thumb", 2)
  var show = Performance(plan.wiring)
  show.cue(Cue { junction: thumb })
  for _ in 0..=stretch { _ = show.advance() }
  show
}

test "a pinch counts as stopping a loop only if it's in time" {
  var ahead = circling_at(2), behind = circling_at(2)
  ahead.pinch(0, 6)
  behind.pinch(0, 1)
  expect not ahead.is_circling and ahead.log.tally.loops_stopped == 1
  expect behind.is_circling and behind.log.tally.loops_stopped == 0
}

test "a chain counts as a loop only if it takes 128 ticks or more" {
  for last in [15, 16] {
    var plan = Wiring()
    for from in 0..8 {
      _ = plan.add_link(Link { from, to: from + 1, crossing: if from < 7 { 16 } else { last } })
    }

    var show = Performance(plan)
    show.cue(Cue { junction: 0 })
    _ = show.advance()
    expect show.is_circling == (last == 16)
  }
}

fn relink(edit show: Performance, change: fn(Link) -> Link) {
  var plan = show.network.wiring
  plan.replace_link(0, change(plan.links[0]))
  show.rewire(plan)
}

test "shortening a nerve keeps a pulse whose stretch remains, and the loop gets quicker" {
  var show = circling_at(6)
  relink(edit show, link => Link { ..link, crossing: 7 })
  expect ticks_of(edit show, thumb, 21) == [9, 18, 27]
  expect show.is_circling and show.log.tally.dropped == 0
}

test "shortening a nerve drops a pulse whose stretch is cut off, and shows where it was" {
  var show = circling_at(7)
  relink(edit show, link => Link { ..link, crossing: 7 })
  expect not show.is_circling and show.is_busy()

  // The thumbs are at 268 and 732, so each of the eight stretches was 58 long.
  expect show.advance().sparks == [Spark { fate: :dropped, at: Point { x: 703.0, y: 190.0 } }]
  expect ticks_of(edit show, thumb, 20).is_empty()
  expect show.log.tally == Tally { hits: 1, dropped: 1 }
}

test "switching Two-way off drops a pulse that's going backward, and keeps one that's not" {
  var show = circling_at(1)
  relink(edit show, link => Link { ..link, is_two_way: true })
  show.cue(Cue { junction: Part.right_thumb.id() })
  _ = show.advance()
  relink(edit show, link => Link { ..link, is_two_way: false })
  expect ticks_of(edit show, Part.right_thumb.id(), 6) == [8]
  expect show.log.tally.dropped == 1 and show.log.tally.collided == 0
}

test "reversing or removing a nerve drops its pulse" {
  var reversed = circling_at(3), removed = circling_at(3)
  relink(edit reversed, link => link.reversed())
  removed.rewire(Wiring())
  expect ticks_of(edit reversed, thumb, 20).is_empty() and reversed.log.tally.dropped == 1
  expect ticks_of(edit removed, thumb, 20).is_empty() and removed.log.tally.dropped == 1
}

// A ring through junction 17, which rests for long, beside a nerve between the thumbs.
fn ring_through(name: Str) -> Wiring {
  var plan = Sketch()
  plan.junction(name, 300, 300, :click)
  plan.trigger(name, rest: 16)
  plan.nerve("Brain", name, 4, rest: 16)
  plan.nerve(name, "Brain", 4, rest: 16)
  plan.nerve("Left thumb", "Right thumb", 4)
  plan.wiring
}

test "a junction that takes another's place is rested, and so are its nerves, which are emptied" {
  var show = Performance(ring_through("Elbow"))
  for junction in [17, Part.brain.id(), thumb] { show.cue(Cue { junction }) }
  _ = show.advance()
  show.rewire(ring_through("Knee"))
  show.cue(Cue { junction: 17 })
  sounded = List.filled_by(6, _ => show.advance().strikes.map(strike => strike.junction))
  expect sounded == [[17], [], [], [Part.right_thumb.id()], [Part.brain.id()], []]
  expect show.log.tally == Tally { hits: 6, dropped: 2 }
}

fn habit_of(slots: [Size]) -> Habit {
  var habit = Habit(1)
  for slot in slots { habit.set(thumb, slot, true) }
  habit
}

test "Repeat plays from slot 1 on the next tick, round and round, and keeps the clock going" {
  var show = Performance(Wiring(), habit: habit_of([0, 5]))
  expect not show.is_busy() and ticks_of(edit show, thumb, 3).is_empty()
  show.set_repeating(true)
  expect ticks_of(edit show, thumb, 35) == [3, 8, 19, 24, 35]
  show.set_habit(Habit())
  expect ticks_of(edit show, thumb, 40).is_empty() and show.is_busy()
}

test "switching Repeat off leaves a pulse on its way, and Hush doesn't, and both keep the habit" {
  var plan = Sketch()
  plan.nerve("Left thumb", "Brain", 4)
  var show = Performance(plan.wiring, habit: habit_of([0]))
  show.set_repeating(true)
  _ = show.advance()
  is_hushed = each(true, false)
  if is_hushed { show.hush() } else { show.set_repeating(false) }
  expect ticks_of(edit show, Part.brain.id(), 40) == if is_hushed { [] } else { [4] }
  expect not show.is_busy() and show.looper.habit == habit_of([0])
}

fn recording(take habit: Habit) -> Performance {
  var show = Performance(Wiring(), habit: habit)
  show.start_recording()
  show
}

test "a late tap and its roll are heard as ever, and are remembered a slot earlier" {
  var show = recording(habit_of([0]))
  expect ticks_of(edit show, thumb, 5) == [0]
  show.press(:key("r"), thumb, is_late: true)
  expect ticks_of(edit show, thumb, 7) == [5, 9, 11]
  show.release_all()
  expect show.looper.habit == habit_of([0, 4, 8, 10])
  expect ticks_of(edit show, thumb, 20) == [16, 20, 24, 26]
}

test "an empty, stopped habit waits for the first tap, which is slot 1 even if it's late" {
  var show = recording(Habit(1))
  _ = show.advance()
  expect show.looper.mode == :waiting and not show.is_busy()
  is_late = each(true, false)
  show.tap(thumb, is_late: is_late)
  expect show.looper.mode == :recording and show.looper.habit == habit_of([0])
  expect ticks_of(edit show, thumb, 20) == [1, if is_late { 16 } else { 17 }]
}

// The pinky twitches at this gap, and has been at it for `ticks`.
fn twitching_for(gap: Twitch, ticks: Int, take habit: Habit) -> Performance {
  var plan = Sketch()
  plan.twitch("Left pinky", gap)
  var show = Performance(plan.wiring, habit: habit)
  show.set_twitching(true)
  for _ in 0..ticks { _ = show.advance() }
  show
}

test "on a twitching body, a first tap is in the first bar, even if it's just behind that bar's end" {
  bars = each(1, 2, 4)
  (ticks, is_late, slot) = each((32, false, 0), (33, true, 0), (32, true, 15), (31, false, 15))
  var show = twitching_for(16, ticks, Habit(bars))
  show.start_recording()
  show.tap(thumb, is_late: is_late)
  expect show.looper.habit.has(thumb, slot)
  again = ticks + 16 * bars - if is_late { 1 } else { 0 }
  expect ticks_of(edit show, thumb, 16 * bars + 1) == [ticks, again]
}

test "a roll that starts a waiting habit joins the twitches too" {
  var show = twitching_for(16, 3, Habit(1))
  show.press(:key("r"), thumb)
  _ = show.advance()
  show.start_recording()
  expect ticks_of(edit show, thumb, 6) == [7, 9] and show.looper.habit == habit_of([7, 9])
}

test "a twitch that doesn't fit a bar keeps its beat through a take, and starts afresh with the body" {
  var show = twitching_for(20, 23, habit_of([0]))
  show.start_recording()
  show.set_twitching(false)
  show.set_twitching(true)
  show.set_habit(show.looper.habit.resized(4))
  expect ticks_of(edit show, Part.left_pinky.id(), 40) == [40, 60]
  show.hush()
  show.begin()
  expect ticks_of(edit show, Part.left_pinky.id(), 21) == [63, 83]
}

fn needing_two() -> Wiring {
  var plan = Sketch()
  plan.trigger("Left thumb", needs: 2, window: 1)
  plan.wiring
}

test "a tap that's being remembered is one pulse, and one on top of an older tap is a second" {
  var show = Performance(needing_two(), habit: Habit(1))
  show.start_recording()
  for _ in 0..2 {
    show.tap(thumb)
    _ = ticks_of(edit show, thumb, 16)
  }

  expect show.log.entries.filter(entry => not entry.strikes.is_empty()).map(entry => entry.tick)
    == [16]
  expect ticks_of(edit show, thumb, 32).is_empty() and show.looper.habit == habit_of([0])
}

test "a tap is still one pulse if its take ends, or Repeat starts again, before it arrives" {
  var show = Performance(needing_two(), habit: Habit(1))
  show.start_recording()
  show.tap(thumb, is_late: each(true, false))
  if each(true, false) { show.stop_recording() } else { show.set_repeating(false) }
  show.set_repeating(true)
  expect ticks_of(edit show, thumb, 40).is_empty() and show.looper.habit == habit_of([0])
}

test "twitches, pinches and the page's own taps aren't remembered" {
  var plan = Sketch()
  plan.twitch("Left thumb", 3)
  plan.nerve("Left thumb", "Brain", 2)
  var show = Performance(plan.wiring)
  show.set_twitching(true)
  show.start_recording()
  if each(true, false) { show.set_repeating(true) }
  show.pinch(0, 1)
  show.cue(Cue { junction: thumb, delay: 20 })
  expect ticks_of(edit show, thumb, 8) == [0, 3, 6] and ticks_of(edit show, thumb, 32).has(20)
  expect show.looper.habit.is_empty()
}
