// A slow, plain model of a performance, written from README.md. Its pulses are things that travel,
// and its rests are times on a calendar, so it shares nothing with the real one but the wiring.
import random
import ./habit { Habit, bar_choices }
import ./junction { Trigger }
import ./performance { Performance }
import ./point { Spot }
import ./taps { Cue }
import ./voice { Sound }
import ./wiring { Id, Link, Node, Twitch, Wiring }

// `way` is 1 for forward, and -1 for backward.
data Runner { nerve: Id, at: Int, way: Int }

data Touch { junction: Id, tick: Int, is_late: Bool = false }

// One of the habit's taps.
data Memory { junction: Id, slot: Int }

data Model {
  plan: Wiring,
  now: Int = 0,
  runners: List<Runner> = [],
  // The first tick in which each can fire again.
  stretch_wakes: Map<(Id, Int), Int> = Map(),
  junction_wakes: Map<Id, Int> = Map(),
  heard: List<Touch> = [],
  taps: List<Touch> = [],
  fingers: Map<Int, Touch> = Map(),
  is_twitching: Bool = false,
  // A tick in which every twitch falls, and their bar begins.
  twitches_began: Int = 0,
  collided: Int = 0,
  dropped: Int = 0,
  memories: List<Memory> = [],
  slots: Int = 16,
  is_record_on: Bool = false,
  // While Repeat is on, a tick that has slot 1.
  pass_began: Int? = none,
  // The tick in which each of the memories was played live.
  played_live: Map<Memory, Int> = Map(),
}

fn Model.slot_at(self, tick: Int) -> Int? { (tick - try @pass_began).floor_mod(@slots) }

fn Model.has_twitches_playing(self) -> Bool {
  @is_twitching and @plan.nodes.values().any(node => node.twitch != 0)
}

// Switches Repeat on. Slot 1 is `tick`, or on a twitching body, the start of the bar that it's in.
fn Model.repeat_from(edit self, tick: Int) {
  if @pass_began is not none { return }

  var first = tick
  while @has_twitches_playing() and (first - @twitches_began) % 16 != 0 { first -= 1 }
  @pass_began = first
}

// The twitches have just begun, so they fall in with a habit that's going.
fn Model.start_twitches(edit self) {
  first = @pass_began else return
  while (first - @twitches_began) % 16 != 0 { @twitches_began -= 1 }
}

fn Model.remember(edit self, junction: Id, is_late: Bool) {
  if not @is_record_on { return }

  tick = if is_late { @now - 1 } else { @now }
  @repeat_from(tick)
  memory = Memory { junction, slot: @slot_at(tick) else panic("Repeat has just come on") }
  if @memories.has(memory) { return }
  @memories.push(memory)
  @played_live[memory] = @now
}

fn Model.set_slots(edit self, slots: Int) {
  @pass_began = @slot_at(@now).map(slot => @now - slot)
  for memory in copy @memories {
    for slot in memory.slot + @slots..slots by @slots { @memories.push(Memory { ..memory, slot }) }
  }

  @memories.retain(memory => memory.slot < slots)
  @slots = slots
}

// Takes out each pair of pulses that face each other from at most `reach` stretches apart.
fn Model.collide(edit self, reach: Int, is_among: fn(Runner) -> Bool) {
  for one in copy @runners {
    other = copy @runners.first_where(it => {
      it.nerve == one.nerve and one.way == 1 and it.way == -1 and 0 <= it.at - one.at <= reach
    }) else continue

    if not is_among(other) { continue }
    @runners.retain(it => it != one and it != other)
    @collided += 1
  }
}

fn Model.tapped(edit self) -> List<Id> {
  var tapped = @taps.filter(tap => tap.tick == @now).map(tap => tap.junction)
  for _, press in copy @fingers {
    if @now >= press.tick + 4 and (@now - press.tick) % 2 == 0 {
      tapped.push(press.junction)
      @remember(press.junction, press.is_late)
    }
  }

  for memory in @memories {
    if @slot_at(@now) == memory.slot and @played_live.get(memory) != @now {
      tapped.push(memory.junction)
    }
  }

  for id, node in @plan.nodes {
    if @is_twitching and node.twitch != 0 and (@now - @twitches_began) % node.twitch == 0 {
      tapped.push(id)
    }
  }

  tapped
}

// Returns the junctions that fire.
fn Model.hear(edit self, arrivals: [Id]) -> List<Id> {
  var fired = List<Id>()
  for id in arrivals {
    if @now < (@junction_wakes.get(id) else 0) {
      if not fired.has(id) { @dropped += 1 }
      continue
    }

    trigger = @plan.nodes[id].trigger
    @heard.push(Touch { junction: id, tick: @now })
    if @heard.count(it => it.junction == id and it.tick > @now - trigger.window) >= trigger.needs {
      fired.push(id)
      @heard.retain(it => it.junction != id)
      @junction_wakes[id] = @now + 1 + trigger.rest
    }
  }

  fired
}

fn Model.tick(edit self) -> List<Id> {
  @collide(1, _ => true)
  var arrivals = @tapped(), moving = List<Runner>(), leaving = List<Runner>()
  for runner in @runners {
    link = @plan.links[runner.nerve]
    if 0 <= runner.at + runner.way < link.crossing {
      moving.push(Runner { ..runner, at: runner.at + runner.way })
    } else {
      leaving.push(runner)
      arrivals.push(if runner.way == 1 { link.to } else { link.from })
    }
  }

  fired = @hear(arrivals)
  for nerve, link in @plan.links {
    var sent = List<Runner>()
    if fired.has(link.from) { sent.push(Runner { nerve, at: 0, way: 1 }) }
    if fired.has(link.to) and link.is_two_way {
      sent.push(Runner { nerve, at: link.crossing - 1, way: -1 })
    }

    moving += sent.filter(it => not leaving.has(Runner { ..it, way: -it.way }))
  }

  @runners = moving.filter(it => @now >= (@stretch_wakes.get((it.nerve, it.at)) else 0))
  @dropped += moving.size - @runners.size
  for it in @runners {
    @stretch_wakes[(it.nerve, it.at)] = @now + 1 + @plan.links[it.nerve].rest
  }

  @now += 1
  fired
}

fn began_as(node: Node) -> Text { node.renamed_from else node.name }

fn Model.has_junction_in(self, next: Wiring, junction: Id) -> Bool {
  next.nodes.get(junction).map(began_as) == began_as(@plan.nodes[junction])
}

fn Model.has_stretch_in(self, next: Wiring, nerve: Id, at: Int) -> Bool {
  (was, now) = (@plan.links[nerve], next.links.get(nerve) else return false)
  [was.from, was.to].all(end => @has_junction_in(next, end))
    and now.from == was.from
    and now.to == was.to
    and at < now.crossing
}

fn Model.has_place_in(self, next: Wiring, runner: Runner) -> Bool {
  @has_stretch_in(next, runner.nerve, runner.at)
    and (runner.way == 1 or next.links[runner.nerve].is_two_way)
}

// Nothing on the nerve moves. It's only counted from its other end.
fn Model.reverse(edit self, nerve: Id) {
  link = copy @plan.links[nerve]
  for edit runner in @runners {
    if runner.nerve == nerve {
      runner = Runner { nerve, at: link.crossing - 1 - runner.at, way: -runner.way }
    }
  }

  wakes = List.filled_by(link.crossing, at => @stretch_wakes.get((nerve, at)) else 0)
  for at, tick in wakes.reversed() { @stretch_wakes[(nerve, at)] = tick }
  @plan.replace_link(nerve, link.reversed())
}

fn Model.rewire(edit self, next: Wiring) {
  for nerve, link in next.links {
    if @plan.links.get(nerve).map(was => (was.to, was.from)) == (link.from, link.to) {
      @reverse(nerve)
    }
  }

  before = copy self
  @collide(0, it => not before.has_place_in(next, it))
  @dropped += @runners.count(it => not before.has_place_in(next, it))
  @runners.retain(it => before.has_place_in(next, it))
  @stretch_wakes.retain((place, _) => before.has_stretch_in(next, place.0, place.1))
  @junction_wakes.retain((id, _) => before.has_junction_in(next, id))
  @heard.retain(it => before.has_junction_in(next, it.junction))
  @heard.retain(
    it => next.nodes.get(it.junction)?.trigger == before.plan.nodes[it.junction].trigger
  )
  @taps.retain(it => before.has_junction_in(next, it.junction))
  @fingers.retain((_, it) => before.has_junction_in(next, it.junction))
  @memories.retain(it => before.has_junction_in(next, it.junction))
  @played_live.retain((it, _) => before.has_junction_in(next, it.junction))
  @is_record_on = false
  @plan = next
}

// With so few junctions and nerves, pulses keep meeting each other, and edits keep catching them.
// Junction 17 is the one that can be removed.
const junctions: List<Id> = [0, 1, 2, 17]
const most_nerves = 5
const gaps: List<Twitch> = [0, 0, 1, 2, 3, 4, 5, 6, 7, 8, 16, 20]

fn edited(take plan: Wiring, edit dice: random.Rng) -> Wiring {
  (from, to) = (junctions[dice.below(4)], junctions[dice.below(4)])
  (crossing, rest, nerve) = (1 + dice.below(5), 1 + dice.below(6), dice.below(most_nerves))
  node = plan.nodes.get(from) else {
    _ = plan.add_node(Spot { x: 500, y: 400 }, Sound { voice: :ding })
    return plan
  }

  link = plan.links.get(nerve) else {
    if from != to {
      _ = plan.add_link(Link { from, to, crossing, is_two_way: true })
    }

    return plan
  }

  trigger = Trigger { needs: 1 + dice.below(2), window: crossing, rest: 1 + dice.below(3) }
  match dice.below(11) {
    0 => plan.remove_link(nerve)
    1 => plan.remove_node(from)
    2 => plan.replace_link(nerve, link.reversed())
    3 => plan.replace_link(nerve, Link { ..link, rest })
    4 | 5 => plan.replace_link(nerve, Link { ..link, is_two_way: not link.is_two_way })
    6 | 7 => plan.replace_link(nerve, Link { ..link, crossing })
    8 => plan.replace_node(from, Node { ..node, trigger })
    // Another junction takes this one's place, as it can in a Reset.
    9 => {
      name = if began_as(node) == "A" { "B" } else { "A" }
      plan.replace_node(from, Node { ..node, name, renamed_from: none })
    }
    else => plan.replace_node(from, Node { ..node, twitch: gaps[dice.below(gaps.size)] })
  }

  plan
}

// Does one thing that a drummer can do between two ticks, to both.
fn meddle(edit show: Performance, edit model: Model, edit dice: random.Rng) {
  junction = junctions[dice.below(if model.plan.nodes.has(17) { 4 } else { 3 })]
  (finger, nerve, small) = (dice.below(2), dice.below(most_nerves), dice.below(4))
  was_twitching = model.has_twitches_playing()
  match dice.below(17) {
    0..=3 => {
      show.cue(Cue { junction, delay: small })
      model.taps.push(Touch { junction, tick: model.now + small })
    }
    4 => {
      is_late = small < 2
      show.press(:pointer(finger), junction, is_late: is_late)
      model.taps.push(Touch { junction, tick: model.now })
      model.remember(junction, is_late)
      model.fingers.retain((other, _) => other != finger)
      model.fingers[finger] = Touch { junction, tick: model.now, is_late }
    }
    5 | 6 => {
      show.release(:pointer(finger))
      model.fingers.retain((other, _) => other != finger)
    }
    7 | 8 => {
      show.pinch(nerve, small)
      if small < (model.plan.links.get(nerve)?.crossing else 0) {
        edit wakes = model.stretch_wakes.get_or_insert((nerve, small), 0)
        wakes = max(wakes, model.now + 4)
      }
    }
    9 => {
      show.set_twitching(small > 0)
      model.is_twitching = small > 0
    }
    // A rename ends a take, and the model does nothing else about it, whichever name it's given.
    10 => if model.plan.nodes.has(17) {
      model.plan.rename_node(17, ["A", "B", "Kick", "Junction 18"][small]) catch :taken { return }
      show.rewire(model.plan)
      model.is_record_on = false
    }
    else => {
      next = edited(model.plan, edit dice)
      show.rewire(next)
      model.rewire(next)
    }
  }

  if not was_twitching and model.has_twitches_playing() { model.start_twitches() }
}

// Does one thing with the habit, to both.
fn meddle_with_habit(edit show: Performance, edit model: Model, edit dice: random.Rng) {
  junction = junctions[dice.below(if model.plan.nodes.has(17) { 4 } else { 3 })]
  is_yes = dice.below(2) == 0
  match dice.below(16) {
    0..=5 => {
      show.start_recording()
      model.is_record_on = true
      if not model.memories.is_empty() { model.repeat_from(model.now) }
    }
    6..=10 => {
      show.tap(junction, is_late: is_yes)
      model.taps.push(Touch { junction, tick: model.now })
      model.remember(junction, is_yes)
    }
    11 => {
      show.set_repeating(is_yes)
      if is_yes {
        model.repeat_from(model.now)
      } else {
        model.pass_began = none
        model.is_record_on = false
      }
    }
    12 => {
      show.stop_recording()
      model.is_record_on = false
    }
    13 => {
      bars = bar_choices[dice.below(3)]
      show.set_habit(show.looper.habit.resized(bars))
      model.set_slots(16 * bars)
      model.is_record_on = false
    }
    14 => {
      show.set_habit(Habit(show.looper.habit.bars))
      model.memories.clear()
      model.is_record_on = false
    }
    else => {
      var next = show.looper.habit
      memory = Memory { junction, slot: dice.below(model.slots) }
      next.set(junction, memory.slot, is_yes)
      show.set_habit(next)
      model.memories.retain(other => other != memory)
      if is_yes { model.memories.push(memory) }
      model.is_record_on = false
    }
  }
}

fn expect_same_habit(show: Performance, model: Model) {
  expect show.looper.is_listening() == model.is_record_on
  expect show.looper.is_going() == (model.pass_began is not none)
  if model.slot_at(model.now) is some(slot) { expect show.looper.next == slot }
  expect model.memories.all(it => show.looper.habit.has(it.junction, it.slot))
  expect show.looper.habit.rows.values().sum(row => row.count(it => it)) == model.memories.size
}

test "a performance agrees with a plain model, through taps, pinches, edits, takes and hushes" (
  seed: u32,
) {
  has_habit = each(false, true)
  var dice = random.new(seed), model = Model { plan: Wiring() }
  var show = Performance(Wiring(), habit: Habit(1))
  for _ in 0..150 {
    if dice.below(60) == 0 {
      show.hush()
      Model { plan, now, twitches_began, collided, dropped, memories, slots, .. } = model
      model = Model { plan, now, twitches_began, collided, dropped, memories, slots }

      // Choosing the body that's there hushes it first.
      if dice.below(2) == 0 {
        show.begin()
        (model.is_twitching, model.twitches_began) = (true, now)
        if not model.memories.is_empty() { model.pass_began = now }
      }
    }

    for _ in 0..dice.below(3) {
      if has_habit and dice.below(2) == 0 {
        meddle_with_habit(edit show, edit model, edit dice)
      } else {
        meddle(edit show, edit model, edit dice)
      }
    }

    expect show.advance().strikes.map(strike => strike.junction).sorted() == model.tick().sorted()
    expect (show.log.tally.collided, show.log.tally.dropped) == (model.collided, model.dropped)
    expect_same_habit(show, model)
  }
}
