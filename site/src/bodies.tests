import ./performance { Performance }
import ./sketch
import ./taps { Cue }

fn after_ticks(body: Body, count: Int) -> Performance {
  var show = Performance(body.original().wiring)
  show.set_twitching(true)
  for part in body.opening() { show.cue(Cue { junction: part.id() }) }
  for _ in 0..count { _ = show.advance() }
  show
}

fn ticks_of(show: Performance, name: Str) -> List<Int> {
  id = sketch.id_named(show.network.wiring, name)
  show.log.entries
    .filter(entry => entry.strikes.any(strike => strike.junction == id))
    .map(entry => entry.tick)
}

test "Jitterbug keeps a backbeat, drops beats, and now and then rings its heart" {
  show = after_ticks(:jitterbug, 96)
  expect ticks_of(show, "Left hip")[..3] == [52, 58, 62]
  expect ticks_of(show, "Right hip")[..3] == [48, 56, 64]
  expect show.log.tally.dropped > 0 and not ticks_of(show, "Heart").is_empty()
}

test "Butterflies keeps one pulse in each of its five loops" {
  show = after_ticks(:butterflies, 300)
  for (name, lap) in [
    ("Belly 2", 16), ("Left hand 1", 12), ("Right hand 1", 20), ("Left foot 1", 24),
    ("Right foot 1", 14),
  ] {
    ticks = ticks_of(show, name)
    expect ticks[1] - ticks[0] == lap
  }
}

test "in Crossfire, one tap sounds every junction once, and the twitches collide" {
  var show = Performance(Body.crossfire.original().wiring)
  show.cue(Cue { junction: Part.left_thumb.id() })
  while show.is_busy() { _ = show.advance() }
  expect show.log.tally.hits == show.network.wiring.nodes.size
  expect after_ticks(:crossfire, 96).log.tally.collided > 0
}
