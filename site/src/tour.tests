import ./network { Network }

data Take { sounds: List<(Int, Text)> = [], collisions: Int = 0, is_still_going: Bool = false }

// Plays 80 ticks, with taps given as (tick, name).
fn play(taps: [(Int, Str)]) -> Take {
  var network = Network(body), played = Take {}
  for now in 0..80 {
    report = network.tick(taps.filter(tap => tap.0 == now).map(tap => sketch.id_named(body, tap.1)))
    for id in report.sounded { played.sounds.push((now, body.nodes[id].name)) }
    played.collisions += report.losses.count(loss => loss.fate == :collided)
  }

  Take { ..played, is_still_going: network.has_pulse() }
}

fn Take.ticks_of(self, name: Str) -> List<Int> {
  @sounds.filter(sound => sound.1 == name).map(sound => sound.0)
}

test "a stubbed toe gives a quick slap, and then a slow fill" {
  played = play([(0, "Left big toe")])
  expect played.sounds.map(sound => "{sound.0} {sound.1}") == [
    "0 Left big toe", "1 Left sole", "2 Left thigh", "3 Throat", "4 Brain",
    "6 Left heel", "8 Left knee", "11 Left hip", "14 Left ribs", "18 Left ear", "20 Brain",
  ]
}

test "each finger of the left hand drops its own pattern from a roll" {
  roll = [0, 2, 4, 6, 8, 10, 12]
  expect play(roll.map(now => (now, "Left thumb"))).ticks_of("Left palm") == [1, 3, 5, 7, 9, 11, 13]
  expect play(roll.map(now => (now, "Left pointer"))).ticks_of("Left palm") == [1, 5, 7, 9, 13]
  expect play(roll.map(now => (now, "Left long finger"))).ticks_of("Left palm") == [1, 5, 9, 13]
  expect play(roll.map(now => (now, "Left pinky"))).ticks_of("Left palm") == [1, 7, 13]
}

test "the heart needs both thumbs within three ticks, and their pulses collide" {
  expect play([(0, "Left thumb")]).ticks_of("Heart").is_empty()
  close = play([(0, "Left thumb"), (2, "Right thumb")])
  expect close.ticks_of("Heart") == [12] and close.collisions == 1
  apart = play([(0, "Left thumb"), (3, "Right thumb")])
  expect apart.ticks_of("Heart").is_empty() and apart.collisions == 1
}

test "the right big toe starts a loop of one bar" {
  expect play([(0, "Right big toe")]).ticks_of("Tailbone") == [14, 30, 46, 62, 78]
}

test "the little toe cancels the loop for five ticks from when the tailbone claps" {
  cancels = List.filled_by(16, late => 14 + late).filter(now => {
    not play([(0, "Right big toe"), (now, "Right little toe")]).is_still_going
  })

  expect cancels == [14, 15, 16, 17, 18]
}
