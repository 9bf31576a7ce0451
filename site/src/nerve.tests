const nothing = Incoming {}
const at_start = Incoming { from_start: true }
const at_end = Incoming { from_end: true }
const at_both = Incoming { from_start: true, from_end: true }

fn sketch(nerve: Nerve) -> Text {
  nerve.stretches
    .map(stretch => match stretch.pulse {
      some(:forward) => ">"
      some(:backward) => "<"
      some(:colliding) => "X"
      none => if stretch.is_resting() { "~" } else { "." }
    })
    .join("")
}

// A sketch of the nerve after each tick.
fn film(take nerve: Nerve, launches: [Incoming]) -> Text {
  var frames = List<Text>()
  for launched in launches {
    nerve.advance(launched)
    frames.push(sketch(nerve))
  }

  frames.join(" ")
}

fn all_losses(take nerve: Nerve, launches: [Incoming]) -> List<Loss> {
  var losses = List<Loss>()
  for launched in launches {
    losses.extend(nerve.losses(launched))
    nerve.advance(launched)
  }

  losses
}

test "a pulse crosses one stretch in a tick, and leaves it resting" {
  expect film(Nerve(3, 2), [at_start, nothing, nothing, nothing, nothing]) == ">.. ~>. .~> ..~ ..."
  expect film(Nerve(3, 2), [at_end, nothing, nothing]) == "..< .<~ <~."
}

test "a nerve that rests for two ticks takes every third pulse" {
  launches = List.filled(7, at_start)
  expect film(Nerve(1, 2), launches) == "> ~ . > ~ . >"
  expect all_losses(Nerve(1, 2), launches) == List.filled(4, Loss { fate: :dropped, along: 0 })
}

test "pulses that meet inside a stretch both vanish" {
  launches = [at_both, nothing, nothing, nothing]
  expect film(Nerve(3, 1), launches) == ">.< .X. ... ..."
  expect all_losses(Nerve(3, 1), launches) == [Loss { fate: :collided, along: 3 }]
}

test "pulses that meet between two stretches don't slip past each other" {
  launches = [at_both, nothing, nothing, nothing]
  expect film(Nerve(4, 1), launches) == ">..< .><. .... ...."
  expect all_losses(Nerve(4, 1), launches) == [Loss { fate: :collided, along: 4 }]
}

test "a junction's answer doesn't go back down the nerve, and isn't a loss" {
  expect film(Nerve(2, 1), [at_start, nothing, at_end]) == ">. .> .."
  expect all_losses(Nerve(2, 1), [at_start, nothing, at_end]).is_empty()
  expect all_losses(Nerve(2, 1), [at_end, nothing, at_start]).is_empty()
}

test "a pinch stops a pulse that's near, and has worn off for one that's far" {
  launches = [at_start] + List.filled(7, nothing)
  var near = Nerve(6, 1), far = Nerve(6, 1)
  near.pinch(3)
  far.pinch(4)
  expect all_losses(near, launches) == [Loss { fate: :dropped, along: 6 }]
  expect all_losses(far, launches).is_empty()
}

test "every pulse that gets in either comes out or is reported lost" (
  crossing: Crossing,
  rest: Rest,
  launches: List<Incoming>,
) {
  var nerve = Nerve(crossing, rest), balance = 0
  for launched in launches + List.filled(longest_crossing + 1, nothing) {
    if launched.from_start and not nerve.reaches_start() { balance += 1 }
    if launched.from_end and not nerve.reaches_end() { balance += 1 }
    balance -= [nerve.reaches_start(), nerve.reaches_end()].count(is_out => is_out)
    balance -= nerve.losses(launched).sum(loss => if loss.fate == :collided { 2 } else { 1 })
    nerve.advance(launched)
  }

  expect balance == 0 and not nerve.has_pulse()
}
