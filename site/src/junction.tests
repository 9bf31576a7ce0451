// "!" marks each tick in which the junction fires.
fn firings(trigger: Trigger, arrivals: [Size]) -> Text {
  var junction = Junction(trigger), marks = ""
  for count in arrivals {
    junction.advance(count)
    marks.add(if junction.has_fired { "!" } else { "." })
  }

  marks
}

test "a crowd of pulses makes one firing" { expect firings(Trigger {}, [3, 0, 0]) == "!.." }

test "the second pulse has to come within the window" {
  pair = Trigger { needs: 2, window: 3 }
  expect firings(pair, [1, 0, 1]) == "..!"
  expect firings(pair, [1, 0, 0, 1]) == "...."
  expect firings(pair, [1, 0, 0, 1, 1]) == "....!"
}

test "a window of one tick takes pulses only if they come together" {
  expect firings(Trigger { needs: 2, window: 1 }, [1, 1, 2]) == "..!"
}

test "pulses that come during a rest are lost, and don't count later" {
  expect firings(Trigger { needs: 2, window: 8, rest: 2 }, [2, 1, 1, 1, 1]) == "!...!"
}

test "lowering what a junction needs doesn't fire it" {
  var junction = Junction(Trigger { needs: 2, window: 8 })
  junction.advance(1)
  junction.retune(Trigger { needs: 1, window: 8 })
  junction.advance(0)
  expect not junction.has_fired
}

type Few = Size where it <= 2

test "a junction agrees with a model that remembers every tick" (trigger: Trigger, few: List<Few>) {
  arrivals = few.map(count => Size(count))
  var expected = "", awake_from = 0
  for tick in 0..arrivals.size {
    first = max(awake_from, tick + 1 - trigger.window)
    fires = tick >= awake_from and arrivals[first..tick + 1].sum() >= trigger.needs
    if fires { awake_from = tick + trigger.rest + 1 }
    expected.add(if fires { "!" } else { "." })
  }

  expect firings(trigger, arrivals) == expected
}
