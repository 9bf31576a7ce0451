import ./sketch { Sketch }

fn slots_of(habit: Habit, junction: Id) -> List<Int> {
  List.filled_by(habit.slot_count(), slot => slot).filter(slot => habit.has(junction, slot))
}

test "a slot holds a junction once, and a row goes with its last tap" {
  var habit = Habit()
  for slot in [31, 4, 4] { habit.set(3, slot, true) }
  expect slots_of(habit, 3) == [4, 31] and habit.rows.keys() == [3]
  for slot in [4, 31] { habit.set(3, slot, false) }
  expect habit == Habit()
}

test "lengthening repeats what's there, and shortening cuts off the end" {
  var habit = Habit()
  habit.set(3, 15, true)
  habit.set(5, 16, true)
  longer = habit.resized(4)
  expect slots_of(longer, 3) == [15, 47] and slots_of(longer, 5) == [16, 48]
  expect slots_of(habit.resized(1), 3) == [15] and habit.resized(1).rows.keys() == [3]
}

fn body_with(name: Str) -> Wiring {
  var plan = Sketch()
  plan.junction(name, 300, 300, :click)
  plan.wiring
}

test "a junction's taps go when it's removed or replaced, and no others do" {
  var habit = Habit()
  for junction in [3, 17] { habit.set(junction, 0, true) }
  habit.rewire(body_with("Elbow"), body_with("Elbow"))
  expect habit.rows.keys() == [3, 17] and not habit.fits(Wiring())
  habit.rewire(body_with("Elbow"), each(Wiring(), body_with("Knee")))
  expect habit.rows.keys() == [3]
}

test "a habit that's read is refused if its bars or its rows are wrong" {
  one_bar = json.encode(List.filled(16, true))
  expect json.try_decode<Habit>(`{"bars":1,"rows":[[3,` + one_bar + "]]}") is not none
  expect json.try_decode<Habit>(`{"bars":2,"rows":[[3,` + one_bar + "]]}") is none
  expect json.try_decode<Habit>(`{"bars":3,"rows":[]}`) is none
}
