import ./anatomy { Part }
import ./bodies { Body }
import ./drawing
import ./performance { Cue, Performance }

// Whether a tap on the middle of one of its nerves, in one of its first ticks, stops a loop.
fn can_be_pinched_out(plan: Wiring, start: Id) -> Bool {
  var show = Performance(copy plan)
  show.cue(Cue { junction: start })
  for _ in 0..16 {
    _ = show.advance()
    expect show.is_circling
    for _, link in plan.links {
      :nerve(id, stretch) = at(plan, curve.of_link(plan, link).at(0.5)) else continue
      var pinched = copy show
      pinched.pinch(id, stretch)
      if not pinched.is_circling { return true }
    }
  }

  false
}

test "a well-timed tap cancels a loop between any two parts of the body" {
  for from in 0..anatomy.part_count {
    for to in 0..from {
      var plan = Wiring()
      _ = drawing.add_nerve(edit plan, from, to, [])
      _ = drawing.add_nerve(edit plan, to, from, [])
      expect can_be_pinched_out(plan, from)
    }
  }
}

test "a tap on a finger or a toe plays it, whatever nerves are about" {
  for body in Body.all {
    var plan = body.original().wiring
    for from in 0..16 { _ = drawing.add_nerve(edit plan, from, from + 1, []) }
    for part in Part.all {
      for (right, down) in [(0, 0), (21, 0), (-21, 0), (0, 21), (0, -21)] {
        point = Point { x: F64(part.x + right), y: F64(part.y + down) }
        expect at(plan, point) == :junction(part.id())
      }
    }
  }
}
