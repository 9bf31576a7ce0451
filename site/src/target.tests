import ./anatomy { Part }
import ./bodies { Body }
import ./drawing
import ./performance { Performance }
import ./taps { Cue }

// Whether a tap on one of its nerves, in one of its first ticks, stops a loop. It's also tried a
// quarter of the way along, since the brain can lie on top of the middle.
fn can_be_pinched_out(plan: Wiring, start: Id) -> Bool {
  lines = plan.links.values().map(link => curve.of_link(plan, link))
  points = lines.map(line => line.at(0.5)) + lines.map(line => line.at(0.25))
  var show = Performance(copy plan)
  show.cue(Cue { junction: start })
  for _ in 0..16 {
    _ = show.advance()
    expect show.is_circling
    for point in points {
      :nerve(id, stretch) = at(plan, point) else continue
      var pinched = copy show
      pinched.pinch(id, stretch)
      if not pinched.is_circling { return true }
    }
  }

  false
}

test "a well-timed tap cancels a loop between any two parts of the body" {
  for from in 0..anatomy.part_count {
    for to in 0..from {
      var plan = Wiring()
      _ = drawing.add_nerve(edit plan, from, to, [])
      _ = drawing.add_nerve(edit plan, to, from, [])
      expect can_be_pinched_out(plan, from)
    }
  }
}

test "a tap on a finger or a toe plays it, whatever nerves are about" {
  for body in Body.all {
    var plan = body.original().wiring
    for from in 0..16 { _ = drawing.add_nerve(edit plan, from, from + 1, []) }
    for part in Part.all {
      for (right, down) in [(0, 0), (21, 0), (-21, 0), (0, 21), (0, -21)] {
        point = Point { x: F64(part.x + right), y: F64(part.y + down) }
        expect at(plan, point) == :junction(part.id())
      }
    }
  }
}
