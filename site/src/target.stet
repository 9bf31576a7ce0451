// Finds what a pointer is on. Fingers are clumsy, so a near miss counts.
import ./anatomy
import ./curve
import ./point { Point }
import ./wiring { Id, Wiring }

const tip_reach = 46.0
const junction_reach = 24.0
const nerve_reach = 16.0

pub type Target = junction(Id) | nerve(id: Id, stretch: Size) | nothing

pub fn junction_at(wiring: Wiring, point: Point) -> Id? {
  near = wiring.nodes.filter_map((id, node) => {
    distance = node.at.point().distance_to(point)
    reach = if anatomy.is_tip(id) { tip_reach } else { junction_reach }
    if distance <= reach { some((id, distance)) } else { none }
  })

  near.min_by(found => found.1)?.0
}

pub fn at(wiring: Wiring, point: Point) -> Target {
  if junction_at(wiring, point) is some(id) { return :junction(id) }

  var best = Target.nothing, least = nerve_reach
  for id, link in wiring.links {
    line = curve.of_link(wiring, link)
    fraction = line.fraction_nearest(point)
    distance = line.at(fraction).distance_to(point)
    if distance < least {
      least = distance
      best = :nerve(id, (fraction * F64(link.crossing)).to_int_clamped(0, link.crossing - 1))
    }
  }

  best
}

test "a point is on a junction, on one stretch of a nerve, or on nothing" {
  var plan = Wiring()
  _ = plan.add_link(wiring.Link { from: 3, to: 4, crossing: 4 })

  // The thumbs are at (268, 190) and (732, 190), so each stretch is 116 long.
  expect at(plan, Point { x: 300.0, y: 190.0 }) == :junction(3)
  expect at(plan, Point { x: 380.0, y: 200.0 }) == :nerve(0, 0)
  expect at(plan, Point { x: 510.0, y: 180.0 }) == :nerve(0, 2)
  expect at(plan, Point { x: 510.0, y: 220.0 }) == :nothing
}
