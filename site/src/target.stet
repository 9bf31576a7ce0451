// Finds what a pointer is on. Fingers are clumsy, so a near miss counts.
import ./anatomy
import ./curve
import ./point { Point }
import ./wiring { Id, Wiring }

const tip_reach = 46.0
const junction_reach = 24.0
const nerve_reach = 16.0
const middle_reach = 12.0

pub type Target = junction(Id) | nerve(id: Id, stretch: Size) | nothing

pub fn junction_at(wiring: Wiring, point: Point) -> Id? {
  near = wiring.nodes.filter_map((id, node) => {
    distance = node.at.point().distance_to(point)
    reach = if anatomy.is_tip(id) { tip_reach } else { junction_reach }
    if distance <= reach { some((id, distance)) } else { none }
  })

  near.min_by(found => found.1)?.0
}

pub fn at(wiring: Wiring, point: Point) -> Target {
  id = junction_at(wiring, point) else return nerve_at(wiring, point)
  if wiring.nodes[id].at.point().distance_to(point) <= junction_reach { return :junction(id) }

  // A short nerve can lie wholly within the reach of fingers or toes, so they leave it its middle.
  is_on_middle = wiring.links.any((_, link) => {
    middle = curve.of_link(wiring, link).at(0.5)
    middle.distance_to(point) <= middle_reach and junction_at(wiring, middle) is not none
  })

  if is_on_middle { nerve_at(wiring, point) } else { :junction(id) }
}

fn nerve_at(wiring: Wiring, point: Point) -> Target {
  var best = Target.nothing, least = nerve_reach
  for id, link in wiring.links {
    line = curve.of_link(wiring, link)
    fraction = line.fraction_nearest(point)
    distance = line.at(fraction).distance_to(point)
    if distance < least {
      least = distance
      best = :nerve(id, (fraction * F64(link.crossing)).to_int_clamped(0, link.crossing - 1))
    }
  }

  best
}

test "a point is on a junction, on one stretch of a nerve, or on nothing" {
  var plan = Wiring()
  _ = plan.add_link(wiring.Link { from: 3, to: 4, crossing: 4 })

  // The thumbs are at (268, 190) and (732, 190), so each stretch is 116 long.
  expect at(plan, Point { x: 300.0, y: 190.0 }) == :junction(3)
  expect at(plan, Point { x: 380.0, y: 200.0 }) == :nerve(0, 0)
  expect at(plan, Point { x: 510.0, y: 180.0 }) == :nerve(0, 2)
  expect at(plan, Point { x: 510.0, y: 220.0 }) == :nothing
}
