// Turns what a person draws into junctions and nerves.
import ./curve { Curve }
import ./nerve { longest_crossing }
import ./point { Point, picture_height, picture_width }
import ./target
import ./voice { Sound, Voice, highest_note }
import ./wiring { Bend, Id, Link, Wiring, widest_bend }

// A drawn nerve takes a tick for each this much of its length.
const stride = 60.0

// A hand that strays less than this meant to draw a straight line.
const wobble = 10

// Nerves between the same two junctions are kept this far apart.
const spacing = 24

// New junctions take these in turn, so that any few of them make a beat.
const kit: List<Voice> = [:thump, :click, :slap, :plink, :throb, :knock, :clap, :ding]

// The higher up it's drawn, the higher its note.
pub fn add_junction(edit plan: Wiring, point: Point) -> Id? {
  height = 1.0 - point.y / F64(picture_height)
  note = (1.0 + height * F64(highest_note)).to_int_clamped(1, highest_note)
  plan.add_node(point.nearest_spot(), Sound { voice: kit[plan.nodes.size % kit.size], note })
}

// A junction that's made without a pointer goes on a grid of this size.
const grid = 100

// The nearest place on the grid that's clear of every junction, or the nearest if none is.
pub fn clear_place(plan: Wiring, near: Point) -> Point {
  var places = List<Point>()
  for y in grid..picture_height by grid {
    for x in grid..picture_width by grid { places.push(Point { x: F64(x), y: F64(y) }) }
  }

  places.sort_by(place => place.distance_to(near))
  places.first_where(place => target.junction_at(plan, place) is none) else places[0]
}

// The bend that follows a stroke to its farthest point from the straight line.
pub fn bend_of(start: Point, end: Point, stroke: [Point]) -> Bend {
  farthest =
    stroke.map(point => curve.bend_toward(start, end, point)).max_by(bend => bend.abs()) else 0
  if farthest.abs() < wobble { 0 } else { farthest }
}

// The nearest bend to `wanted` at which a new nerve wouldn't hide another.
fn clear_bend(plan: Wiring, from: Id, to: Id, wanted: Bend) -> Bend {
  taken = plan.links.filter_map((_, link) => {
    if not (link.touches(from) and link.touches(to)) { return none }
    some(if link.from == from { link.bend } else { -link.bend })
  })

  for shift in 0..2 * widest_bend {
    for candidate in [wanted + shift, wanted - shift] {
      bend = Bend.of(candidate) else continue
      if taken.all(other => (other - bend).abs() >= spacing) { return bend }
    }
  }

  wanted
}

// It's one-way and takes at least two ticks, so even the smallest loop outlasts its own rest.
pub fn add_nerve(edit plan: Wiring, from: Id, to: Id, stroke: [Point]) -> Id? {
  if from == to { return none }

  (start, end) = ((try plan.nodes.get(from)).at.point(), (try plan.nodes.get(to)).at.point())
  bend = clear_bend(plan, from, to, bend_of(start, end, stroke))
  crossing = (Curve(start, end, bend).length() / stride).round().to_int_clamped(2, longest_crossing)
  plan.add_link(Link { from, to, crossing, bend })
}

// The thumbs are junctions 3 and 4, at (268, 190) and (732, 190).
test "a nerve follows the stroke's bulge, and takes a tick for each 60 units" {
  var plan = Wiring()
  _ = add_nerve(edit plan, 3, 4, [Point { x: 400.0, y: 196.0 }])
  _ = add_nerve(edit plan, 3, 4, [Point { x: 300.0, y: 230.0 }, Point { x: 500.0, y: 90.0 }])
  expect plan.links.values().map(link => (link.bend, link.crossing)) == [(0, 8), (-100, 9)]
}

test "a nerve drawn back along another lies beside it" {
  var plan = Wiring()
  _ = add_nerve(edit plan, 3, 4, [Point { x: 500.0, y: 220.0 }])
  _ = add_nerve(edit plan, 4, 3, [Point { x: 500.0, y: 215.0 }])
  expect plan.links.values().map(link => link.bend) == [30, -6]
}
