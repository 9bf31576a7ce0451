// The line that a nerve follows in the picture. A fraction of 0 is its start, and 1 is its end.
import ./point { Point }
import ./wiring { Bend, Link, Wiring, widest_bend }

// A quadratic Bézier curve.
pub data Curve { start: Point, control: Point, end: Point }

// The direction that's to the right of the way from `start` to `end`, one unit long.
fn right_of(start: Point, end: Point) -> Point {
  length = max(start.distance_to(end), 1.0)
  Point { x: (start.y - end.y) / length, y: (end.x - start.x) / length }
}

pub fn Curve.new(start: Point, end: Point, bend: Bend) -> Curve {
  (middle, right) = (start.toward(end, 0.5), right_of(start, end))

  // A curve gets only halfway to its control point.
  reach = 2.0 * F64(bend)
  Curve {
    start,
    control: Point { x: middle.x + right.x * reach, y: middle.y + right.y * reach },
    end,
  }
}

pub fn of_link(wiring: Wiring, link: Link) -> Curve {
  Curve(wiring.nodes[link.from].at.point(), wiring.nodes[link.to].at.point(), link.bend)
}

// The bend that takes a curve's middle as far to the side as `point` is.
pub fn bend_toward(start: Point, end: Point, point: Point) -> Bend {
  right = right_of(start, end)
  aside = (point.x - start.x) * right.x + (point.y - start.y) * right.y
  aside.round().to_int_clamped(-widest_bend, widest_bend)
}

// This is the control point of the piece between two fractions, and is on the curve if they're
// equal.
fn Curve.blend(self, first: F64, second: F64) -> Point {
  @start.toward(@control, first).toward(@control.toward(@end, first), second)
}

pub fn Curve.at(self, fraction: F64) -> Point { @blend(fraction, fraction) }

// The piece between two fractions, as an SVG path.
pub fn Curve.path(self, from: F64 = 0.0, to: F64 = 1.0) -> Text {
  "M {@at(from).svg()} Q {@blend(from, to).svg()} {@at(to).svg()}"
}

// This estimate is within a few percent.
pub fn Curve.length(self) -> F64 {
  [0.0, 0.25, 0.5, 0.75].map(from => @at(from).distance_to(@at(from + 0.25))).sum()
}

// Halfway along, a curve runs parallel to the line between its ends.
pub fn Curve.middle_degrees(self) -> F64 {
  (@end.y - @start.y).atan2(@end.x - @start.x).to_degrees()
}

const samples = 96

pub fn Curve.fraction_nearest(self, point: Point) -> F64 {
  fractions = List.filled_by(samples, i => (F64(i) + 0.5) / F64(samples))
  fractions.min_by(fraction => @at(fraction).distance_to(point)) else panic("there are samples")
}

test "a curve bends to the right of its way, by as much as it's asked to" {
  (start, end) = (Point { x: 0.0, y: 0.0 }, Point { x: 100.0, y: 0.0 })
  arc = Curve(start, end, 30)
  expect arc.at(0.5) == Point { x: 50.0, y: 30.0 }
  expect arc.path(0.0, 0.5) == "M 0.0 0.0 Q 25.0 30.0 50.0 30.0"
  expect bend_toward(start, end, Point { x: 10.0, y: 30.0 }) == 30
  expect 0.48 < arc.fraction_nearest(Point { x: 50.0, y: 90.0 }) < 0.52
}

test "a nerve between junctions in the same place is a dot" {
  here = Point { x: 40.0, y: 40.0 }
  expect Curve(here, here, 30).at(0.5) == here
}
