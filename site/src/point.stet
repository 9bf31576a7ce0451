// Places in the picture of the body.
import json { Json }

pub const picture_width = 1000
pub const picture_height = 800

// Junctions keep this far from the edges, so that none is cut off.
const margin = 20

pub data Point { x: F64, y: F64 }

pub fn Point.distance_to(self, other: Point) -> F64 { (other.x - @x).hypot(other.y - @y) }

// The point that's `fraction` of the way to another.
pub fn Point.toward(self, other: Point, fraction: F64) -> Point {
  Point { x: @x + (other.x - @x) * fraction, y: @y + (other.y - @y) * fraction }
}

pub fn Point.is_in_picture(self) -> Bool {
  0.0 <= @x <= F64(picture_width) and 0.0 <= @y <= F64(picture_height)
}

// The point as an SVG path writes it.
pub fn Point.svg(self) -> Text { "{@x.to_fixed(1)} {@y.to_fixed(1)}" }

pub type Across = Int where margin <= it <= picture_width - margin
pub type Down = Int where margin <= it <= picture_height - margin

// A place where a junction may be.
pub data Spot is Json { x: Across, y: Down }

pub fn Spot.point(self) -> Point { Point { x: F64(@x), y: F64(@y) } }

pub fn Point.nearest_spot(self) -> Spot {
  Spot {
    x: @x.round().to_int_clamped(margin, picture_width - margin),
    y: @y.round().to_int_clamped(margin, picture_height - margin),
  }
}

expect Point { x: -50.0, y: 400.6 }.nearest_spot() == Spot { x: 20, y: 401 }
