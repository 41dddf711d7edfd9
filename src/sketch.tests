// Short ways to write geometry in tests.

import ./geometry { Coordinate, Point }

pub fn at(x: Coordinate, y: Coordinate) -> Point { Point { x, y } }

// A point on a grid so small that generated figures often touch or line up.
pub type Near = Int where 0 <= it <= 4
pub data Spot { x: Near, y: Near }

pub fn Spot.point(self) -> Point { at(@x, @y) }

pub fn box(
  left: Coordinate,
  bottom: Coordinate,
  right: Coordinate,
  top: Coordinate,
) -> List<Point> {
  [at(left, bottom), at(right, bottom), at(right, top), at(left, top)]
}
