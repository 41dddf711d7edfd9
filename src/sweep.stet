// The floor that a pedestal covers as it rolls in a straight line.

part sweep_lemmas

import ./geometry { Length, Point, Segment, parted_segments_miss, roots_keep_order }
import ./shape { Shape, half_side }

// The pedestal is the octagon around a circle of this radius.
pub data Sweep { from: Point, to: Point, radius: Length }

// Returns the floor that a pedestal covers where it stands.
pub fn Sweep.standing(center: Point, radius: Length) -> Sweep {
  Sweep { from: center, to: center, radius }
}

type Component = Int where -2_000_000 <= it <= 2_000_000

pub data Direction { x: Component, y: Component }

const across_sides = [
  Direction { x: 1, y: 0 },
  Direction { x: 0, y: 1 },
  Direction { x: 1, y: 1 },
  Direction { x: 1, y: -1 },
]

// A straight line has all these corners on one side, and the round pedestal on the other for the
// whole of its roll. So it stays off whatever lies between the corners too.
pub spec fn Sweep.stays_off(self, corners: [Point]) -> Bool {
  any direction: Direction { @is_parted(direction, corners) }
}

// Each corner is at least a radius further in this direction than both ends of the roll.
spec fn Sweep.is_parted(self, direction: Direction, corners: [Point]) -> Bool {
  (x, y) = (direction.x, direction.y)
  (x != 0 or y != 0) and every corner in corners {
    gap = x * corner.x + y * corner.y - max(x * @from.x + y * @from.y, x * @to.x + y * @to.y)
    gap >= 0 and gap * gap >= @radius * @radius * (x * x + y * y)
  }
}

pub spec fn Sweep.stays_off_path(self, path: [Point]) -> Bool {
  every i in 1..path.size { @stays_off([path[i - 1], path[i]]) }
}

// Two round pedestals with these centers don't overlap.
pub spec fn are_apart(a: Point, b: Point, both_radii: Int) -> Bool {
  (a.x - b.x) * (a.x - b.x) + (a.y - b.y) * (a.y - b.y) >= both_radii * both_radii
}

// Returns true if the pedestal would go into the convex shape with these corners, which may be just
// a segment. Touching doesn't count.
pub fn Sweep.hits(self, corners: [Point]) -> Bool {
  claim result or @stays_off(corners)

  // Two convex shapes are apart just when there's a gap across a side of one of them.
  for direction in across_sides {
    if @has_gap(direction, corners) { return false }
  }

  for i, corner in corners {
    if @has_gap(across(corner, corners[(i + 1) % corners.size]), corners) { return false }
  }

  not @has_gap(across(@from, @to), corners)
}

// Returns true if the pedestal would roll onto the path that visits these points in order.
pub fn Sweep.hits_path(self, path: [Point]) -> Bool {
  claim result or @stays_off_path(path)

  for i in 1..path.size {
    if @hits([path[i - 1], path[i]]) { return true }
  }

  false
}

fn across(from: Point, to: Point) -> Direction { Direction { x: from.y - to.y, y: to.x - from.x } }

fn Sweep.has_gap(self, direction: Direction, corners: [Point]) -> Bool {
  claim if result { @stays_off(corners) }

  @is_behind(direction, corners)
    or @is_behind(Direction { x: -direction.x, y: -direction.y }, corners)
}

// Returns true if every corner is at least as far in this direction as the pedestal ever gets.
fn Sweep.is_behind(self, direction: Direction, corners: [Point]) -> Bool {
  claim if result { @is_parted(direction, corners) }

  if direction.x == 0 and direction.y == 0 { return false }
  front = max(direction.of(@from), direction.of(@to)) + reach(@radius, direction)
  corners.all(corner => direction.of(corner) >= front)
}

// Returns how far a point is in this direction, in units that depend on the direction's size.
fn Direction.of(self, point: Point) -> Int { @x * point.x + @y * point.y }

// Returns how far the pedestal reaches from its center, in the same units.
fn reach(radius: Length, direction: Direction) -> Int {
  // The octagon reaches at least as far as its circle.
  claim result >= 0
  claim result * result >= radius * radius * (direction.x * direction.x + direction.y * direction.y)

  (x, y) = (direction.x.abs(), direction.y.abs())
  proof octagon_holds_circle(radius, half_side(radius), max(x, y), min(x, y))
  radius * max(x, y) + half_side(radius) * min(x, y)
}

proof fn octagon_holds_circle(radius: Int, half: Int, long: Int, short: Int) {
  require radius >= 1 and half * 100_000 >= radius * 41_422 and 0 <= short <= long
  claim (radius * long + half * short) * (radius * long + half * short)
    >= radius * radius * (long * long + short * short)

  // This holds because tan 22.5° is √2 - 1.
  prove (half + radius) * (half + radius) >= 2 * radius * radius
}
