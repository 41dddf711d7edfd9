// Convex footprints: scenery, pedestals, and the floor that something sweeps as it moves.

import ./geometry { Length, Point, Segment, turn }

// A dent in an outline is filled in if it's no deeper than this many millimeters. Rounding the
// points of a curve leaves such dents.
const deepest_dent = 2

// The corners go counterclockwise. A shape with fewer than three is a segment or a point.
pub type Shape { pub readonly corners: List<Point>, bounds: Bounds }

data Bounds { low: Point, high: Point }

// Returns the smallest convex shape that holds all the points.
pub fn Shape.around(points: [Point]) -> Shape {
  require not points.is_empty()

  var sorted = points.sorted_by(point => (point.x, point.y))
  sorted.dedup()
  corners = if sorted.size < 3 { sorted } else { half_hull(sorted) + half_hull(sorted.reversed()) }
  Shape { corners, bounds: Bounds.of(points) }
}

// Returns the footprint of a round pedestal.
pub fn Shape.of_pedestal(center: Point, radius: Length) -> Shape {
  claim result.is_pedestal(center, radius)

  corners = octagon(center, radius)
  Shape { corners, bounds: Bounds.of(corners) }
}

// Returns the convex shape around an outline, or none if that has too deep a dent, or no area.
pub fn Shape.of_outline(outline: [Point]) -> Shape? {
  if outline.is_empty() { return none }
  shape = Shape.around(outline)
  if shape.corners.size < 3 or outline.any(point => shape.is_deep_inside(point)) { return none }
  shape
}

// Returns true if the point is inside, and further from every side than a dent may go.
fn Shape.is_deep_inside(self, point: Point) -> Bool {
  for i, from in @corners {
    to = @corners[(i + 1) % @corners.size]

    // The turn is the point's depth times the side's length, so its square compares exactly.
    scaled_depth = i128(turn(from, to, point))
    length_squared = Segment { from, to }.progress(to)
    if scaled_depth <= 0 { return false }
    if scaled_depth * scaled_depth <= deepest_dent * deepest_dent * length_squared { return false }
  }

  true
}

// Returns the corners on the way from the first point to the last, without the last.
fn half_hull(sorted: [Point]) -> List<Point> {
  var chain = List<Point>()
  for point in sorted {
    while chain.size >= 2 and turn(chain[chain.size - 2], chain[chain.size - 1], point) <= 0 {
      chain.pop()
    }

    chain.push(point)
  }

  chain.pop()
  chain
}

// Returns the corners of an octagon that holds a round pedestal. A cable can bend around these
// exactly, which it couldn't around a circle.
pub fn octagon(center: Point, radius: Length) -> [Point; 8] {
  half = half_side(radius)
  [
    Point { x: center.x + radius, y: center.y - half },
    Point { x: center.x + radius, y: center.y + half },
    Point { x: center.x + half, y: center.y + radius },
    Point { x: center.x - half, y: center.y + radius },
    Point { x: center.x - radius, y: center.y + half },
    Point { x: center.x - radius, y: center.y - half },
    Point { x: center.x - half, y: center.y - radius },
    Point { x: center.x + half, y: center.y - radius },
  ]
}

// These are the corners of the octagon around a pedestal.
pub spec fn Shape.is_pedestal(self, center: Point, radius: Length) -> Bool {
  half = half_side(radius)
  @corners.map(corner => (corner.x - center.x, corner.y - center.y)) == [
    (radius, -half),
    (radius, half),
    (half, radius),
    (-half, radius),
    (-radius, half),
    (-radius, -half),
    (-half, -radius),
    (half, -radius),
  ]
}

// Returns half the length of the octagon's upright sides. The factor is tan 22.5°, rounded up.
pub fn half_side(radius: Length) -> Length { (radius * 41_422).ceil_div(100_000) }

// Returns true if some of this shape's inside is in `other`, which is a point, a segment, or the
// counterclockwise corners of a convex shape. Touching doesn't count.
pub fn Shape.overlaps(self, other: [Point]) -> Bool {
  require not other.is_empty()

  @corners.size >= 3
    and @bounds.overlaps(Bounds.of(other))
    and not has_edge_facing(@corners, other)
    and not has_edge_facing(other, @corners)
}

// Returns true if the path that visits these points in order goes inside the shape.
pub fn Shape.overlaps_path(self, path: [Point]) -> Bool {
  for i in 1..path.size {
    if @overlaps(path[i - 1..=i]) { return true }
  }

  false
}

// Returns the shape's side that's in line with this segment, if it has one.
pub fn Shape.side_along(self, line: Segment) -> Segment? {
  for i, from in @corners {
    to = @corners[(i + 1) % @corners.size]
    if turn(line.from, line.to, from) == 0 and turn(line.from, line.to, to) == 0 {
      return Segment { from, to }
    }
  }

  none
}

// Two convex shapes are apart just when one has an edge with all of the other outside it.
fn has_edge_facing(corners: [Point], other: [Point]) -> Bool {
  for i, from in corners {
    to = corners[(i + 1) % corners.size]
    if from != to and other.all(point => turn(from, to, point) <= 0) { return true }
  }

  false
}

fn Bounds.of(points: [Point]) -> Bounds {
  require not points.is_empty()

  var low = points[0], high = points[0]
  for point in points {
    low = Point { x: min(low.x, point.x), y: min(low.y, point.y) }
    high = Point { x: max(high.x, point.x), y: max(high.y, point.y) }
  }

  Bounds { low, high }
}

fn Bounds.overlaps(self, other: Bounds) -> Bool {
  @low.x < other.high.x
    and other.low.x < @high.x
    and @low.y < other.high.y
    and other.low.y < @high.y
}
