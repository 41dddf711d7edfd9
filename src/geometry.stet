// Points and segments on the floor. They're whole millimeters, so every question of which side a
// point is on has an exact answer.

part geometry_lemmas

// Within a kilometer, a squared distance in micrometers still fits in an Int.
const max_millimeters = 1_000_000
pub const micrometers_per_millimeter = 1000

// Millimeters from the floor's corner.
pub type Coordinate = Int where -max_millimeters <= it <= max_millimeters

// A length in millimeters.
pub type Length = Int where 1 <= it <= max_millimeters

// A length that may be nothing.
pub type Distance = Int where 0 <= it <= max_millimeters

// A place on the floor. With x to the right, y is up.
pub data Point { x: Coordinate, y: Coordinate }

pub data Segment { from: Point, to: Point }

// Is positive if `point` is to the left of the line from `from` to `to`, and zero if it's on it.
pub fn turn(from: Point, to: Point, point: Point) -> Int {
  (to.x - from.x) * (point.y - from.y) - (to.y - from.y) * (point.x - from.x)
}

// Returns the distance in micrometers. It's rounded up, so a cable is never measured short.
pub fn micrometers(from: Point, to: Point) -> Size {
  spec exact_squared =
    ((to.x - from.x) * (to.x - from.x) + (to.y - from.y) * (to.y - from.y)) * 1_000_000

  claim result * result >= exact_squared
  claim result == 0 or (result - 1) * (result - 1) < exact_squared

  across = (to.x - from.x) * micrometers_per_millimeter
  up = (to.y - from.y) * micrometers_per_millimeter
  squared = across * across + up * up
  root = squared.isqrt()
  if root * root == squared { root } else { root + 1 }
}

// Returns the length in micrometers of the path that visits the points in order.
pub fn path_micrometers(path: [Point]) -> Int {
  claim result == laid_micrometers(path)

  var total = 0
  for i in 1..path.size {
    invariant total == laid_micrometers(path[..min(i, path.size)])

    total += micrometers(path[i - 1], path[i])
  }

  total
}

pub spec fn laid_micrometers(path: [Point]) -> Int {
  if path.size < 2 { return 0 }
  laid_micrometers(path[..path.size - 1]) + micrometers(path[path.size - 2], path[path.size - 1])
}

// Returns the length in millimeters, rounded up.
pub fn Segment.millimeters(self) -> Size {
  micrometers(@from, @to).ceil_div(micrometers_per_millimeter)
}

// Returns the point nearest to `part / whole` of the way along.
pub fn Segment.point_at(self, part: Int, whole: Int) -> Point {
  require 0 <= part <= whole and whole > 0
  claim part < whole or result == @to

  Point {
    x: @from.x + ((@to.x - @from.x).mul_div(part, whole, :half_even) else never),
    y: @from.y + ((@to.y - @from.y).mul_div(part, whole, :half_even) else never),
  }
}

// Returns each way to round the point that's `part / whole` of the way along, with the nearest
// first. Unless that one is on the segment, there's one on each side.
pub fn Segment.points_around(self, part: Int, whole: Int) -> List<Point> {
  require 0 <= part <= whole and whole > 0

  (across, up) = ((@to.x - @from.x) * part, (@to.y - @from.y) * part)
  var points: List<Point> = [@point_at(part, whole)]
  for x in across.floor_div(whole)..=across.ceil_div(whole) {
    for y in up.floor_div(whole)..=up.ceil_div(whole) {
      points.push_unique(Point { x: @from.x + x, y: @from.y + y })
    }
  }

  points
}

// Returns every point within `millimeters` of the place that's `part / whole` of the way along,
// with the nearest first.
pub fn Segment.points_near(self, part: Int, whole: Int, millimeters: Length) -> List<Point> {
  require 0 <= part <= whole and whole > 0

  center = @point_at(part, whole)
  var points = List<Point>()
  for x in center.x - millimeters..=center.x + millimeters {
    for y in center.y - millimeters..=center.y + millimeters {
      point = Point { x: Coordinate.of(x) else continue, y: Coordinate.of(y) else continue }
      if @miss(part, whole, point) <= (millimeters * whole).pow(2) { points.push(point) }
    }
  }

  points.sorted_by(point => @miss(part, whole, point))
}

// Returns the square of `whole` times the distance from that place to a point.
fn Segment.miss(self, part: Int, whole: Int, point: Point) -> Int {
  across = (point.x - @from.x) * whole - (@to.x - @from.x) * part
  up = (point.y - @from.y) * whole - (@to.y - @from.y) * part
  across * across + up * up
}

// Returns a number that orders points by how far along the segment they are.
pub fn Segment.progress(self, point: Point) -> Int {
  (@to.x - @from.x) * (point.x - @from.x) + (@to.y - @from.y) * (point.y - @from.y)
}

// Returns true if the point is on the segment, or is one of its ends.
pub fn Segment.holds(self, point: Point) -> Bool {
  turn(@from, @to, point) == 0
    and min(@from.x, @to.x) <= point.x <= max(@from.x, @to.x)
    and min(@from.y, @to.y) <= point.y <= max(@from.y, @to.y)
}

// Returns true if the segments cross cleanly: each has an end on either side of the other.
pub fn Segment.cuts(self, other: Segment) -> Bool { @parts(other) and other.parts(self) }

fn Segment.parts(self, other: Segment) -> Bool {
  (before, after) = (turn(@from, @to, other.from), turn(@from, @to, other.to))
  (before < 0 and after > 0) or (before > 0 and after < 0)
}

// Returns true if the segments have a point in common.
pub fn Segment.meets(self, other: Segment) -> Bool {
  // Most pairs are far apart, and this is the quickest way to tell.
  if max(@from.x, @to.x) < min(other.from.x, other.to.x)
      or max(other.from.x, other.to.x) < min(@from.x, @to.x)
      or max(@from.y, @to.y) < min(other.from.y, other.to.y)
      or max(other.from.y, other.to.y) < min(@from.y, @to.y) {
    return false
  }

  @cuts(other) or @holds(other.from) or @holds(other.to) or other.holds(@from) or other.holds(@to)
}

// The segment has no point in common with the path.
pub spec fn Segment.misses(self, path: [Point]) -> Bool {
  every i in 1..path.size { @is_apart_from(Segment { from: path[i - 1], to: path[i] }) }
}

pub spec fn Segment.is_apart_from(self, other: Segment) -> Bool {
  opaque

  not @meets(other)
}

// Returns true if this segment crosses `nudged`, which counts as lying a hair to the right of where
// it's given, and a far smaller hair above. So two paths never merely touch. Where they share a
// point or a stretch, each pair of their segments gives an answer that fits all the others.
pub fn Segment.crosses(self, nudged: Segment) -> Bool {
  @side_of(nudged.from, 1) != @side_of(nudged.to, 1)
    and nudged.side_of(@from, -1) != nudged.side_of(@to, -1)
}

// Returns where this segment crosses `nudged`, if it does.
pub fn Segment.crossing_with(self, nudged: Segment) -> Point? {
  claim (result is not none) == @crosses(nudged)

  if not @crosses(nudged) { return none }

  before = turn(nudged.from, nudged.to, @from).abs()
  after = turn(nudged.from, nudged.to, @to).abs()
  @point_at(before, before + after)
}

// Returns 1 if the point is to the left and -1 if it's to the right, once it has been nudged
// forward (1) or back (-1). A segment of no length has no sides, and returns 0.
fn Segment.side_of(self, point: Point, nudge: Int) -> Int {
  require nudge == 1 or nudge == -1
  claim never panics

  exact = turn(@from, @to, point)
  if exact != 0 { return exact.sign() }
  nudge * if @from.y != @to.y { (@from.y - @to.y).sign() } else { (@to.x - @from.x).sign() }
}
