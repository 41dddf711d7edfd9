// When two segments cross.

part of geometry

// Nudging only settles the cases in which an end of one segment is in line with the other.
// No proof calls this, since it's a check on `crosses` itself. The tangle's claims need only its
// first half, so nothing else proves that a nudge never makes a crossing of a clear miss.
pub proof fn nudging_only_breaks_ties(a: Segment, b: Segment) {
  spec across_a = turn(a.from, a.to, b.from).sign() * turn(a.from, a.to, b.to).sign()
  spec across_b = turn(b.from, b.to, a.from).sign() * turn(b.from, b.to, a.to).sign()
  claim if across_a < 0 and across_b < 0 { a.crosses(b) }
  claim if across_a > 0 or across_b > 0 { not a.crosses(b) }
}

// It makes no difference which of two segments comes first.
pub proof fn meeting_is_mutual(a: Segment, b: Segment) {
  claim a.meets(b) == b.meets(a) and a.cuts(b) == b.cuts(a)
}

// Segments that cross cleanly do meet, so the quick test that `meets` starts with loses nothing.
pub proof fn cutting_is_meeting(a: Segment, b: Segment) {
  claim if a.cuts(b) { a.meets(b) }

  // Each part of that test finds a gap along one axis. In the first, a is to the left of b.
  if max(a.from.x, a.to.x) < min(b.from.x, b.to.x) { parted_segments_miss(a, b, 1, 0) }

  // It's to the right.
  if max(b.from.x, b.to.x) < min(a.from.x, a.to.x) { parted_segments_miss(a, b, -1, 0) }

  // It's below.
  if max(a.from.y, a.to.y) < min(b.from.y, b.to.y) { parted_segments_miss(a, b, 0, 1) }

  // It's above.
  if max(b.from.y, b.to.y) < min(a.from.y, a.to.y) { parted_segments_miss(a, b, 0, -1) }
}

// Two segments don't meet if all of one is further in some direction than all of the other.
pub proof fn parted_segments_miss(a: Segment, b: Segment, x: Int, y: Int) {
  spec (a0, a1) = (x * a.from.x + y * a.from.y, x * a.to.x + y * a.to.y)
  spec (b0, b1) = (x * b.from.x + y * b.from.y, x * b.to.x + y * b.to.y)

  require max(a0, a1) < min(b0, b1)

  claim a.is_apart_from(b) and not a.cuts(b)

  spec (s0, s1) = (turn(b.from, b.to, a.from), turn(b.from, b.to, a.to))
  spec (t0, t1) = (turn(a.from, a.to, b.from), turn(a.from, a.to, b.to))

  prove not a.holds(b.from) and not a.holds(b.to) and not b.holds(a.from) and not b.holds(a.to) by {
    lies_between(a, b.from, x, y)
    lies_between(a, b.to, x, y)
    lies_between(b, a.from, x, y)
    lies_between(b, a.to, x, y)
  }

  // The lines meet at a weighted mean of a's ends, which is also one of b's ends.
  prove s0 - s1 == t1 - t0 and s0 * a1 - s1 * a0 == t1 * b0 - t0 * b1
  means_differ(s0, -s1, t1, -t0, a1, a0, b0, b1)
  means_differ(-s0, s1, -t1, t0, a1, a0, b0, b1)
}

// In any direction, a point of a segment is between its ends.
proof fn lies_between(segment: Segment, point: Point, x: Int, y: Int) {
  spec (from, to) = (segment.from, segment.to)
  spec (start, end, at) = (x * from.x + y * from.y, x * to.x + y * to.y, x * point.x + y * point.y)
  claim if segment.holds(point) { min(start, end) <= at <= max(start, end) }

  // The point divides the segment in the same ratio along x, along y and in this direction.
  if segment.holds(point) {
    signs_agree(to.x - point.x, point.x - from.x, at - start, end - at)
    signs_agree(to.y - point.y, point.y - from.y, at - start, end - at)
  }
}

proof fn signs_agree(p: Int, q: Int, u: Int, v: Int) {
  require p * u == q * v and ((p >= 0 and q >= 0) or (p <= 0 and q <= 0))
  claim p + q == 0 or (u >= 0 and v >= 0) or (u <= 0 and v <= 0)
}

// A weighted mean of two low numbers is below one of two high numbers.
proof fn means_differ(
  p: Int,
  q: Int,
  r: Int,
  s: Int,
  low: Int,
  also_low: Int,
  high: Int,
  also_high: Int,
) {
  require max(low, also_low) < min(high, also_high) and p + q == r + s
  claim if p >= 0 and q >= 0 and r >= 0 and s >= 0 and p + q > 0 {
    p * low + q * also_low < r * high + s * also_high
  }
}

// Going by `via` in place of a corner changes a path's length just as it does that bend's.
pub proof fn laid_by_way_of(path: [Point], corner: Int, via: [Point]) {
  require 1 <= corner < path.size - 1

  spec from = path[corner - 1]
  spec to = path[corner + 1]
  claim laid_micrometers(path[..corner] + via + path[corner + 1..])
    == laid_micrometers(path)
      - micrometers(from, path[corner])
      - micrometers(path[corner], to)
      + laid_micrometers([from] + via + [to])

  // Both paths have the same stretch before the bend, and the same one after it.
  spec rerouted = path[..corner] + via + path[corner + 1..]
  laid_in_two(path, corner + 1)
  laid_in_two(rerouted, corner + via.size)  // This is the bend's end.
  laid_in_two(rerouted[..=corner + via.size], corner - 1)
}

proof fn laid_in_two(path: [Point], at: Int) {
  require 0 <= at < path.size
  decreases path.size
  claim laid_micrometers(path) == laid_micrometers(path[..=at]) + laid_micrometers(path[at..])

  if at < path.size - 1 { laid_in_two(path[..path.size - 1], at) }
}

// The straight way is no longer than one by a corner, even though each length is rounded up.
pub proof fn straight_is_shortest(from: Point, corner: Point, to: Point) {
  claim micrometers(from, to) <= micrometers(from, corner) + micrometers(corner, to)

  sum_is_within(
    (corner.x - from.x) * 1000,
    (corner.y - from.y) * 1000,
    micrometers(from, corner),
    (to.x - corner.x) * 1000,
    (to.y - corner.y) * 1000,
    micrometers(corner, to),
  )
}

// If (x, y) is no longer than `first`, and (u, v) than `second`, their sum is no longer than both.
proof fn sum_is_within(x: Int, y: Int, first: Int, u: Int, v: Int, second: Int) {
  require first >= 0 and x * x + y * y <= first * first
  require second >= 0 and u * u + v * v <= second * second
  claim (x + u) * (x + u) + (y + v) * (y + v) <= (first + second) * (first + second)

  spec dot = x * u + y * v
  spec cross = x * v - y * u
  prove dot * dot + cross * cross == (x * x + y * y) * (u * u + v * v)
  product_grows(x * x + y * y, u * u + v * v, first * first, second * second)
  roots_keep_order(dot, first * second)
}

pub proof fn roots_keep_order(less: Int, more: Int) {
  require more >= 0 and less * less <= more * more
  claim less <= more
}
