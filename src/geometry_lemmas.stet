// When two segments cross.

part of geometry

// Nudging only settles the cases in which an end of one segment is in line with the other.
pub proof fn nudging_only_breaks_ties(a: Segment, b: Segment) {
  spec across_a = turn(a.from, a.to, b.from).sign() * turn(a.from, a.to, b.to).sign()
  spec across_b = turn(b.from, b.to, a.from).sign() * turn(b.from, b.to, a.to).sign()
  claim if across_a < 0 and across_b < 0 { a.crosses(b) }
  claim if across_a > 0 or across_b > 0 { not a.crosses(b) }
}

// Two segments don't cross if all of one is further in some direction than all of the other.
pub proof fn parted_segments_miss(a: Segment, b: Segment, x: Int, y: Int) {
  spec (a0, a1) = (x * a.from.x + y * a.from.y, x * a.to.x + y * a.to.y)
  spec (b0, b1) = (x * b.from.x + y * b.from.y, x * b.to.x + y * b.to.y)

  require max(a0, a1) < min(b0, b1)

  claim not a.crosses(b) and not b.crosses(a)

  spec (s0, s1) = (turn(b.from, b.to, a.from), turn(b.from, b.to, a.to))
  spec (t0, t1) = (turn(a.from, a.to, b.from), turn(a.from, a.to, b.to))

  // The lines meet at a weighted mean of a's ends, which is also one of b's ends.
  prove s0 - s1 == t1 - t0 and s0 * a1 - s1 * a0 == t1 * b0 - t0 * b1
  means_differ(s0, -s1, t1, -t0, a1, a0, b0, b1)
  means_differ(-s0, s1, -t1, t0, a1, a0, b0, b1)
}

// A weighted mean of two low numbers is below one of two high numbers.
proof fn means_differ(
  p: Int,
  q: Int,
  r: Int,
  s: Int,
  low: Int,
  also_low: Int,
  high: Int,
  also_high: Int,
) {
  require max(low, also_low) < min(high, also_high) and p + q == r + s
  claim if p >= 0 and q >= 0 and r >= 0 and s >= 0 and p + q > 0 {
    p * low + q * also_low < r * high + s * also_high
  }
}
