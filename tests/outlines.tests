// Draws outlines of scenery, and judges their dents by geometry that the library doesn't share.

import random
import ../src/geometry { Point }
import ../src/shape { Shape }
import ../src/sketch { at, on_circle }

test "a round outline is accepted, whatever its size and however finely it's drawn" (seed: Int) {
  var rng = random.new(seed)
  (radius, count) = (rng.between(10, [100, 2000, 1_000_000][rng.below(3)]), rng.between(3, 1000))
  start = rng.float() * 360.0
  outline = List.filled_by(count, i => {
    on_circle(at(0, 0), radius, start + 360.0 * F64(i) / F64(count))
  })

  expect Shape.of_outline(outline) is not none
}

// Returns how far a point is inside a convex outline that goes counterclockwise.
fn depth(corners: [Point], point: Point) -> F64 {
  var least = F64.infinity()
  for i, from in corners {
    to = corners[(i + 1) % corners.size]
    (x, y) = (F64(to.x - from.x), F64(to.y - from.y))
    least = min(least, (x * F64(point.y - from.y) - y * F64(point.x - from.x)) / x.hypot(y))
  }

  least
}

test "a dent at any slope is filled in just if it's no more than 2 mm deep" (seed: Int) {
  var rng = random.new(seed)
  (radius, count) = (rng.between(50, [100, 2000, 999_000][rng.below(3)]), rng.between(3, 8))
  start = if rng.chance(0.3) { 45.0 } else { rng.float() * 360.0 }
  corners = List.filled_by(count, i => {
    on_circle(at(0, 0), radius, start + 360.0 * F64(i) / F64(count))
  })

  side = rng.below(count)
  (from, to, part) = (corners[side], corners[(side + 1) % count], rng.between(0, 10))
  for x in -4..=4 {
    for y in -4..=4 {
      dent = at(from.x + (to.x - from.x) * part / 10 + x, from.y + (to.y - from.y) * part / 10 + y)
      if depth(corners, dent) < 0.0 { continue }

      var outline = corners + [dent]
      rng.shuffle(edit outline)
      expect Shape.of_outline(outline).map(shape => Set.of(shape.corners))
        == if depth(corners, dent) <= 2.0 { some(Set.of(corners)) } else { none }
    }
  }
}
