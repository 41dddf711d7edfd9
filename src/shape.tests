import ./sketch { Spot, at }

const diamond = [at(5, 0), at(10, 5), at(5, 10), at(0, 5)]

test "a shape keeps only its outer corners, counterclockwise" {
  shape = Shape.around([at(4, 4), at(0, 4), at(2, 2), at(4, 0), at(2, 0), at(0, 0), at(4, 4)])
  expect shape.corners == [at(0, 0), at(4, 0), at(4, 4), at(0, 4)]
  expect Shape.around([at(2, 2), at(0, 0), at(1, 1)]).corners == [at(0, 0), at(2, 2)]
  expect Shape.around([at(2, 2), at(2, 2)]).corners == [at(2, 2)]
}

test "touching isn't overlapping" {
  shape = Shape.around(diamond)
  expect not shape.overlaps([at(5, 0)]) and shape.overlaps([at(5, 1)])
  expect not shape.overlaps([at(0, 0), at(10, 0)])
  expect not shape.overlaps([at(4, -1), at(11, 6)])
  expect shape.overlaps([at(0, 1), at(10, 1)])
  expect shape.overlaps([at(0, 5), at(10, 5)])
  expect shape.overlaps([at(-50, -50), at(50, -50), at(0, 50)])
}

test "an octagon holds its circle" (radius: Length) {
  corners = octagon(at(0, 0), radius)
  for i, from in corners {
    to = corners[(i + 1) % 8]
    area = i128(turn(from, to, at(0, 0)))
    side_squared = (to.x - from.x) * (to.x - from.x) + (to.y - from.y) * (to.y - from.y)
    expect area >= 0 and area * area >= i128(radius * radius) * side_squared
  }
}

// Returns true if the point is strictly inside the triangle, whichever way round that's given.
fn is_within(triangle: [Point; 3], point: Point) -> Bool {
  turns = [0, 1, 2].map(i => turn(triangle[i], triangle[(i + 1) % 3], point))
  turns.all(amount => amount > 0) or turns.all(amount => amount < 0)
}

test "a segment overlaps a triangle just if a point of it is inside" (
  triangle: [Spot; 3],
  from: Spot,
  to: Spot,
) {
  // On this grid, a stretch that's inside is at least a 1,024th of the segment.
  fine = 2048
  enlarged = [0, 1, 2].map(i => at(triangle[i].x * fine, triangle[i].y * fine))
  var is_inside = false
  for i in 0..=fine {
    point = at(from.x * (fine - i) + to.x * i, from.y * (fine - i) + to.y * i)
    if is_within([enlarged[0], enlarged[1], enlarged[2]], point) { is_inside = true }
  }

  shape = Shape.around(triangle.map(spot => spot.point()))
  expect shape.overlaps([from.point(), to.point()]) == is_inside
}
