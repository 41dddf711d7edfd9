import ./shape { Shape, octagon }
import ./sketch { Spot, at }

type Offset = Int where -6 <= it <= 6
type Radius = Int where 1 <= it <= 5
type Spots = List<Spot> where 1 <= it.size <= 4

test "a sweep hits just what the shape around its first and last octagons overlaps" (
  from: (Offset, Offset),
  to: (Offset, Offset),
  radius: Radius,
  spots: Spots,
) {
  sweep = Sweep { from: at(from.0, from.1), to: at(to.0, to.1), radius }
  swept = Shape.around(octagon(sweep.from, radius)[..] + octagon(sweep.to, radius))
  corners = Shape.around(spots.map(spot => spot.point())).corners
  expect sweep.hits(corners) == swept.overlaps(corners)
}
