import ./sketch { Spot, at }

fn line(from: Point, to: Point) -> Segment { Segment { from, to } }

test micrometers {
  at(0, 0), at(0, 0)                                   => 0
  at(1, 1), at(4, 5)                                   => 5000
  at(0, 0), at(1, 1)                                   => 1415
  at(-1_000_000, -1_000_000), at(1_000_000, 1_000_000) => 2_828_427_125
}

test "a path is as long as its segments" {
  expect path_micrometers([at(0, 0)]) == 0
  expect path_micrometers([at(0, 0), at(3, 4), at(3, 0)]) == 9000
}

test "a point along a segment is the nearest one" {
  segment = line(at(10, 10), at(0, 30))
  expect segment.point_at(0, 3) == at(10, 10)
  expect segment.point_at(1, 3) == at(7, 17)
  expect segment.point_at(3, 3) == at(0, 30)
}

test "the points around a place on a segment are its roundings, with the nearest first" {
  segment = line(at(10, 10), at(0, 30))
  expect segment.points_around(1, 3) == [at(7, 17), at(6, 16), at(6, 17), at(7, 16)]
  expect segment.points_around(1, 4) == [at(8, 15), at(7, 15)]
  expect segment.points_around(1, 2) == [at(5, 20)]
}

test "the points near a place on a segment are all those within the distance, nearest first" {
  expect line(at(10, 10), at(0, 30)).points_near(1, 3, 1)
    == [at(7, 17), at(6, 17), at(7, 16), at(6, 16)]
  expect line(at(0, 0), at(9, 0)).points_near(1, 3, 2).size == 13

  edge = 1_000_000
  expect line(at(0, 0), at(edge, edge)).points_near(1, 1, 1)
    == [at(edge, edge), at(edge - 1, edge), at(edge, edge - 1)]
}

test "segments cross where they meet" {
  flat = line(at(0, 0), at(10, 0))
  expect flat.crossing_with(line(at(2, -1), at(6, 3))) == at(3, 0)
  expect flat.crossing_with(line(at(2, 1), at(6, 3))) is none
  expect flat.crossing_with(line(at(11, -1), at(11, 1))) is none
  expect flat.crossing_with(flat) is none
  expect flat.crossing_with(line(at(5, 0), at(5, 0))) is none
}

test "a path that crosses at one of its corners crosses once" {
  flat = line(at(0, 0), at(10, 0))
  expect flat.crossing_with(line(at(5, -5), at(5, 0))) == at(5, 0)
  expect flat.crossing_with(line(at(5, 0), at(5, 5))) is none
}

test "two loops cross an even number of times, however they touch" (a: List<Spot>, b: List<Spot>) {
  var count = 0
  for i, from in a {
    for j, start in b {
      one = line(from.point(), a[(i + 1) % a.size].point())
      other = line(start.point(), b[(j + 1) % b.size].point())
      if one.crossing_with(other) is not none { count += 1 }
    }
  }

  expect count % 2 == 0
}
