// Works out where cables cross from where they lie, and holds the records to that. It goes by the
// angles at each point that two cables share, and has no code in common with the library.

import math { tau }
import random
import ../src/geometry { Point }
import ../src/sketch { at }
import ../src/tangle { Crossing, Path, Strand, Tangle }

// A point of a cable, and the first and last of its segments that go through it there.
data Node { point: Point, first: Int, last: Int }

// A place where one cable comes in on one side of another, and leaves on its other side.
data Passing {
  strands: List<(Strand, Strand)>,    // Those that meet there, with the one cable's first.
  way: Int,                           // It's 1 if that goes from the other's right to its left.
  exits: List<(Strand, Point)> = [],  // Where each leaves the point or the run that they share.
}

fn side(from: Point, to: Point, point: Point) -> Int {
  ((to.x - from.x) * (point.y - from.y) - (to.y - from.y) * (point.x - from.x)).sign()
}

fn blocks(a: Point, b: Point) -> Int { (b.x - a.x).abs() + (b.y - a.y).abs() }

pub fn is_on(path: [Point], point: Point) -> Bool {
  for i in 1..path.size {
    (from, to) = (path[i - 1], path[i])
    if side(from, to, point) == 0 and blocks(from, point) + blocks(point, to) == blocks(from, to) {
      return true
    }
  }

  false
}

// Divides a path at each mark that's on it, so that cables which run together have the same nodes.
fn divided(path: [Point], marks: [Point]) -> List<Node> {
  var nodes: List<Node> = [Node { point: path[0], first: 0, last: 0 }]
  for segment in 0..path.size - 1 {
    ends = path[segment..=segment + 1]
    for point in marks.filter(mark => is_on(ends, mark)).sorted_by(mark => blocks(ends[0], mark)) {
      if point == nodes[nodes.size - 1].point {
        nodes[nodes.size - 1].last = segment
      } else {
        nodes.push(Node { point, first: segment, last: segment })
      }
    }
  }

  nodes
}

// Returns 1 if the way from node `index` toward a point is on the cable's left, and -1 on its
// right. It's neither if it's along the cable, or the cable doubles back there.
fn side_at(nodes: [Node], index: Int, toward: Point) -> Int {
  (back, corner, onward) = (nodes[index - 1].point, nodes[index].point, nodes[index + 1].point)
  if toward == back or toward == onward or back == onward { return 0 }

  bearings = [onward, toward, back].map(to => F64(to.y - corner.y).atan2(F64(to.x - corner.x)))
  swings = bearings.map(bearing => (bearing - bearings[0] + tau) % tau)
  if swings[1] < swings[2] { 1 } else { -1 }
}

// Returns each point or run that two cables share, as the pairs of their nodes that are in it.
fn runs(a: [Node], b: [Node]) -> List<List<(Int, Int)>> {
  var found = List<List<(Int, Int)>>()
  for i, one in a {
    for j, other in b {
      if one.point != other.point { continue }
      var run: List<(Int, Int)> = [(i, j)]
      while found.find_where(earlier => earlier.has((i - 1, j - 1)) or earlier.has((i - 1, j + 1)))
          is some(index) {
        run.append(found.remove(index))
      }

      found.push(run)
    }
  }

  found
}

fn passings(paths: [List<Point>], one: Size, other: Size) -> List<Passing> {
  marks = paths[one] + paths[other]
  (a, b) = (divided(paths[one], marks), divided(paths[other], marks))
  var found = List<Passing>()
  for i in 1..a.size {
    for j in 1..b.size {
      (p, q, r, s) = (a[i - 1].point, a[i].point, b[j - 1].point, b[j].point)
      if side(p, q, r) * side(p, q, s) < 0 and side(r, s, p) * side(r, s, q) < 0 {
        strands = [(strand(one, a[i].first), strand(other, b[j].first))]
        found.push(Passing { strands, way: side(r, s, q) })
      }
    }
  }

  for run in runs(a, b) {
    if run.any(((i, j)) => i == 0 or j == 0) { continue }
    way = run.sum(((i, j)) => side_at(b, j, a[i + 1].point) - side_at(b, j, a[i - 1].point)) / 2
    if way == 0 { continue }

    var strands = List<(Strand, Strand)>(), end_a = 0, end_b = 0
    for (i, j) in run {
      (end_a, end_b) = (max(end_a, i), max(end_b, j))
      for m in a[i].first..=a[i].last {
        for n in b[j].first..=b[j].last { strands.push((strand(one, m), strand(other, n))) }
      }
    }

    exits = [
      (strand(one, a[end_a].last), a[end_a].point),
      (strand(other, b[end_b].last), b[end_b].point),
    ]
    found.push(Passing { strands, way, exits })
  }

  found
}

fn strand(camera: Size, segment: Size) -> Strand { Strand { camera, segment } }

pub fn uncleared(tangle: Tangle) -> List<Crossing> {
  tangle.crossings.filter(crossing => crossing.cleared is none)
}

// Expects one record for each place where two cables cross, and no others. For each upper and lower
// cable, it returns the times that the one goes over the other from its right, less those from its
// left. Only passing through it, or coming to an outlet, could change that.
pub fn expect_one_record_for_each_crossing(tangle: Tangle) -> Map<(Int, Int), Int> {
  var records = uncleared(tangle), net_passes = Map<(Int, Int), Int>()
  for other in 0..tangle.paths.size {
    for one in 0..other {
      (net_passes[(one, other)], net_passes[(other, one)]) = (0, 0)
      for passing in passings(tangle.paths, one, other) {
        found = records.find_where(each => {
          passing.strands.has((each.upper, each.lower))
            or passing.strands.has((each.lower, each.upper))
        })

        record = records.remove(found else panic("a crossing has no record"))
        expect passing.exits.is_empty() or passing.exits.has((record.lower, record.at))
        net_passes.get_or_insert(
          (record.upper.camera, record.lower.camera),
          0,
        ) += if record.upper.camera == one { passing.way } else { -passing.way }
      }
    }
  }

  expect records == []
  net_passes
}

// Three cables on a grid so small that they run together, double back and pass each other's
// outlets. Each camera stands off the grid, and off the other cables.
fn knot(edit rng: random.Rng) -> List<Path> {
  size = 2 + rng.below(3)
  loop {
    paths: List<Path> = List.filled_by(3, camera => {
      grid = List.filled_by(1 + rng.below(7), _ => at(12 * rng.below(size), 12 * rng.below(size)))
      grid + [at(rng.between(-9, 9) * 12 + 1 + camera, -7)]
    })

    is_clear = [(0, 1), (0, 2), (1, 0), (1, 2), (2, 0), (2, 1)].all(((one, other)) => {
      not is_on(paths[one], paths[other][paths[other].size - 1])
    })

    if is_clear { return paths }
  }
}

test "cables cross just where one changes sides, however they're laid and numbered" (seed: Int) {
  var rng = random.new(seed)
  for _ in 0..10 {
    paths = knot(edit rng)
    forward = expect_one_record_for_each_crossing(Tangle.new(paths, [0, 1, 2]))
    backward = expect_one_record_for_each_crossing(Tangle.new(paths.reversed(), [2, 1, 0]))
    expect forward.all(((upper, lower), count) => backward.get((2 - upper, 2 - lower)) == count)
  }
}

test "cables cross just where one changes sides, however they're dragged" (seed: Int) {
  var rng = random.new(seed)
  var tangle = Tangle.new(knot(edit rng), List.filled_by(3, _ => rng.below(3)))
  for frame in 1..=40 {
    camera = rng.below(3)
    size = tangle.paths[camera].size
    if size < 4 { continue }
    count = if size > 9 { 0 } else { rng.below(3) }
    via = List.filled_by(count, _ => at(12 * rng.below(3), 12 * rng.below(3)))
    _ = tangle.reroute(camera, rng.between(1, size - 3), via, frame)
    _ = expect_one_record_for_each_crossing(tangle)
  }
}
