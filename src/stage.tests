import ./plan { Scenery }
import ./sketch { at, box, camera_on, on_circle, plan_for }

const west = camera_on([at(0, 5000), at(2000, 5000)], 6000)

fn with_scenery(cameras: [Camera], outline: [Point]) -> Plan {
  Plan { ..plan_for(cameras), scenery: [Scenery { outline }] }
}

// Returns why the plan is refused.
fn refusal(plan: Plan) -> Text {
  _ = Stage.new(plan) catch problem { return "{problem}" }
  "accepted"
}

test "scenery has to be convex, either way round" {
  ell = [at(0, 0), at(20, 0), at(20, 10), at(10, 10), at(10, 20), at(0, 20)]
  for outline in [ell[..], ell[..2], []] {
    expect refusal(with_scenery([], outline)) == "scenery[0] needs a convex outline with some area"
  }

  expect refusal(with_scenery([], box(0, 0, 20, 20).reversed())) == "accepted"
}

test "a round table is accepted, though its points are rounded to millimeters" {
  outline = List.filled_by(360, degrees => on_circle(at(7000, 5000), 600, F64(degrees)))
  expect refusal(with_scenery([], outline)) == "accepted"
}

test "a dent of 2 mm is filled in, and one of 3 mm is refused" {
  square = box(5000, 5000, 7000, 7000)
  filled = with_scenery([], square[..3] + [at(6000, 6998), square[3]])
  expect refusal(filled) == "accepted"
  expect Stage.new(filled).floor.solids[0].shape.corners == square
  expect refusal(with_scenery([], square[..3] + [at(6000, 6997), square[3]]))
    == "scenery[0] needs a convex outline with some area"
}

test "a camera can't start in a wall, scenery or another camera" {
  expect refusal(plan_for([camera_on([at(0, 0), at(399, 900)], 6000)]))
    == "cameras[0] starts in a wall"
  expect refusal(with_scenery([west], box(2399, 0, 3000, 9000)))
    == "cameras[0] starts in scenery[0]"
  expect refusal(with_scenery([west], box(2400, 0, 3000, 9000))) == "accepted"

  neighbor = camera_on([at(2799, 0), at(2799, 5000)], 6000)
  expect refusal(plan_for([west, neighbor])) == "cameras[1] starts in cameras[0]"
}

test "a cable can't start in a wall, scenery or another camera" {
  outside = camera_on([at(-1, 5000), at(2000, 5000)], 6000)
  expect refusal(plan_for([outside])) == "cameras[0].cable runs through a wall"
  expect refusal(with_scenery([west], box(500, 0, 600, 9000)))
    == "cameras[0].cable runs through scenery[0]"

  on_the_cable = camera_on([at(1000, 0), at(1000, 4601)], 6000)
  expect refusal(plan_for([west, on_the_cable])) == "cameras[0].cable runs through cameras[1]"
  expect refusal(plan_for([west, camera_on([at(1000, 0), at(1000, 4600)], 6000)])) == "accepted"
}

// Returns why a cable from (0, 4000) to (8000, 4000) can't be laid among these pieces of scenery.
fn refusal_among(outlines: [List<Point>]) -> Text {
  plan = plan_for([camera_on([at(0, 4000), at(8000, 4000)], 9000)])
  refusal(Plan { ..plan, scenery: outlines.map(outline => Scenery { outline }) })
}

test "a cable can't start in the seam between two pieces of scenery" {
  (south, north) = (box(3000, 2000, 5000, 4000), box(3000, 4000, 5000, 6000))
  expect refusal_among([south, north]) == "cameras[0].cable runs through scenery[0]"
  expect refusal_among([box(0, 0, 9, 9), north, south])
    == "cameras[0].cable runs through scenery[1]"
  expect refusal_among([south, box(4999, 4000, 6000, 6000)])
    == "cameras[0].cable runs through scenery[0]"
}

test "a cable may start beside scenery, in a gap of a millimeter, or where two corners meet" {
  south = box(3000, 2000, 5000, 4000)
  expect refusal_among([south]) == "accepted"
  expect refusal_among([south, box(4000, 3000, 6000, 4000)]) == "accepted"
  expect refusal_among([south, box(3000, 4001, 5000, 6000)]) == "accepted"
  expect refusal_among([south, box(5000, 4000, 6000, 6000)]) == "accepted"
  expect refusal_among([south, [at(4000, 4000), at(5000, 6000), at(3000, 6000)]]) == "accepted"

  along_wall = camera_on([at(0, 0), at(6000, 0), at(6000, 3000)], 9000)
  expect refusal(with_scenery([along_wall], box(3000, 0, 5000, 2000))) == "accepted"
}

test "a cable has to reach its camera" {
  path = [at(0, 0), at(3000, 4000)]
  expect refusal(plan_for([camera_on(path, 4999)])) == "cameras[0].cable is shorter than its route"
  expect Stage.new(plan_for([camera_on(path, 5000)])).position(0) == at(3000, 4000)
}

fn Stage.roll_to(edit self, camera: Size, to: Point) -> Stop? {
  @roll(camera, Segment { from: @position(camera), to }, to, 1)?.stop
}

test "a camera rolls to the end of its cable, and not a millimeter further" {
  var stage = Stage.new(plan_for([west]))
  before = stage.tangle
  expect stage.roll_to(0, at(6001, 5000)) == :out_of_cable and stage.tangle == before
  expect stage.roll_to(0, at(6000, 5000)) is none and stage.position(0) == at(6000, 5000)
}

test "a camera can't jump over a cable, scenery or another camera" {
  south = camera_on([at(4000, 0), at(4000, 6000)], 6000)
  var stage = Stage.new(with_scenery([west, south], box(0, 7000, 3000, 7010)))
  expect stage.roll_to(0, at(5000, 4000)) == :blocked(:cable(1))
  expect stage.roll_to(0, at(5000, 6500)) == :blocked(:camera(1))
  expect stage.roll_to(0, at(2000, 8000)) == :blocked(:scenery(0))
  expect stage.roll_to(0, at(399, 5000)) == :blocked(:wall)
  expect stage.roll_to(0, at(3601, 5000)) == :blocked(:cable(1))
  expect stage.roll_to(0, at(3600, 5000)) is none
}

test "a camera is an obstacle where it has rolled to" {
  var stage = Stage.new(plan_for([west, camera_on([at(4000, 0), at(4000, 2000)], 6000)]))
  expect stage.roll_to(0, at(4000, 5000)) is none
  expect stage.roll_to(1, at(4000, 4201)) == :blocked(:camera(0))
}

test "a camera may roll over its own cable" {
  var stage = Stage.new(plan_for([west]))
  for point in [at(2000, 6000), at(1000, 6000), at(1000, 4000)] {
    expect stage.roll_to(0, point) is none
  }

  expect stage.tangle.crossings.is_empty()
}

test "a pin is blamed only if the cable would reach without it" {
  slack = camera_on([at(0, 1000), at(0, 5000), at(3000, 5000)], 7000)
  across = camera_on([at(1000, 10_000), at(1000, 4000)], 7000)
  var stage = Stage.new(plan_for([slack, across]))
  expect stage.roll_to(0, at(3001, 5000)) == :pinned(0)
  expect stage.roll_to(0, at(9000, 5000)) == :out_of_cable
}

test "of several crossings, the one to blame is the nearest in which the cable is underneath" {
  slack = camera_on([at(0, 1000), at(0, 5000), at(8000, 5000)], 12_000)
  across = [2000, 6000, 4000].map(x => camera_on([at(x, 10_000), at(x, 4000)], 7000))
  (layer, blamed_x) = each((0, 6000), (-1, 4000))
  var plan = plan_for([slack] + across)
  plan.cameras[2].cable.layer = layer

  var stage = Stage.new(plan)
  expect stage.roll_to(0, at(8001, 5000)) is some(:pinned(number))
    and stage.tangle.crossings[number].at == at(blamed_x, 5000)
}

test "cables don't cross at an outlet that they share, even if a route names it again" {
  outlet = at(5000, 5000)
  ends = [at(2000, 2000), at(8000, 2000), at(8000, 8000), at(2000, 8000)]
  stage = Stage.new(plan_for(ends.map(end => camera_on([outlet, outlet, end], 5000))))
  expect stage.tangle.crossings.is_empty()
}

test "a camera may start on its outlet, and come back to it" {
  outlet = at(5000, 5000)
  var stage = Stage.new(plan_for([camera_on([outlet, outlet], 1000)]))
  expect stage.coiled(0) == 1000
  for point in [at(6000, 5000), outlet, at(4000, 5000)] { expect stage.roll_to(0, point) is none }
  expect stage.tangle.paths[0] == [outlet, at(4000, 5000)]
}

test "a cable is taken in only as far as the aim, and what's won is kept if it goes tight" {
  var stage = Stage.new(plan_for([camera_on([at(0, 0), at(4000, 0), at(4000, 3000)], 10_000)]))
  expect not stage.take_in(0, 7_000_000, 1) and stage.coiled(0) == 3000
  expect stage.take_in(0, 6_999_999, 1)
  expect stage.tangle.paths[0] == [at(0, 0), at(3750, 0), at(4000, 3000)]
  expect stage.take_in(0, -1, 1) and stage.coiled(0) == 5000
  expect not stage.take_in(0, -1, 1)
}

test "a piece isn't set on a camera or a cable, but may touch them" {
  var stage = Stage.new(plan_for([west]))
  expect stage.set(0, Shape.around(box(2399, 0, 3000, 9000))) == :camera(0)
  expect stage.set(0, Shape.around(box(1000, 4000, 3000, 6000))) == :camera(0)
  expect stage.set(0, Shape.around(box(500, 0, 600, 5001))) == :cable(0)
  expect stage.floor.pieces() == []

  expect stage.set(0, Shape.around(box(2400, 0, 3000, 9000))) is none
  expect stage.set(1, Shape.around(box(500, 0, 600, 5000))) is none
  expect stage.floor.pieces() == [0, 1]
}

test "a piece isn't set where it would close a seam on a cable" {
  var stage = Stage.new(with_scenery([west], box(500, 4000, 1000, 5000)))
  north = Shape.around(box(999, 5000, 1200, 6000))
  expect stage.set(1, north) == :cable(0)
  expect stage.set(2, Shape.around(box(1000, 5000, 1200, 6000))) is none
  stage.strike(0)
  expect stage.set(1, north) is none
}

test "in whatever order pieces are set, the first in the plan is named, and before any camera" {
  var stage = Stage.new(plan_for([west, camera_on([at(4400, 0), at(4400, 5000)], 6000)]))
  for piece in [2, 0, 1] {
    expect stage.set(piece, Shape.around(box(3900, 0, 4000, 9000))) is none
  }

  expect stage.floor.pieces() == [0, 1, 2]

  for piece in 0..3 {
    expect stage.roll_to(0, at(4000, 5000)) == :blocked(:scenery(piece))
    stage.strike(piece)
  }

  expect stage.roll_to(0, at(4000, 5000)) == :blocked(:camera(1))
}
