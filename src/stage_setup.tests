import ./sketch { at, box, camera_on, on_circle, plan_for }

// Returns why the plan is refused.
fn verdict(plan: Plan) -> Text {
  _ = Stage.new(plan) catch problem { return "{problem}" }
  "accepted"
}

test "scenery has to be convex, either way round" {
  ell = [at(0, 0), at(20, 0), at(20, 10), at(10, 10), at(10, 20), at(0, 20)]
  for outline in [ell[..], ell[..2], []] {
    expect verdict(with_scenery([], outline)) == "scenery[0] needs a convex outline with some area"
  }

  expect verdict(with_scenery([], box(0, 0, 20, 20).reversed())) == "accepted"
}

test "a round table is accepted, though its points are rounded to millimeters" {
  outline = List.filled_by(360, degrees => on_circle(at(7000, 5000), 600, F64(degrees)))
  expect verdict(with_scenery([], outline)) == "accepted"
}

test "a dent of 2 mm is filled in, and one of 3 mm is refused" {
  square = box(5000, 5000, 7000, 7000)
  filled = with_scenery([], square[..3] + [at(6000, 6998), square[3]])
  expect verdict(filled) == "accepted"
  expect Stage.new(filled).floor.solids[0].shape.corners == square
  expect verdict(with_scenery([], square[..3] + [at(6000, 6997), square[3]]))
    == "scenery[0] needs a convex outline with some area"
}

test "a camera can't start in a wall, scenery or another camera" {
  expect verdict(plan_for([camera_on([at(0, 0), at(399, 900)], 6000)]))
    == "cameras[0] starts in a wall"
  expect verdict(with_scenery([west], box(2399, 0, 3000, 9000)))
    == "cameras[0] starts in scenery[0]"
  expect verdict(with_scenery([west], box(2400, 0, 3000, 9000))) == "accepted"

  neighbor = camera_on([at(2799, 0), at(2799, 5000)], 6000)
  expect verdict(plan_for([west, neighbor])) == "cameras[1] starts in cameras[0]"
}

test "a cable can't start in a wall, scenery or another camera" {
  outside = camera_on([at(-1, 5000), at(2000, 5000)], 6000)
  expect verdict(plan_for([outside])) == "cameras[0].cable runs through a wall"
  expect verdict(with_scenery([west], box(500, 0, 600, 9000)))
    == "cameras[0].cable runs through scenery[0]"

  on_the_cable = camera_on([at(1000, 0), at(1000, 4601)], 6000)
  expect verdict(plan_for([west, on_the_cable])) == "cameras[0].cable runs through cameras[1]"
  expect verdict(plan_for([west, camera_on([at(1000, 0), at(1000, 4600)], 6000)])) == "accepted"
}

// Returns why a cable from (0, 4000) to (8000, 4000) can't be laid among these pieces of scenery.
fn verdict_among(outlines: [List<Point>]) -> Text {
  plan = plan_for([camera_on([at(0, 4000), at(8000, 4000)], 9000)])
  verdict(Plan { ..plan, scenery: outlines.map(outline => Scenery { outline }) })
}

test "a cable can't start in the seam between two pieces of scenery" {
  (south, north) = (box(3000, 2000, 5000, 4000), box(3000, 4000, 5000, 6000))
  expect verdict_among([south, north]) == "cameras[0].cable runs through scenery[0]"
  expect verdict_among([box(0, 0, 9, 9), north, south])
    == "cameras[0].cable runs through scenery[1]"
  expect verdict_among([south, box(4999, 4000, 6000, 6000)])
    == "cameras[0].cable runs through scenery[0]"
}

test "a cable may start beside scenery, in a gap of a millimeter, or where two corners meet" {
  south = box(3000, 2000, 5000, 4000)
  expect verdict_among([south]) == "accepted"
  expect verdict_among([south, box(4000, 3000, 6000, 4000)]) == "accepted"
  expect verdict_among([south, box(3000, 4001, 5000, 6000)]) == "accepted"
  expect verdict_among([south, box(5000, 4000, 6000, 6000)]) == "accepted"
  expect verdict_among([south, [at(4000, 4000), at(5000, 6000), at(3000, 6000)]]) == "accepted"

  along_wall = camera_on([at(0, 0), at(6000, 0), at(6000, 3000)], 9000)
  expect verdict(with_scenery([along_wall], box(3000, 0, 5000, 2000))) == "accepted"
}

test "a cable has to reach its camera" {
  path = [at(0, 0), at(3000, 4000)]
  expect verdict(plan_for([camera_on(path, 4999)])) == "cameras[0].cable is shorter than its route"
  expect Stage.new(plan_for([camera_on(path, 5000)])).position(0) == at(3000, 4000)
}

test "cables don't cross at an outlet that they share, even if a route names it again" {
  outlet = at(5000, 5000)
  ends = [at(2000, 2000), at(8000, 2000), at(8000, 8000), at(2000, 8000)]
  stage = Stage.new(plan_for(ends.map(end => camera_on([outlet, outlet, end], 5000))))
  expect stage.tangle.crossings.is_empty()
}
