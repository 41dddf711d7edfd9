import ./sketch { at, box, camera_on, plan_for }

test "a camera rolls to the end of its cable, and not a millimeter further" {
  var stage = Stage.new(plan_for([west]))
  before = stage.tangle
  expect stage.roll_to(0, at(6001, 5000)) == :out_of_cable and stage.tangle == before
  expect stage.roll_to(0, at(6000, 5000)) is none and stage.position(0) == at(6000, 5000)
}

test "a camera can't jump over a cable, scenery or another camera" {
  south = camera_on([at(4000, 0), at(4000, 6000)], 6000)
  var stage = Stage.new(with_scenery([west, south], box(0, 7000, 3000, 7010)))
  expect stage.roll_to(0, at(5000, 4000)) == :blocked(:cable(1))
  expect stage.roll_to(0, at(5000, 6500)) == :blocked(:camera(1))
  expect stage.roll_to(0, at(2000, 8000)) == :blocked(:scenery(0))
  expect stage.roll_to(0, at(399, 5000)) == :blocked(:wall)
  expect stage.roll_to(0, at(3601, 5000)) == :blocked(:cable(1))
  expect stage.roll_to(0, at(3600, 5000)) is none
}

test "a camera is an obstacle where it has rolled to" {
  var stage = Stage.new(plan_for([west, camera_on([at(4000, 0), at(4000, 2000)], 6000)]))
  expect stage.roll_to(0, at(4000, 5000)) is none
  expect stage.roll_to(1, at(4000, 4201)) == :blocked(:camera(0))
}

test "a camera may roll over its own cable" {
  var stage = Stage.new(plan_for([west]))
  for point in [at(2000, 6000), at(1000, 6000), at(1000, 4000)] {
    expect stage.roll_to(0, point) is none
  }

  expect stage.tangle.crossings.is_empty()
}

test "a pin is blamed only if the cable would reach without it" {
  slack = camera_on([at(0, 1000), at(0, 5000), at(3000, 5000)], 7000)
  across = camera_on([at(1000, 10_000), at(1000, 4000)], 7000)
  var stage = Stage.new(plan_for([slack, across]))
  expect stage.roll_to(0, at(3001, 5000)) == :pinned(0)
  expect stage.roll_to(0, at(9000, 5000)) == :out_of_cable
}

test "of several crossings, the one to blame is the nearest in which the cable is underneath" {
  slack = camera_on([at(0, 1000), at(0, 5000), at(8000, 5000)], 12_000)
  across = [2000, 6000, 4000].map(x => camera_on([at(x, 10_000), at(x, 4000)], 7000))
  (layer, blamed_x) = each((0, 6000), (-1, 4000))
  var plan = plan_for([slack] + across)
  plan.cameras[2].cable.layer = layer

  var stage = Stage.new(plan)
  expect stage.roll_to(0, at(8001, 5000)) is some(:pinned(number))
    and stage.tangle.crossings[number].at == at(blamed_x, 5000)
}

test "a camera may start on its outlet, and come back to it" {
  outlet = at(5000, 5000)
  var stage = Stage.new(plan_for([camera_on([outlet, outlet], 1000)]))
  expect stage.coiled(0) == 1000
  for point in [at(6000, 5000), outlet, at(4000, 5000)] { expect stage.roll_to(0, point) is none }
  expect stage.tangle.paths[0] == [outlet, at(4000, 5000)]
}
