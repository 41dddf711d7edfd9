import ./sketch { at, box, camera_on, plan_for }

test "a piece isn't set on a camera or a cable, but may touch them" {
  var stage = Stage.new(plan_for([west]))
  expect stage.set(0, Shape.around(box(2399, 0, 3000, 9000))) == :camera(0)
  expect stage.set(0, Shape.around(box(1000, 4000, 3000, 6000))) == :camera(0)
  expect stage.set(0, Shape.around(box(500, 0, 600, 5001))) == :cable(0)
  expect stage.floor.pieces() == []

  expect stage.set(0, Shape.around(box(2400, 0, 3000, 9000))) is none
  expect stage.set(1, Shape.around(box(500, 0, 600, 5000))) is none
  expect stage.floor.pieces() == [0, 1]
}

test "a piece isn't set where it would close a seam on a cable" {
  var stage = Stage.new(with_scenery([west], box(500, 4000, 1000, 5000)))
  north = Shape.around(box(999, 5000, 1200, 6000))
  expect stage.set(1, north) == :cable(0)
  expect stage.set(2, Shape.around(box(1000, 5000, 1200, 6000))) is none
  stage.strike(0)
  expect stage.set(1, north) is none
}

test "in whatever order pieces are set, the first in the plan is named, and before any camera" {
  var stage = Stage.new(plan_for([west, camera_on([at(4400, 0), at(4400, 5000)], 6000)]))
  for piece in [2, 0, 1] {
    expect stage.set(piece, Shape.around(box(3900, 0, 4000, 9000))) is none
  }

  expect stage.floor.pieces() == [0, 1, 2]

  for piece in 0..3 {
    expect stage.roll_to(0, at(4000, 5000)) == :blocked(:scenery(piece))
    stage.strike(piece)
  }

  expect stage.roll_to(0, at(4000, 5000)) == :blocked(:camera(1))
}
