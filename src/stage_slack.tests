import ./sketch { at, camera_on, plan_for }

test "a cable is taken in only as far as the aim, and what's won is kept if it goes tight" {
  var stage = Stage.new(plan_for([camera_on([at(0, 0), at(4000, 0), at(4000, 3000)], 10_000)]))
  expect not stage.take_in(0, 7_000_000, 1) and stage.coiled(0) == 3000
  expect stage.take_in(0, 6_999_999, 1)
  expect stage.tangle.paths[0] == [at(0, 0), at(3750, 0), at(4000, 3000)]
  expect stage.take_in(0, -1, 1) and stage.coiled(0) == 5000
  expect not stage.take_in(0, -1, 1)
}
