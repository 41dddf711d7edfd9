import ./plan { Scenery }
import ./sketch { at, box, camera_on, plan_for }

const west = camera_on([at(0, 5000), at(2000, 5000)], 6000)

fn with_scenery(cameras: [Camera], outline: [Point]) -> Plan {
  Plan { ..plan_for(cameras), scenery: [Scenery { outline }] }
}

// Returns why the plan is refused.
fn refusal(plan: Plan) -> Text {
  _ = Stage.new(plan) catch problem { return "{problem}" }
  "accepted"
}

test "scenery has to be convex, either way round" {
  ell = [at(0, 0), at(20, 0), at(20, 10), at(10, 10), at(10, 20), at(0, 20)]
  for outline in [ell[..], ell[..2], []] {
    expect refusal(with_scenery([], outline)) == "scenery[0] needs a convex outline with some area"
  }

  expect refusal(with_scenery([], box(0, 0, 20, 20).reversed())) == "accepted"
}

test "a camera can't start in a wall, scenery or another camera" {
  expect refusal(plan_for([camera_on([at(0, 0), at(399, 900)], 6000)]))
    == "cameras[0] starts in a wall"
  expect refusal(with_scenery([west], box(2399, 0, 3000, 9000)))
    == "cameras[0] starts in scenery[0]"
  expect refusal(with_scenery([west], box(2400, 0, 3000, 9000))) == "accepted"

  neighbor = camera_on([at(2799, 0), at(2799, 5000)], 6000)
  expect refusal(plan_for([west, neighbor])) == "cameras[1] starts in cameras[0]"
}

test "a cable can't start in a wall, scenery or another camera" {
  outside = camera_on([at(-1, 5000), at(2000, 5000)], 6000)
  expect refusal(plan_for([outside])) == "cameras[0].cable runs through a wall"
  expect refusal(with_scenery([west], box(500, 0, 600, 9000)))
    == "cameras[0].cable runs through scenery[0]"

  on_the_cable = camera_on([at(1000, 0), at(1000, 4601)], 6000)
  expect refusal(plan_for([west, on_the_cable])) == "cameras[0].cable runs through cameras[1]"
}

test "a cable has to reach its camera" {
  path = [at(0, 0), at(3000, 4000)]
  expect refusal(plan_for([camera_on(path, 4999)])) == "cameras[0].cable is shorter than its route"
  expect Stage.new(plan_for([camera_on(path, 5000)])).position(0) == at(3000, 4000)
}
