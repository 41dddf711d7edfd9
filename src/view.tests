import ./sketch { at, camera_on, plan_for, shot }

// Camera 0 is at (2000, 5000) with its cable behind it, and camera 1 is at the end of `path`.
fn seen(path: [Point], by: Shot) -> List<Thing> {
  viewer = camera_on([at(0, 5000), at(2000, 5000)], 20_000)
  equipment_in_view(Stage.new(plan_for([viewer, camera_on(path, 20_000)])), by)
}

const eastward = shot(0, 0, 1, at(4000, 5000))

fn is_seen_at(position: Point, by: Shot = eastward) -> Bool {
  seen([at(position.x, 10_000), position], by) == [:camera(1)]
}

test "a camera is in view if any of its pedestal is within the angle and the depth" {
  expect is_seen_at(at(8399, 5000)) and not is_seen_at(at(8401, 5000))
  expect is_seen_at(at(4000, 7565)) and not is_seen_at(at(4000, 7567))
  expect is_seen_at(at(4000, 2435)) and not is_seen_at(at(4000, 2433))
  expect not is_seen_at(at(1000, 6000))
}

test "a pedestal that fills a narrow shot is in view, though none of its corners is" {
  expect is_seen_at(at(3000, 5000), Shot { ..eastward, angle: 1 })
}

test "a cable is in view only where the shot shows the floor" {
  across = [at(5000, 0), at(5000, 9500)]
  expect seen(across, eastward).is_empty()
  expect seen(across, Shot { ..eastward, floor_from: 2999 }) == [:cable(1)]
  expect seen(across, Shot { ..eastward, floor_from: 3001 }).is_empty()
}

test "a camera that looks back sees its own cable" {
  backward = Shot { ..shot(0, 0, 1, at(0, 5000)), floor_from: 1000 }
  expect seen([at(9000, 0), at(9000, 1000)], backward) == [:cable(0)]
}
