// Lays out a plan as it is in frame 0, and refuses one that doesn't fit on the floor.

part of stage

// The floor has just the scenery that's due in frame 0.
pub spec fn has_opening_scenery(floor: Floor, pieces: [Scenery]) -> Bool {
  has_only_due_scenery(floor, pieces, 0)
    and every index, piece in pieces { not piece.is_due(0) or floor.has_piece(index) }
}

// Sets everything where the plan starts it.
pub fn Stage.new(plan: Plan) -> Stage fails BadPlan {
  claim if succeeds {
    result.is_rigged_for(plan) and has_opening_scenery(result.floor, plan.scenery)
  }

  claim if succeeds {
    every index, camera in plan.cameras { result.position(index) == camera.position }
  }

  var floor = Floor.new(plan.width, plan.depth)
  for index, scenery in plan.scenery {
    invariant has_opening_scenery(floor, plan.scenery[..index])

    shape = Shape.of_outline(scenery.outline) else fail :scenery_not_convex(index)
    if scenery.struck is some(struck) and struck < scenery.set { fail :scenery_backward(index) }
    if scenery.is_due(0) { floor.set(index, shape) }
  }

  place_pedestals(edit floor, plan.cameras)

  pedestals = plan.cameras.map(camera => Sweep.standing(camera.position, camera.radius))
  var paths = List<Path>()
  for index, camera in plan.cameras {
    invariant every i in 0..index {
      paths[i][0] == plan.cameras[i].cable.outlet
        and paths[i].last() == plan.cameras[i].position
        and is_under_none(pedestals, i, paths[i])
        and laid_micrometers(paths[i]) <= plan.cameras[i].cable.length * 1000
    }

    path = starting_path(camera)
    if cable_obstacle(floor, pedestals, index, path) is some(other) {
      fail :cable_obstructed(Clash { camera: index, other })
    }

    if not fits(path, camera.cable.length) { fail :cable_too_short(index) }
    paths.push(path)
  }

  tangle = Tangle.new(paths, plan.cameras.map(camera => camera.cable.layer))
  Stage {
    rigs: plan.cameras.map(camera => Rig {
      radius: camera.radius,
      cable_length: camera.cable.length,
    }),
    floor,
    uncleared: List.filled_by(tangle.crossings.size, number => number),
    tangle,
  }
}

fn place_pedestals(edit floor: Floor, cameras: [Camera]) fails BadPlan {
  claim floor.keeps_set(old floor)
  claim if succeeds { are_placed(floor, cameras) }

  for index, camera in cameras {
    invariant are_placed(floor, cameras[..index])

    stride = Stride.in_place(index, camera.position, camera.radius)
    if stride.obstacle(floor, cables: []) is some(obstacle) {
      fail :camera_obstructed(Clash { camera: index, other: obstacle.thing })
    }

    prove every other in 0..index {
      are_apart(camera.position, cameras[other].position, camera.radius + cameras[other].radius)
    } by {
      keeps_apart(floor, index, stride.sweep, other, cameras[other].position, cameras[other].radius)
    }

    floor.place(index, Shape.of_pedestal(camera.position, camera.radius))
  }
}

spec fn are_placed(floor: Floor, cameras: [Camera]) -> Bool {
  every index, camera in cameras {
    floor.has_pedestal(index, camera.position, camera.radius)
      and floor.has_room(camera.position, camera.radius)
      and every other in 0..index {
        are_apart(camera.position, cameras[other].position, camera.radius + cameras[other].radius)
      }
  }
}

fn starting_path(camera: Camera) -> Path {
  claim result[0] == camera.cable.outlet and result.last() == camera.position

  var path = [camera.cable.outlet] + camera.cable.route + [camera.position]
  path.dedup()
  path
}

fn cable_obstacle(floor: Floor, pedestals: [Sweep], camera: Size, path: [Point]) -> Thing? {
  claim if result is none { is_under_none(pedestals, camera, path) }

  if not path.all(point => floor.holds(point, 0)) { return :wall }
  if floor.scenery_on(path) is some(piece) { return piece }
  for other, pedestal in pedestals {
    if other != camera and pedestal.hits_path(path) { return :camera(other) }
  }

  none
}

spec fn is_under_none(pedestals: [Sweep], camera: Int, path: [Point]) -> Bool {
  every other, pedestal in pedestals { other == camera or pedestal.stays_off_path(path) }
}
