// The cameras and their cables on the floor. Every roll of a camera goes through here.

import ./drag { fits }
import ./floor { Floor, Thing }
import ./geometry { Length, Point }
import ./plan { BadPlan, Camera, Clash, Plan }
import ./shape { Shape, octagon }
import ./tangle { Path, Tangle }

pub data Rig { radius: Length, cable_length: Length }

// A camera is at the end of its cable, so the tangle has its position.
pub type Stage {
  pub readonly rigs: List<Rig>,
  pub readonly floor: Floor,
  pub readonly tangle: Tangle,
}

// Sets everything where the plan starts it.
pub fn Stage.new(plan: Plan) -> Stage fails BadPlan {
  var floor = Floor.new(plan.width, plan.depth)
  for index, scenery in plan.scenery {
    shape = Shape.of_outline(scenery.outline) else fail :scenery_not_convex(index)
    floor.place(:scenery(index), shape)
  }

  for index, camera in plan.cameras { place_pedestal(edit floor, index, camera) }

  var paths = List<Path>()
  for index, camera in plan.cameras {
    path = starting_path(camera)
    if cable_obstacle(floor, index, path) is some(other) {
      fail :cable_obstructed(Clash { camera: index, other })
    }

    if not fits(path, camera.cable.length) { fail :cable_too_short(index) }
    paths.push(path)
  }

  Stage {
    rigs: plan.cameras.map(camera => Rig {
      radius: camera.radius,
      cable_length: camera.cable.length,
    }),
    floor,
    tangle: Tangle.new(paths, plan.cameras.map(camera => camera.cable.layer)),
  }
}

fn place_pedestal(edit floor: Floor, index: Size, camera: Camera) fails BadPlan {
  if not floor.holds(camera.position, camera.radius) {
    fail :camera_obstructed(Clash { camera: index, other: :wall })
  }

  pedestal = Shape.around(octagon(camera.position, camera.radius))
  if floor.obstacle(index, pedestal.corners) is some(other) {
    fail :camera_obstructed(Clash { camera: index, other })
  }

  floor.place(:camera(index), pedestal)
}

fn starting_path(camera: Camera) -> Path {
  var path = [camera.cable.outlet] + camera.cable.route + [camera.position]
  path.dedup()
  path
}

fn cable_obstacle(floor: Floor, camera: Size, path: [Point]) -> Thing? {
  if not path.all(point => floor.holds(point, 0)) { return :wall }
  for i in 1..path.size {
    if floor.obstacle(camera, path[i - 1..=i]) is some(thing) { return thing }
  }

  none
}

pub fn Stage.position(self, camera: Size) -> Point {
  path = @tangle.paths[camera]
  path[path.size - 1]
}
