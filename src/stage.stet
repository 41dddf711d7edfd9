// The cameras and their cables on the floor. Every roll of a camera, every pull by an assistant and
// every change of scenery goes through this module, which has a part for each job.

part stage_rolls, stage_scenery, stage_setup, stage_slack, stage_snags

import ./drag { Pull, fits }
import ./floor { Bend, Floor, Solid, Thing, keeps_apart }
import ./geometry {
  Length, Point, Segment, laid_micrometers, micrometers_per_millimeter, path_micrometers,
}
import ./plan { BadPlan, Camera, Clash, Frame, Plan, Scenery }
import ./refusal { Refusal, Stop, Stride, needs_no_less_cable }
import ./shape { Shape }
import ./sweep { Sweep, are_apart, ends_off_path, trail_misses_path }
import ./tangle { Path, Tangle, keeps_order, only_laid_on_top }

pub data Rig { radius: Length, cable_length: Length }

// A camera is at the end of its cable, so the tangle has its position.
pub type Stage {
  pub readonly rigs: List<Rig>,
  pub readonly floor: Floor,
  pub readonly tangle: Tangle,
  uncleared: List<Size>,  // The numbers of the crossings that haven't cleared.
}
  claim @tangle.paths.size == @rigs.size
  claim @tangle.has_uncleared(@uncleared)
  // **Reach.** There's never more cable on the floor than a camera has.
  claim every camera, rig in @rigs {
    laid_micrometers(@tangle.paths[camera]) <= rig.cable_length * 1000
  }
  // **Right of way.** No camera stands on another's cable, whichever of the two moved last.
  claim every camera, rig in @rigs {
    every other, path in @tangle.paths {
      other == camera or Sweep.standing(@tangle.end(camera), rig.radius).stays_off_path(path)
    }
  }
  claim every camera, rig in @rigs {
    @floor.has_pedestal(camera, @tangle.end(camera), rig.radius)
      and @floor.has_room(@tangle.end(camera), rig.radius)
  }
  // **Elbow room.** No two round pedestals overlap.
  claim every camera, rig in @rigs {
    every other, neighbor in @rigs {
      other == camera
        or are_apart(@tangle.end(camera), @tangle.end(other), rig.radius + neighbor.radius)
    }
  }

// The floor has the plan's size, and each camera has the radius, cable and outlet that it gives.
pub spec fn Stage.is_rigged_for(self, plan: Plan) -> Bool {
  (@floor.width, @floor.depth) == (plan.width, plan.depth)
    and @rigs.size == plan.cameras.size
    and every index, camera in plan.cameras {
      @rigs[index] == Rig { radius: camera.radius, cable_length: camera.cable.length }
        and @tangle.paths[index][0] == camera.cable.outlet
    }
}

// The walls, the scenery, the cameras and their outlets are the same, and no crossing has been
// turned over.
pub spec fn Stage.follows(self, before: Stage) -> Bool {
  @floor.keeps_set(before.floor)
    and @rigs == before.rigs
    and keeps_order(before.tangle.crossings, @tangle.crossings)
    and every camera in 0..@rigs.size { @tangle.paths[camera][0] == before.tangle.paths[camera][0] }
}

pub fn Stage.position(self, camera: Size) -> Point {
  require camera < @rigs.size

  @tangle.end(camera)
}

// Returns the micrometers of a camera's cable that are on the floor.
pub fn Stage.laid(self, camera: Size) -> Int { path_micrometers(@tangle.paths[camera]) }

// Returns the whole millimeters of a camera's cable that aren't on the floor.
pub fn Stage.coiled(self, camera: Size) -> Int {
  @rigs[camera].cable_length - @laid(camera).ceil_div(micrometers_per_millimeter)
}

// A drag bends the cable around every pedestal. That geometry isn't proved, so its answer is
// checked.
fn Stage.check_clear_of_pedestals(self, camera: Size, path: [Point]) {
  claim every other, rig in @rigs {
    other == camera or Sweep.standing(@position(other), rig.radius).stays_off_path(path)
  }

  for other, rig in @rigs {
    if other != camera and Sweep.standing(@position(other), rig.radius).hits_path(path) {
      panic("a cable was dragged under a pedestal")
    }
  }
}
