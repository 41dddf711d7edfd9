// What the planner supplies. Lengths are in millimeters, and times are in frames of video.

import ./floor { Thing }
import ./geometry { Length, Point }

// A frame of video. A rehearsal starts at frame 0.
pub type Frame = Size

pub type FrameRate = Size where it >= 1

// Everything that's needed for one rehearsal.
pub data Plan {
  width: Length,  // The floor runs from (0, 0) to (width, depth).
  depth: Length,
  frames_per_second: FrameRate,
  scenery: List<Scenery>,
  cameras: List<Camera>,
}

// Something solid, such as a sofa. Its outline has to be convex, so give an L as two pieces. Pieces
// may overlap each other and the walls.
pub data Scenery { outline: List<Point> }

// A camera on a round pedestal.
pub data Camera {
  position: Point,  // Where it starts.
  radius: Length,
  cable: Cable,
  moves: List<Move>,  // It makes these in order.
}

// A roll through each point of `route` in turn, in straight lines. The camera sets off from frame
// `start`, or once its previous move is over, and should be at the last point by frame `due`.
pub data Move {
  start: Frame,
  due: Frame,
  speed: Length,  // Millimeters a second.
  route: List<Point>,
}

// A camera's cable. Whatever isn't on the floor at the start is coiled at the camera.
pub data Cable {
  outlet: Point,
  length: Length,
  route: List<Point>,  // The bends between the outlet and the camera, in that order.
  // Where cables cross at the start, the higher layer is on top, or else the later camera's.
  layer: Int,
}

// A camera, and the thing that it or its cable would share a place with.
pub data Clash { camera: Size, other: Thing }

// Why a plan can't be rehearsed. A number is a place in one of the plan's lists, from 0.
pub type BadPlan =
  | scenery_not_convex(Size)
  | camera_obstructed(Clash)
  | cable_obstructed(Clash)
  | cable_too_short(Size)

pub BadPlan is Shown {
  fn text(self) -> Text {
    match self {
      :scenery_not_convex(index) => "scenery[{index}] needs a convex outline with some area"
      :camera_obstructed(clash) => "cameras[{clash.camera}] starts in {name(clash.other)}"
      :cable_obstructed(clash) => "cameras[{clash.camera}].cable runs through {name(clash.other)}"
      :cable_too_short(index) => "cameras[{index}].cable is shorter than its route"
    }
  }
}

fn name(thing: Thing) -> Text {
  match thing {
    :camera(index) => "cameras[{index}]"
    :cable(index) => "cameras[{index}].cable"
    :scenery(index) => "scenery[{index}]"
    :wall => "a wall"
  }
}
