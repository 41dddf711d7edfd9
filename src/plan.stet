// What the planner supplies. Lengths are in millimeters, and times are in frames of video.

import ./floor { Thing }
import ./geometry { Distance, Length, Point }

// A frame of video. A rehearsal starts at frame 0.
pub type Frame = Size

// A frame that the plan names. The limit leaves room to go on counting after the last one.
pub type Cue = Frame where it <= 1 << 53

pub type FrameRate = Size where it >= 1

pub type Degrees = Int where 1 <= it <= 179

// Everything that's needed for one rehearsal.
pub data Plan {
  width: Length,  // The floor runs from (0, 0) to (width, depth).
  depth: Length,
  frames_per_second: FrameRate,
  scenery: List<Scenery>,
  cameras: List<Camera>,
  shots: List<Shot>,
  assistants: List<Assistant> = [],
}

// Something solid, such as a sofa. Its outline has to be convex, so give an L as two pieces. Dents
// of up to 2 mm are filled in. Pieces may overlap each other and the walls.
pub data Scenery {
  outline: List<Point>,
  // The first frame on the floor. After frame 0, it waits for any camera or cable in its place.
  set: Cue = 0,
  struck: Cue? = none,  // The first frame that it's no longer on the floor, unless it stays.
}

// Returns true if the plan has the piece on the floor in this frame.
pub fn Scenery.is_due(self, frame: Frame) -> Bool {
  @set <= frame and not (@struck is some(gone) and gone <= frame)
}

pub spec fn Scenery.changes_in(self, frame: Int) -> Bool {
  @struck != @set and (@set == frame or (@struck else @set) == frame)
}

// Returns the frames in which it comes onto the floor or goes. It has none if it's never there.
pub fn Scenery.changes(self) -> List<Cue> {
  struck = @struck else return [@set]
  if struck == @set { [] } else { [@set, struck] }
}

pub spec fn Scenery.is_cued_by(self, cues: [Cue]) -> Bool {
  @struck == @set or (cues.has(@set) and cues.has(@struck else @set))
}

// A camera on a round pedestal.
pub data Camera {
  position: Point,  // Where it starts.
  radius: Length,
  cable: Cable,
  moves: List<Move>,  // It makes these in order.
}

// A roll through each point of `route` in turn, in straight lines. The camera sets off from frame
// `start`, or once its previous move is over, and should be at the last point by frame `due`.
pub data Move {
  start: Cue,
  due: Cue,
  speed: Length,  // Millimeters a second.
  route: List<Point>,
}

// A camera's cable. Whatever isn't on the floor at the start is coiled at the camera.
pub data Cable {
  outlet: Point,
  length: Length,
  route: List<Point>,  // The bends between the outlet and the camera, in that order.
  // Where cables cross at the start, the higher layer is on top, or else the later camera's.
  layer: Int,
}

// A time for which a camera is on air. Shots may be in any order, and may overlap, as in a split
// screen. A break is a gap between them.
pub data Shot {
  camera: Size,
  from: Cue,              // The first frame on air.
  until: Cue,             // The first frame that's no longer on air.
  subject: Point,         // The camera keeps this in the middle of the picture, even as it rolls.
  angle: Degrees,         // From one side of the picture to the other.
  depth: Length,          // How far ahead it sees, as to the backdrop.
  floor_from: Distance?,  // How far ahead the floor comes into the picture, if it does at all.
}

// Someone who takes in the slack of a camera's cable.
pub data Assistant {
  speed: Length,       // How fast the camera's coil grows, in millimeters a second.
  duties: List<Duty>,  // These may be in any order.
}

// A time for which an assistant tends a camera. Two duties can't share a frame if they have the
// same assistant or the same camera.
pub data Duty {
  camera: Size,
  from: Cue,   // The first frame on duty.
  until: Cue,  // The first frame that's no longer on duty.
}

pub spec fn Assistant.tends(self, camera: Int, frame: Int) -> Bool {
  any duty in @duties { duty.camera == camera and duty.from <= frame < duty.until }
}

// Returns the frames in which a shot or a duty begins or ends, a move starts or is due, or the
// scenery changes, in order.
pub fn Plan.cues(self) -> List<Cue> {
  claim result.is_sorted()
  claim every shot in @shots { result.has(shot.from) and result.has(shot.until) }
  claim every assistant in @assistants {
    every duty in assistant.duties { result.has(duty.from) and result.has(duty.until) }
  }

  claim every piece in @scenery { piece.is_cued_by(result) }

  cuts = @shots.flat_map(shot => [shot.from, shot.until])
  moves = @cameras.flat_map(camera => camera.moves.flat_map(move => [move.start, move.due]))
  duties = @assistants.flat_map(assistant => assistant.duties)
  handovers = duties.flat_map(duty => [duty.from, duty.until])
  changes = @scenery.flat_map(piece => piece.changes())
  (cuts + moves + handovers + changes).sorted()
}

// A camera, and the thing that it or its cable would share a place with.
pub data Clash { camera: Size, other: Thing }

// An assistant's place in the plan, and a duty's place in that assistant's list.
pub data DutyNumber { assistant: Size, duty: Size }

// Two duties that share a frame, in the plan's order.
pub data DutyClash { first: DutyNumber, second: DutyNumber }

pub fn DutyClash.of(a: DutyNumber, b: DutyNumber) -> DutyClash {
  (first, second) = if (a.assistant, a.duty) < (b.assistant, b.duty) { (a, b) } else { (b, a) }
  DutyClash { first, second }
}

// Why a plan can't be rehearsed. A number is a place in one of the plan's lists, from 0.
pub type BadPlan =
  | scenery_not_convex(Size)
  | camera_obstructed(Clash)
  | cable_obstructed(Clash)
  | cable_too_short(Size)
  | shot_without_camera(Size)
  | shot_backward(Size)
  | duty_without_camera(DutyNumber)
  | duty_backward(DutyNumber)
  | duties_clash(DutyClash)
  | scenery_backward(Size)

pub fn Plan.check_shots(self) fails BadPlan {
  for index, shot in @shots {
    if shot.camera >= @cameras.size { fail :shot_without_camera(index) }
    if shot.until < shot.from { fail :shot_backward(index) }
  }
}

pub BadPlan is Shown {
  fn text(self) -> Text {
    match self {
      :scenery_not_convex(index) => "scenery[{index}] needs a convex outline with some area"
      :camera_obstructed(clash) => "cameras[{clash.camera}] starts in {name(clash.other)}"
      :cable_obstructed(clash) => "cameras[{clash.camera}].cable runs through {name(clash.other)}"
      :cable_too_short(index) => "cameras[{index}].cable is shorter than its route"
      :shot_without_camera(index) => "shots[{index}] names a camera that isn't in the plan"
      :shot_backward(index) => "shots[{index}] ends before it begins"
      :duty_without_camera(duty) => "{duty.name()} names a camera that isn't in the plan"
      :duty_backward(duty) => "{duty.name()} ends before it begins"
      :duties_clash(clash) => "{clash.first.name()} shares a frame with {clash.second.name()}"
      :scenery_backward(index) => "scenery[{index}] is struck before it's set"
    }
  }
}

fn DutyNumber.name(self) -> Text { "assistants[{@assistant}].duties[{@duty}]" }

fn name(thing: Thing) -> Text {
  match thing {
    :camera(index) => "cameras[{index}]"
    :cable(index) => "cameras[{index}].cable"
    :scenery(index) => "scenery[{index}]"
    :wall => "a wall"
  }
}
