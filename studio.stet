// Rehearses wheeled camera moves with trailing cables. Lengths are in millimeters, and times are in
// frames of video.

pub module

part src/bookkeeping

import ./src/concerns { concerns, is_concern }
import ./src/director { Director }
import ./src/floor
import ./src/geometry { laid_micrometers }
import ./src/journal { Journal, has_same_past, in_order, is_warned, sees_only_on_air }
import ./src/operator { has_arrived_truly, is_late }
import ./src/plan
import ./src/roster { is_as_planned }
import ./src/shape { Shape }
import ./src/stage { Stage }
import ./src/stagehands { Stagehands }
import ./src/sweep { Sweep, are_apart }
import ./src/tangle { Pair, Path, keeps_order }
import ./src/team { Team, all_late_warnings, camera_teams }

pub type Coordinate = geometry.Coordinate
pub type Length = geometry.Length
pub type Distance = geometry.Distance
pub type Point = geometry.Point
pub type Frame = plan.Frame
pub type Cue = plan.Cue
pub type FrameRate = plan.FrameRate
pub type Plan = plan.Plan
pub type Scenery = plan.Scenery
pub type Camera = plan.Camera
pub type Cable = plan.Cable
pub type Move = plan.Move
pub type Degrees = plan.Degrees
pub type Shot = plan.Shot
pub type Assistant = plan.Assistant
pub type Duty = plan.Duty
pub type BadPlan = plan.BadPlan
pub type Clash = plan.Clash
pub type DutyNumber = plan.DutyNumber
pub type DutyClash = plan.DutyClash
pub type Thing = floor.Thing
pub type Strand = tangle.Strand
pub type Crossing = tangle.Crossing
pub type Concern = journal.Concern
pub type Warning = journal.Warning
pub type Delay = stagehands.Delay

// The furthest frame that a rehearsal can be played to, which is 2^56.
export const max_frame: Frame = Size.largest()

// A plan that's being played through. It only goes forward, so to go back, start another.
pub type Rehearsal {
  plan: Plan,
  cues: List<Cue>,  // The plan's cues, in order.
  frame: Frame = 0,
  stage: Stage,
  stagehands: Stagehands,
  director: Director,
  teams: List<Team>,  // There's one for each camera.
  journal: Journal,
}
  // Each claim with a heading is a promise to the crew. These first two are only bookkeeping, which
  // the proofs of the promises need.
  claim @is_in_step()
  claim every method { @has_gone_on_from(old self) }
  // **The plan.** It never changes, and the floor, the pedestals and the cables are as it says.
  claim @stage.is_rigged_for(@plan)
  claim every method { identical(@plan, old @plan) }
  // **Scenery.** A piece is only on the floor while it's due. One that's due and missing is
  // waiting.
  claim @stagehands.are_up_to(@frame, @stage.floor, @plan.scenery)
  // **Arrivals.** A move only ends at the last point of its route. An arrival never changes, and is
  // never added to a frame that has been played.
  claim every camera, team in @teams {
    has_arrived_truly(team.operator.moves, team.operator.arrivals, @stage.position(camera), @frame)
  }
  claim every method {
    every camera, team in @teams {
      (before, after) = ((old @teams)[camera].operator.arrivals, team.operator.arrivals)
      before.is_prefix_of(after)
        and every number in before.size..after.size { after[number] > old @frame }
    }
  }
  // **Blame.** A pin that stops a camera is on its own cable, and a piece that does is on the
  // floor.
  claim every team in @teams {
    team.operator.blames_own_pin(@stage.tangle.crossings)
      and team.operator.blames_what_is_there(@stage.floor)
  }
  // **On air.** What a camera has in view while it's off air is never a warning.
  claim sees_only_on_air(@journal.warnings, @plan.shots)
  // **Holdups and sightings.** What's said of this frame is just what's so in it.
  claim every camera, team in @teams {
    every concern: Concern {
      is_warned(@journal.warnings, camera, concern, @frame)
        == is_concern(@stage, team, @plan.shots, @frame, concern)
    }
  }
  // **History.** Playing only goes forward, and never changes what's said of a frame that has been
  // played.
  claim every method {
    @frame >= old @frame and has_same_past(old @journal.warnings, @journal.warnings, old @frame)
  }
  // **Tending.** Unless its camera rolls, a cable only moves in a duty, and never gets longer.
  claim every method {
    are_only_tended(old @stage.tangle.paths, @stage.tangle.paths, @teams, old @frame)
  }
  // **Over and under.** However it's played, no crossing is turned over or brought back, and one
  // only forms or clears as its upper cable is dragged, by its camera or by an assistant.
  claim every method {
    keeps_order(old @stage.tangle.crossings, @stage.tangle.crossings)
      and are_dragged(old @stage.tangle.crossings, @stage.tangle.crossings, @teams, old @frame)
  }

// If a camera hasn't rolled after `since`, its cable is no longer than it was. If that hasn't been
// pulled either, it lies as it did.
spec fn are_only_tended(before: [Path], after: [Path], teams: [Team], since: Int) -> Bool {
  before.size == after.size and every camera, path in after {
    if (teams.get(camera)?.operator.last_rolled else 0) <= since {
      laid_micrometers(path) <= laid_micrometers(before[camera])
        and ((teams.get(camera)?.tender.last_pulled else 0) > since or path == before[camera])
    }
  }
}

// Each crossing that has formed or cleared gives a frame for that which is after `since`, and no
// later than the last in which its upper camera rolled, or had its cable taken in.
spec fn are_dragged(before: [Crossing], after: [Crossing], teams: [Team], since: Int) -> Bool {
  every number, crossing in after {
    upper = crossing.upper.camera
    last_dragged = max(
      teams.get(upper)?.operator.last_rolled else 0,
      teams.get(upper)?.tender.last_pulled else 0,
    )
    is_new = number >= before.size
    was_cleared = not is_new and before[number].cleared is not none
    (not is_new or since < crossing.formed <= last_dragged)
      and if crossing.cleared is some(cleared) and not was_cleared {
        since < cleared <= last_dragged
      }
  }
}

// Where a camera and its cable are.
pub data CameraState {
  position: Point,
  cable: List<Point>,     // From the outlet to the camera. Segment n runs from point n to the next.
  coiled: Int,            // Millimeters of cable that haven't been paid out.
  arrivals: List<Frame>,  // The frame in which each finished move ended.
  assistant: Size?,       // Who is on duty with it in this frame.
}

// Starts a rehearsal at frame 0.
export fn Rehearsal.new(take plan: Plan) -> Rehearsal fails BadPlan {
  claim if succeeds { identical(result.plan, old plan) and result.frame == 0 }

  plan.check_shots()
  teams = camera_teams(plan)
  stage = Stage.new(plan)
  stagehands = Stagehands.new(plan.scenery)
  var director = Director.new(plan.shots), journal = Journal.new()
  director.cut_to(plan.shots, 0)
  journal.note_all(concerns(stage, teams, director, plan.shots, 0), 0)
  Rehearsal { cues: plan.cues(), plan, stage, stagehands, director, teams, journal }
}

// Says what's wrong with a plan, in English.
export fn explain(problem: BadPlan) -> Text { "{problem}" }

// Plays up to `frame`. It does nothing if the rehearsal is already that far on.
export fn Rehearsal.play_to(edit self, frame: Frame) {
  claim @frame == max(old @frame, frame)

  while @frame < frame { @advance(frame) }
}

// Plays until the rehearsal is over.
export fn Rehearsal.play_to_end(edit self) {
  while not @is_over() { @advance(max_frame) }
}

// Returns true once every camera has finished or is stuck for good, every duty has ended, the
// scenery won't change again, and no new warning can come.
export fn Rehearsal.is_over(self) -> Bool {
  @is_still()
    and @teams.all(team => team.has_ended(@frame))
    and @director.has_ended(@frame)
    and @stagehands.have_ended(@frame)
}

fn Rehearsal.is_still(self) -> Bool { @teams.all(team => team.operator.is_still(@frame)) }

// Returns the next frame in which a shot or a duty begins or ends, a move starts or is due, or the
// scenery changes.
fn Rehearsal.next_cue(self) -> Frame? {
  claim if result is some(cue) { cue > @frame }
  claim every shot in @plan.shots {
    (shot.from <= @frame or (result is some(cue) and cue <= shot.from))
      and (shot.until <= @frame or (result is some(cue) and cue <= shot.until))
  }

  claim every team in @teams {
    every shift in team.roster.shifts {
      (shift.duty.from <= @frame or (result is some(cue) and cue <= shift.duty.from))
        and (shift.duty.until <= @frame or (result is some(cue) and cue <= shift.duty.until))
    }
  }

  claim every piece in @plan.scenery {
    every frame: Frame {
      frame <= @frame or not piece.changes_in(frame) or (result is some(cue) and cue <= frame)
    }
  }

  @cues.get(@cues.partition_point(cue => cue <= @frame))
}

// Returns the next frame that has to be played for an assistant's sake, or `limit` if that's
// sooner.
fn Rehearsal.next_tended_frame(self, limit: Frame) -> Frame {
  require @frame < limit
  claim @frame < result <= limit

  var next = limit
  for team in @teams {
    next = min(next, team.tender.next_frame(@stage, @frame, @plan.frames_per_second) else limit)
  }

  next
}

// Plays at least one frame, and goes no further than `limit`. While all is still, each frame is
// like the last until the next cue or pull, so one that's far off takes no longer to reach.
fn Rehearsal.advance(edit self, limit: Frame) {
  require @frame < limit
  claim old @frame < @frame <= limit

  if @is_still() {
    last_alike = min(@next_cue() else limit, @next_tended_frame(limit)) - 1

    // No duty or piece of scenery comes or goes in the frames that are skipped.
    prove every team in @teams {
      team.roster.is_on_duty(last_alike) == team.roster.is_on_duty(@frame)
    }

    prove every piece in @plan.scenery { piece.is_due(last_alike) == piece.is_due(@frame) }
    if last_alike > @frame { @journal.prolong(@frame, last_alike) }
    @frame = last_alike
  }

  @step()
}

// Cameras take turns within a frame, so the earlier of two gets a place that both want.
fn Rehearsal.step(edit self) {
  claim @frame == old @frame + 1

  @frame += 1
  @stagehands.work(edit @stage, @plan.scenery, @frame)
  for edit team in @teams { team.work(edit @stage, @frame, @plan.frames_per_second) }
  @director.cut_to(@plan.shots, @frame)
  @journal.note_all(concerns(@stage, @teams, @director, @plan.shots, @frame), @frame)
}

// Returns the frame that the rehearsal has reached.
export fn Rehearsal.current_frame(self) -> Frame { @frame }

// Returns the numbers of the pieces of scenery that are on the floor now, in order.
export fn Rehearsal.scenery(self) -> List<Size> {
  claim every number: Size { result.has(number) == @stage.floor.has_piece(number) }

  // **Set and struck.** A piece is never there before it's set, or once it's struck. In between,
  // it's only missing while it waits, which one that's set in frame 0 never does.
  claim every number in result { number < @plan.scenery.size }
  claim every number, piece in @plan.scenery {
    if piece.set <= @frame < (piece.struck else @frame + 1) {
      result.has(number) or (piece.set > 0 and @stagehands.are_waiting_with(number))
    } else {
      not result.has(number)
    }
  }

  @stage.floor.pieces()
}

// Returns each piece that has had to wait for its place to be clear, oldest first. A delay whose
// last frame is the current one may go on.
export fn Rehearsal.delays(self) -> List<Delay> {
  claim every number, piece in @plan.scenery {
    not @stagehands.are_waiting_with(number) or any delay in result {
      (delay.piece, delay.first_frame, delay.last_frame) == (number, piece.set, @frame)
    }
  }

  @stagehands.delays(@frame)
}

// Returns the cameras as they are now, in the plan's order.
export fn Rehearsal.cameras(self) -> List<CameraState> {
  // **Reach.** Each cable runs from its outlet to its camera, and is no longer than the plan says.
  claim result.size == @plan.cameras.size
  claim every index, state in result { state.cable == @stage.tangle.paths[index] }
  claim every index, state in result {
    cable = @plan.cameras[index].cable
    state.cable.first() == cable.outlet
      and state.cable.last() == state.position
      and laid_micrometers(state.cable) <= cable.length * 1000
  }

  // **Right of way.** No camera's round pedestal is on another's cable.
  claim every index, state in result {
    pedestal = Sweep.standing(state.position, @plan.cameras[index].radius)
    every other, neighbor in result { other == index or pedestal.stays_off_path(neighbor.cable) }
  }

  // **Elbow room.** No two round pedestals overlap.
  claim every index, state in result {
    every other, neighbor in result {
      both_radii = @plan.cameras[index].radius + @plan.cameras[other].radius
      other == index or are_apart(state.position, neighbor.position, both_radii)
    }
  }

  // **The set.** Each round pedestal is inside the plan's walls, and off the scenery that's on the
  // floor.
  claim every index, state in result {
    (position, radius) = (state.position, @plan.cameras[index].radius)
    radius <= position.x <= @plan.width - radius
      and radius <= position.y <= @plan.depth - radius
      and every number, piece in @plan.scenery {
        if @stage.floor.has_piece(number) {
          Shape.of_outline(piece.outline) is some(shape)
            and Sweep.standing(position, radius).stays_off(shape.corners)
        }
      }
  }

  // **Arrivals.** Lateness is judged by these, and a move only ends at the last point of its route.
  claim every index, state in result {
    state.arrivals == @teams[index].operator.arrivals
      and has_arrived_truly(@plan.cameras[index].moves, state.arrivals, state.position, @frame)
  }

  // **Duties.** A camera names an assistant in just the frames of their duties with it.
  claim every index, state in result {
    every who, assistant in @plan.assistants {
      (state.assistant == who) == assistant.tends(index, @frame)
    }
  } by {
    is_as_planned(@teams[index].roster, @plan, index, who, @frame)
  }

  List.filled_by(@teams.size, camera => CameraState {
    position: @stage.position(camera),
    cable: @stage.tangle.paths[camera],
    coiled: @stage.coiled(camera),
    arrivals: @teams[camera].operator.arrivals,
    assistant: @teams[camera].roster.shift_at(@frame)?.number.assistant,
  })
}

// Returns every crossing so far, oldest first, including those that have cleared. A crossing keeps
// its place in this list.
export fn Rehearsal.crossings(self) -> List<Crossing> {
  claim result == @stage.tangle.crossings

  // **One record.** Two strands that cross cleanly are named by exactly one crossing that hasn't
  // cleared, and two that only touch by at most one. None names two that are apart, or one that
  // starts at its outlet on the other.
  claim every pair: Pair { pair.may_have(pair.records(result), @stage.tangle.paths) }

  @stage.tangle.crossings
}

// Returns every warning so far, oldest first. One whose last frame is the current one may go on.
export fn Rehearsal.warnings(self) -> List<Warning> {
  // **On air.** What a camera has in view while it's off air is never a warning.
  claim sees_only_on_air(result, @plan.shots)

  // Apart from lateness, what's said of each frame is just what the journal has for it.
  claim every camera: Size {
    every concern: Concern {
      concern is :late(_) or every frame in 0..=@frame {
        is_warned(result, camera, concern, frame)
          == is_warned(@journal.warnings, camera, concern, frame)
      }
    }
  }

  // **Set and struck.** In this frame, only a piece that's due stops a camera or catches a cable.
  claim every camera in 0..@plan.cameras.size {
    every number, piece in @plan.scenery {
      if is_warned(result, camera, :blocked(:scenery(number)), @frame)
          or is_warned(result, camera, :snagged(:scenery(number)), @frame) {
        piece.set <= @frame < (piece.struck else @frame + 1)
      }
    }
  }

  // **Lateness.** A move is warned of in just the frames from when it's due until it has ended.
  claim every index, camera in @plan.cameras {
    every number: Size {
      every frame in 0..=@frame {
        is_warned(result, index, :late(number), frame)
          == is_late(camera.moves, @teams[index].operator.arrivals, number, frame)
      }
    }
  }

  in_order(@journal.warnings, all_late_warnings(@teams, @frame))
}
