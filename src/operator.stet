// Takes one camera through its moves, a frame at a time.

import ./floor { Floor }
import ./geometry { Point, Segment, micrometers, micrometers_per_millimeter }
import ./journal { Warning, is_warned }
import ./plan { Cue, Frame, FrameRate, Move }
import ./refusal { Stop }
import ./stage { Stage }
import ./tangle { Crossing, only_laid_on_top }

// A camera may stand this many millimeters from its place on the route, to get past something.
const leeway = 2

pub type Operator {
  pub readonly camera: Size,
  pub readonly moves: List<Move>,
  pub readonly arrivals: List<Frame> = [],  // The frame in which each finished move ended.
  pub readonly stop: Stop? = none,  // What held the camera back in the latest frame.
  pub readonly last_rolled: Frame? = none,  // The latest frame in which it made any headway.
  last_cues: List<Cue>,  // For each move, the last start or due frame of it or a later one.
  waypoint: Size = 0,  // The point of the current move's route that it's heading for.
  leg_start: Point,
  leg_done: Size = 0,        // Millimeters.
  carry: Size = 0,           // What's left over from dividing the speed among frames.
  rounded_up: Fraction = 0,  // What the route's finished legs were counted as, less their length.
}

// Micrometers that come to less than a millimeter.
type Fraction = Int where 0 <= it < micrometers_per_millimeter

pub fn Operator.new(camera: Size, position: Point, moves: [Move]) -> Operator {
  claim result.is_at(position)

  Operator { camera, moves, last_cues: last_cues_of(moves), leg_start: position }
}

fn last_cues_of(moves: [Move]) -> List<Cue> {
  var cues = moves.map(move => Cue(max(move.start, move.due)))
  for i in reverse 1..moves.size { cues[i - 1] = max(cues[i - 1], cues[i]) }
  cues
}

// Returns true if the camera didn't roll in `frame`, and won't until a cue comes or another rolls.
pub fn Operator.is_still(self, frame: Frame) -> Bool {
  if @last_rolled == frame { return false }
  move = @moves.get(@arrivals.size) else return true
  @stop is not none or frame < move.start
}

// Returns true if one of its unfinished moves starts or is due after `frame`.
pub fn Operator.awaits_cue(self, frame: Frame) -> Bool {
  @last_cues.get(@arrivals.size) is some(cue) and cue > frame
}

// The move with this number is due by `frame`, and hasn't ended by then.
pub spec fn is_late(moves: [Move], arrivals: [Frame], number: Int, frame: Int) -> Bool {
  0 <= number < moves.size
    and moves[number].due <= frame
    and (number >= arrivals.size or frame < arrivals[number])
}

// Returns a warning for each move that wasn't over when it was due, as of `frame`.
pub fn Operator.late_warnings(self, frame: Frame) -> List<Warning> {
  claim every warning in result { warning.camera == @camera and warning.concern is :late(_) }

  // **Lateness.** A move is warned of just if it arrived after it was due, or is due and
  // unfinished.
  claim every number, move in @moves {
    result.any(warning => warning.concern == :late(number))
      == if number < @arrivals.size { @arrivals[number] > move.due } else { move.due <= frame }
  }

  claim every number: Size {
    every then in 0..=frame {
      is_warned(result, @camera, :late(number), then) == is_late(@moves, @arrivals, number, then)
    }
  }

  var warnings = List<Warning>()
  for number, move in @moves {
    last_frame = if @arrivals.get(number) is some(arrival) { arrival - 1 } else { frame }
    if move.due <= last_frame {
      warnings.push(Warning {
        camera: @camera,
        concern: :late(number),
        first_frame: move.due,
        last_frame,
      })
    }
  }

  warnings
}

// What the operator knows of its way along the route fits a camera at `position`.
pub spec fn Operator.is_at(self, position: Point) -> Bool {
  route = @moves.get(@arrivals.size)?.route else []
  @waypoint <= route.size
    and (@waypoint == 0 or @leg_start == route[@waypoint - 1])
    and if @leg_done == 0 {
      position == @leg_start
    } else {
      route.get(@waypoint) is some(to)
        and @leg_done < @millimeters_for(Segment { from: @leg_start, to })
    }
}

// No move ended after `frame`, and one that ended in it has left the camera at its last point.
pub spec fn has_arrived_truly(
  moves: [Move],
  arrivals: [Frame],
  position: Point,
  frame: Int,
) -> Bool {
  arrivals.size <= moves.size and every number, arrival in arrivals {
    moves[number].start < arrival <= frame
      and (arrival < frame or (moves[number].route.last() else position) == position)
  }
}

// If the camera has stopped for a pin, that's a crossing in which its own cable is the lower one.
pub spec fn Operator.blames_own_pin(self, crossings: [Crossing]) -> Bool {
  if @stop is some(:pinned(number)) { crossings.get(number)?.lower.camera == @camera }
}

// If the camera has stopped for scenery, that's on the floor.
pub spec fn Operator.blames_what_is_there(self, floor: Floor) -> Bool {
  if @stop is some(:blocked(:scenery(piece))) { floor.has_piece(piece) }
}

// A camera that has stopped is partway through a move, so it tries again in the frame after.
pub spec fn Operator.will_retry(self, frame: Int) -> Bool {
  @stop is none
    or (@moves.get(@arrivals.size) is some(move)
      and move.start < frame
      and @waypoint < move.route.size)
}

// Only this camera's cable has been dragged, in this frame, and only if the camera has rolled.
pub spec fn Operator.accounts_for(self, stage: Stage, before: Stage, frame: Int) -> Bool {
  stage.follows(before)
    and stage.tangle.moved_only(@camera, before.tangle)
    and only_laid_on_top(before.tangle.crossings, stage.tangle.crossings, @camera, frame)
    and (@last_rolled == frame or identical(stage, before))
}

// Rolls the camera from where it was in the frame before to where it is in `frame`. One that's
// stopped waits where it is, and tries again in the next frame.
pub fn Operator.work(edit self, edit stage: Stage, frame: Frame, rate: FrameRate) {
  require @camera < stage.rigs.size
  proved require @is_at(stage.position(@camera))
  proved require has_arrived_truly(@moves, @arrivals, stage.position(@camera), frame - 1)
  proved require @blames_own_pin(stage.tangle.crossings)
  proved require @will_retry(frame)
  claim @is_at(stage.position(@camera)) and @blames_own_pin(stage.tangle.crossings)
  claim @will_retry(frame) and @blames_what_is_there(stage.floor)
  claim has_arrived_truly(@moves, @arrivals, stage.position(@camera), frame)
  claim @arrivals == old @arrivals or @arrivals == old @arrivals + [frame]
  claim @accounts_for(stage, old stage, frame)
  claim @last_rolled == frame or @last_rolled == old @last_rolled

  move = @moves.get(@arrivals.size) else return
  if frame <= move.start { return }

  allowance = @carry + move.speed
  @carry = allowance % rate
  var left = allowance / rate

  // The move is looked up each time, since holding it while the camera rolls would copy its route.
  while @moves[@arrivals.size].route.get(@waypoint) is some(to) {
    leg = Segment { from: @leg_start, to }
    length = @millimeters_for(leg)
    distance = min(left, length - @leg_done)
    @stop = @roll(edit stage, leg, distance, frame)
    if @stop is not none {
      // However slow it is, it then tries a millimeter in every frame, so `stop` is never stale.
      @carry = rate - 1
      return
    }

    if @leg_done < length { return }
    left -= distance
    @rounded_up += length * micrometers_per_millimeter - micrometers(leg.from, leg.to)
    (@waypoint, @leg_start, @leg_done) = (@waypoint + 1, to, 0)
  }

  @arrivals.push(frame)
  (@waypoint, @carry, @rounded_up) = (0, 0, 0)
}

// Returns the whole millimeters that a leg counts as. It's the route so far that's rounded up, and
// not each leg, so a route takes no longer for having many points.
fn Operator.millimeters_for(self, leg: Segment) -> Size {
  claim result > 0 or leg.from == leg.to

  (micrometers(leg.from, leg.to) - @rounded_up).ceil_div(micrometers_per_millimeter)
}

// Rolls `distance` further along the leg, or else to the last millimeter that it can reach.
//
// The stage takes a stride whole or not at all, and going a millimeter at a time would be slow. So
// a stride that's refused is halved, which finds that last millimeter in a few tries. One that's
// taken is doubled, so that a camera that has edged past something, or has just been freed, doesn't
// creep for the rest of the frame. Only a stride of one millimeter can stop the camera.
fn Operator.roll(
  edit self,
  edit stage: Stage,
  leg: Segment,
  distance: Size,
  frame: Frame,
) -> Stop? {
  require @camera < stage.rigs.size and @leg_done + distance <= @millimeters_for(leg)
  claim old @leg_done <= @leg_done <= old @leg_done + distance
  claim if result is some(:pinned(number)) { stage.tangle.is_underneath_at(@camera, number) }
  claim if result is some(:blocked(:scenery(piece))) { stage.floor.has_piece(piece) }
  claim (result is none) == (@leg_done == old @leg_done + distance)
  claim if @leg_done == old @leg_done {
    stage.position(@camera) == (old stage).position(@camera)
  } else if @leg_done == @millimeters_for(leg) {
    stage.position(@camera) == leg.to
  }

  claim @accounts_for(stage, old stage, frame)
  claim @last_rolled == frame or @last_rolled == old @last_rolled

  goal = @leg_done + distance

  // One that's stopped tries the same millimeter again, so it stays stopped until something
  // changes.
  var stride = if @stop is none { distance } else { 1 }
  while @leg_done < goal {
    // The camera only moves as it makes headway.
    invariant @leg_done > old @leg_done or identical(stage, old stage)

    stride = min(stride, goal - @leg_done)
    (part, whole) = (@leg_done + stride, @millimeters_for(leg))
    outcome = if stride == 1 and part < whole {
      edge_along(edit stage, @camera, leg, part, whole, frame)
    } else {
      stage.roll(@camera, leg, leg.point_at(part, whole), frame)?.stop
    }

    match outcome {
      none => (@leg_done, @last_rolled, stride) = (part, frame, stride * 2)
      some(stop) if stride == 1 => return stop
      some(_) => stride /= 2
    }
  }

  none
}

// Rolls a camera to the place that's `part / whole` of the way along its leg. If only rounding that
// to whole millimeters holds it back, it takes the nearest other point that it can get to. It gives
// up at a refusal that's firm, as refusal.stet defines that, so it never steers around anything.
fn edge_along(
  edit stage: Stage,
  camera: Size,
  leg: Segment,
  part: Size,
  whole: Size,
  frame: Frame,
) -> Stop? {
  require camera < stage.rigs.size and part < whole

  nearest = leg.point_at(part, whole)
  first = try stage.roll(camera, leg, nearest, frame)
  if first.is_firm { return first.stop }

  for to in leg.points_near(part, whole, leeway) {
    if to == nearest { continue }
    refusal = try stage.roll(camera, leg, to, frame)
    if refusal.is_firm { return refusal.stop }
  }

  first.stop
}
