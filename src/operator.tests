import ./geometry { Length }
import ./sketch { at, camera_on, plan_for, roll }

data Trial { operator: Operator, stage: Stage }

// Works a camera that starts at (1000, 1000), on a cable from (0, 1000), up to `last_frame`.
fn worked(moves: [Move], last_frame: Frame, cable_length: Length = 20_000) -> Trial {
  var stage = Stage.new(plan_for([camera_on([at(0, 1000), at(1000, 1000)], cable_length)]))
  var operator = Operator.new(0, at(1000, 1000), moves)
  for frame in 1..=last_frame { operator.work(edit stage, frame, 25) }
  Trial { operator, stage }
}

test "a camera waits for its cue, and then keeps its speed around a corner" {
  moves = [roll(10, 99, [at(1100, 1000), at(1100, 1100)])]
  expect worked(moves, 10).stage.position(0) == at(1000, 1000)
  expect worked(moves, 11).stage.position(0) == at(1040, 1000)
  expect worked(moves, 13).stage.position(0) == at(1100, 1020)
  expect worked(moves, 14).operator.arrivals.is_empty()
  expect worked(moves, 99).operator.arrivals == [15]
}

test "a speed that doesn't divide into frames is kept exactly" {
  speed = each(1, 7, 333)
  moves = [Move { ..roll(0, 99, [at(9000, 1000)]), speed }]
  expect worked(moves, 75).stage.position(0) == at(1000 + 3 * speed, 1000)
}

test "a move waits for the one before it, and takes at least a frame" {
  moves = [roll(0, 99, [at(1400, 1000)]), roll(0, 99, [at(1400, 1400)]), roll(0, 99, [])]
  trial = worked(moves, 30)
  expect trial.operator.arrivals == [10, 20, 21] and trial.operator.is_still(30)
}

test "a camera stops at the last millimeter that it can reach, at any speed" {
  moves = [Move { ..roll(0, 99, [at(9000, 1000)]), speed: each(10, 1000, 1_000_000) }]
  trial = worked(moves, each(100, 101), cable_length: 1017)
  expect trial.stage.position(0) == at(1017, 1000) and trial.operator.stop == :out_of_cable
}

test "a camera awaits the cues of just its unfinished moves, in whatever order those come" (
  cues: List<(u8, u8)>,
  frame: u8,
) {
  moves = cues.map(((start, due)) => roll(start, due, []))
  operator = worked(moves, frame).operator
  unfinished = moves[operator.arrivals.size..]
  expect operator.awaits_cue(frame) == unfinished.any(move => max(move.start, move.due) > frame)
}
