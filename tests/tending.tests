// Holds random rehearsals with assistants to a slow model, which plays every frame, searches the
// plan for who's on duty and what scenery is due, and makes one small pull at a time. It shares the
// library's rolls and pulls, which rules.tests checks.

import studio { Concern, Plan, Rehearsal }
import ../src/drag { Pull }
import ../src/geometry { path_micrometers }
import ../src/operator { Operator }
import ../src/shape { Shape }
import ../src/stage { Stage }
import ../src/tangle { Tangle }
import ./playback { concerns_in, played }
import ./random_plans { Studio, random_show, with_scene_changes }

// `laid` micrometers were on the floor, `frames` of work ago.
data Effort { laid: Int, frames: Int = 0 }

data Model {
  plan: Plan,
  stage: Stage,
  operators: List<Operator>,
  efforts: Map<(Int, Int), Effort> = Map(),
}

fn Model.new(plan: Plan) -> Model {
  operators =
    List.filled_by(4, i => Operator.new(i, plan.cameras[i].position, plan.cameras[i].moves))
  Model { plan, stage: Stage.new(plan), operators }
}

// Returns the numbers of the assistant and the duty.
fn Model.on_duty(self, camera: Int, frame: Int) -> (Int, Int)? {
  for who, assistant in @plan.assistants {
    for index, duty in assistant.duties {
      if duty.camera == camera and duty.from <= frame < duty.until { return (who, index) }
    }
  }

  none
}

fn Model.change_scenery(edit self, frame: Size) {
  var due = List<Size>()
  for number, piece in @plan.scenery {
    if piece.struck == frame { @stage.strike(number) }
    if piece.set <= frame < (piece.struck else frame + 1) { due.push(number) }
  }

  for number in due.sorted_by(each => @plan.scenery[each].set) {
    if @stage.floor.pieces().has(number) { continue }
    _ = @stage.set(number, Shape.around(@plan.scenery[number].outline))
  }
}

fn Model.take_turn(edit self, camera: Size, frame: Size) {
  (before, rate) = (@stage.laid(camera), @plan.frames_per_second)
  @operators[camera].work(edit @stage, frame, rate)
  duty = @on_duty(camera, frame) else return

  edit effort = @efforts.get_or_insert(duty, Effort { laid: before })
  effort.frames += 1
  due = effort.frames * @plan.assistants[duty.0].speed * 1000
  while (effort.laid - @stage.laid(camera)) * rate < due {
    laid = @stage.laid(camera)
    _ = @stage.take_in(camera, laid - 1, frame)
    if @stage.laid(camera) == laid {
      effort = Effort { laid }
      return
    }
  }
}

fn Model.tight_length(self, camera: Size, take tangle: Tangle) -> Int {
  _ = Pull { camera, floor: @stage.floor, frame: 0 }.drag_to(edit tangle, -1)
  path_micrometers(tangle.paths[camera])
}

fn Model.trapped_slack(self, camera: Size, frame: Size) -> List<Concern> {
  if @on_duty(camera, frame) is none { return [] }
  tangle = @stage.tangle
  trapped = @tight_length(camera, tangle) - @tight_length(camera, tangle.with_only(camera))
  if trapped <= 250_000 { return [] }
  [:trapped_slack(tangle.pin(camera) else panic("only a pin traps slack"))]
}

fn expect_same_as_model(plan: Plan) {
  var model = Model.new(plan), watched = Rehearsal.new(plan)
  finished = played(plan)
  warnings = finished.warnings()
  for frame in 0..=finished.current_frame() {
    watched.play_to(frame)
    if frame > 0 {
      model.change_scenery(frame)
      for camera in 0..4 { model.take_turn(camera, frame) }
    }

    expect watched.scenery() == model.stage.floor.pieces()
    expect watched.crossings() == model.stage.tangle.crossings
    for camera, state in watched.cameras() {
      expect state.cable == model.stage.tangle.paths[camera]
      expect state.assistant == model.on_duty(camera, frame).map(duty => duty.0)
      expect concerns_in(warnings, camera, frame).filter(concern => concern is :trapped_slack(_))
        == model.trapped_slack(camera, frame)
    }
  }

  expect finished.cameras() == watched.cameras()
}

test "assistants do in every frame what the model does" (seed: Int, kind: Studio) {
  set_time_limit(120s)
  expect_same_as_model(random_show(seed, kind, is_tended: true))
}

test "a show whose scenery changes does what the model does" (seed: Int, kind: Studio) {
  set_time_limit(120s)
  expect_same_as_model(with_scene_changes(random_show(seed, kind, is_tended: true), seed, kind))
}
