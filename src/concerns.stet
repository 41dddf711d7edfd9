// What's wrong in one frame, apart from lateness.

import ./director { Director }
import ./floor { Thing }
import ./journal { Concern, Note, is_on_air }
import ./operator { Operator }
import ./plan { Frame, Shot }
import ./refusal { Stop }
import ./roster { Roster }
import ./stage { Stage }
import ./view { equipment_in_view }

// The concern is why the camera has stopped, what its cable is caught on, what it has on air, or
// what traps the slack from its assistant.
pub spec fn is_concern(
  stage: Stage,
  operator: Operator,
  roster: Roster,
  shots: [Shot],
  frame: Int,
  concern: Concern,
) -> Bool {
  is_held_up(stage, operator, concern)
    or (concern is :sees(thing) and sees(stage, shots, operator.camera, thing, frame))
    or is_trapped(stage, roster, operator.camera, frame, concern)
}

spec fn is_trapped(
  stage: Stage,
  roster: Roster,
  camera: Size,
  frame: Int,
  concern: Concern,
) -> Bool {
  concern is :trapped_slack(crossing)
    and roster.is_on_duty(frame)
    and stage.slack_trap(camera) == crossing
}

spec fn is_held_up(stage: Stage, operator: Operator, concern: Concern) -> Bool {
  match concern {
    :blocked(thing) => operator.stop == :blocked(thing)
    :out_of_cable => operator.stop == :out_of_cable
    :pinned(crossing) => operator.stop == :pinned(crossing)
    :snagged(thing) => stage.is_snagged_on(operator.camera, thing)
    :late(_) | :sees(_) | :trapped_slack(_) => false
  }
}

spec fn sees(stage: Stage, shots: [Shot], camera: Int, thing: Thing, frame: Int) -> Bool {
  any shot in shots {
    shot.camera == camera
      and shot.from <= frame < shot.until
      and equipment_in_view(stage, shot).has(thing)
  }
}

// Returns every camera's concerns in this frame.
pub fn concerns(
  stage: Stage,
  operators: [Operator],
  rosters: [Roster],
  director: Director,
  shots: [Shot],
  frame: Frame,
) -> List<Note> {
  proved require director.is_at(shots, frame)
  proved require operators.size == stage.rigs.size and rosters.size == stage.rigs.size
  proved require every index, operator in operators { operator.camera == index }
  claim every note in result {
    note.concern is not :late(_)
      and (note.concern is not :sees(_) or is_on_air(shots, note.camera, frame))
  }

  claim every camera, operator in operators {
    every concern: Concern {
      result.has(Note { camera, concern })
        == is_concern(stage, operator, rosters[camera], shots, frame, concern)
    }
  }

  operators.flat_map(operator => holdups(stage, operator))
    + sightings(stage, director.on_air.map(number => shots[number]))
    + trapped_slack(stage, rosters, frame)
}

fn holdups(stage: Stage, operator: Operator) -> List<Note> {
  require operator.camera < stage.rigs.size
  claim every note: Note {
    result.has(note)
      == (note.camera == operator.camera and is_held_up(stage, operator, note.concern))
  }

  camera = operator.camera
  snags = stage.snags(camera).map(thing => Note { camera, concern: :snagged(thing) })
  stop = operator.stop else return snags
  [Note { camera, concern: concern_for(stop) }] + snags
}

fn sightings(stage: Stage, on_air: [Shot]) -> List<Note> {
  claim every note: Note {
    result.has(note)
      == (note.concern is :sees(thing) and any shot in on_air {
        shot.camera == note.camera and equipment_in_view(stage, shot).has(thing)
      })
  }

  on_air.flat_map(shot => equipment_in_view(stage, shot)
    .map(thing => Note { camera: shot.camera, concern: :sees(thing) }))
}

fn trapped_slack(stage: Stage, rosters: [Roster], frame: Frame) -> List<Note> {
  require rosters.size == stage.rigs.size
  claim every note: Note {
    result.has(note)
      == (rosters.get(note.camera) is some(own)
        and is_trapped(stage, own, note.camera, frame, note.concern))
  }

  var notes = List<Note>()
  for camera, each in rosters {
    if each.shift_at(frame) is not none and stage.slack_trap(camera) is some(crossing) {
      notes.push(Note { camera, concern: :trapped_slack(crossing) })
    }
  }

  notes
}

fn concern_for(stop: Stop) -> Concern {
  match stop {
    :blocked(thing) => :blocked(thing)
    :out_of_cable => :out_of_cable
    :pinned(crossing) => :pinned(crossing)
  }
}
