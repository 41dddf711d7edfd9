// What's wrong in one frame, apart from lateness.

import ./director { Director }
import ./floor { Thing }
import ./journal { Concern, Note, is_on_air }
import ./operator { Operator }
import ./plan { Frame, Shot }
import ./refusal { Stop }
import ./stage { Stage }
import ./team { Team }
import ./view { equipment_in_view }

// The concern is why the camera has stopped, what its cable is caught on, what it has on air, or
// what traps the slack from its assistant.
pub spec fn is_concern(
  stage: Stage,
  team: Team,
  shots: [Shot],
  frame: Int,
  concern: Concern,
) -> Bool {
  is_held_up(stage, team.operator, concern)
    or (concern is :sees(thing) and sees(stage, shots, team.operator.camera, thing, frame))
    or is_trapped(stage, team, frame, concern)
}

spec fn is_trapped(stage: Stage, team: Team, frame: Int, concern: Concern) -> Bool {
  concern is :trapped_slack(crossing)
    and team.roster.is_on_duty(frame)
    and stage.slack_trap(team.operator.camera) == crossing
}

spec fn is_held_up(stage: Stage, operator: Operator, concern: Concern) -> Bool {
  match concern {
    :blocked(thing) => operator.stop == :blocked(thing)
    :out_of_cable => operator.stop == :out_of_cable
    :pinned(crossing) => operator.stop == :pinned(crossing)
    :snagged(thing) => stage.is_snagged_on(operator.camera, thing)
    :late(_) | :sees(_) | :trapped_slack(_) => false
  }
}

spec fn sees(stage: Stage, shots: [Shot], camera: Int, thing: Thing, frame: Int) -> Bool {
  any shot in shots {
    shot.camera == camera
      and shot.from <= frame < shot.until
      and equipment_in_view(stage, shot).has(thing)
  }
}

// Returns every camera's concerns in this frame.
pub fn concerns(
  stage: Stage,
  teams: [Team],
  director: Director,
  shots: [Shot],
  frame: Frame,
) -> List<Note> {
  proved require director.is_at(shots, frame)
  proved require teams.size == stage.rigs.size
  proved require every camera, team in teams { team.operator.camera == camera }
  claim every note in result {
    note.concern is not :late(_)
      and (note.concern is not :sees(_) or is_on_air(shots, note.camera, frame))
  }

  claim every camera, team in teams {
    every concern: Concern {
      result.has(Note { camera, concern }) == is_concern(stage, team, shots, frame, concern)
    }
  }

  teams.flat_map(team => holdups(stage, team.operator))
    + sightings(stage, director.on_air.map(number => shots[number]))
    + trapped_slack(stage, teams, frame)
}

fn holdups(stage: Stage, operator: Operator) -> List<Note> {
  require operator.camera < stage.rigs.size
  claim every note: Note {
    result.has(note)
      == (note.camera == operator.camera and is_held_up(stage, operator, note.concern))
  }

  camera = operator.camera
  snags = stage.snags(camera).map(thing => Note { camera, concern: :snagged(thing) })
  stop = operator.stop else return snags
  [Note { camera, concern: concern_for(stop) }] + snags
}

fn sightings(stage: Stage, on_air: [Shot]) -> List<Note> {
  claim every note: Note {
    result.has(note)
      == (note.concern is :sees(thing) and any shot in on_air {
        shot.camera == note.camera and equipment_in_view(stage, shot).has(thing)
      })
  }

  on_air.flat_map(shot => equipment_in_view(stage, shot)
    .map(thing => Note { camera: shot.camera, concern: :sees(thing) }))
}

fn trapped_slack(stage: Stage, teams: [Team], frame: Frame) -> List<Note> {
  proved require every team in teams { team.operator.camera < stage.rigs.size }
  claim every note: Note {
    result.has(note) == any team in teams {
      team.operator.camera == note.camera and is_trapped(stage, team, frame, note.concern)
    }
  }

  var notes = List<Note>()
  for team in teams {
    camera = team.operator.camera
    if team.roster.shift_at(frame) is not none and stage.slack_trap(camera) is some(crossing) {
      notes.push(Note { camera, concern: :trapped_slack(crossing) })
    }
  }

  notes
}

fn concern_for(stop: Stop) -> Concern {
  match stop {
    :blocked(thing) => :blocked(thing)
    :out_of_cable => :out_of_cable
    :pinned(crossing) => :pinned(crossing)
  }
}
