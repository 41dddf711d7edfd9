// The people who work one camera.

import ./geometry { Point }
import ./journal { Warning, is_warned }
import ./operator { Operator, has_arrived_truly, is_late }
import ./plan { BadPlan, Frame, FrameRate, Plan }
import ./roster { Roster, camera_rosters }
import ./stage { Stage }
import ./tender { Tender }

// The operator rolls the camera. The roster says which assistant is on duty with it, and the tender
// takes in its cable for them.
pub type Team {
  pub readonly operator: Operator,
  pub readonly roster: Roster,
  pub readonly tender: Tender,
}
  claim @tender.camera == @operator.camera
  // **On duty.** An assistant only pulls the cable during a duty with its camera.
  claim if @tender.last_pulled is some(pulled) { @roster.is_on_duty(pulled) }

// The team works this camera, and has the moves and the duties that the plan gives it.
pub spec fn Team.is_for(self, plan: Plan, camera: Int) -> Bool {
  0 <= camera < plan.cameras.size
    and @operator.camera == camera
    and @operator.moves == plan.cameras[camera].moves
    and @roster.is_for(plan, camera)
}

// The team has done nothing after `frame`, and can go on from there with a camera at `position`.
pub spec fn Team.is_at(self, position: Point, frame: Int) -> Bool {
  @operator.is_at(position)
    and @operator.will_retry(frame)
    and (@operator.last_rolled else 0) <= frame
    and (@tender.last_pulled else 0) <= frame
}

// Each team is at its camera's starting place, and has done nothing yet.
pub spec fn are_ready(teams: [Team], plan: Plan) -> Bool {
  every camera, team in teams {
    team.is_for(plan, camera)
      and team.operator.is_at(plan.cameras[camera].position)
      and team.operator.arrivals.is_empty()
      and team.operator.stop is none
      and team.operator.last_rolled is none
      and team.tender.last_pulled is none
  }
}

// Returns each camera's team as it is in frame 0, unless the plan has a bad duty.
pub fn camera_teams(plan: Plan) -> List<Team> fails BadPlan {
  claim if succeeds { result.size == plan.cameras.size and are_ready(result, plan) }

  var teams = List<Team>()
  rosters = camera_rosters(plan)
  for camera, roster in take rosters {
    invariant teams.size == camera and are_ready(teams, plan)

    operator = Operator.new(camera, plan.cameras[camera].position, plan.cameras[camera].moves)
    teams.push(Team { operator, roster, tender: Tender.new(camera) })
  }

  teams
}

// Returns true if no unfinished move starts or is due after `frame`, and no duty ends after it.
pub fn Team.has_ended(self, frame: Frame) -> Bool {
  not @operator.awaits_cue(frame) and @roster.has_ended(frame)
}

// Plays the camera's turn in a frame.
pub fn Team.work(edit self, edit stage: Stage, frame: Frame, rate: FrameRate) {
  require frame > 0 and @operator.camera < stage.rigs.size
  spec position = (old stage).position(old @operator.camera)
  proved require @operator.is_at(position) and @operator.will_retry(frame)
  proved require has_arrived_truly(@operator.moves, @operator.arrivals, position, frame - 1)
  proved require @operator.blames_own_pin(stage.tangle.crossings)

  @tender.take_aim(stage, @roster.shift_at(frame), frame)
  @operator.work(edit stage, frame, rate)
  @tender.work(edit stage, frame, rate)
}

// Returns the late warnings of all the cameras, as of `frame`.
pub fn all_late_warnings(teams: [Team], frame: Frame) -> List<Warning> {
  proved require every camera, team in teams { team.operator.camera == camera }
  claim every warning in result { warning.concern is :late(_) }
  claim every camera, team in teams {
    every number: Size {
      every then in 0..=frame {
        is_warned(result, camera, :late(number), then)
          == is_late(team.operator.moves, team.operator.arrivals, number, then)
      }
    }
  }

  teams.flat_map(team => team.operator.late_warnings(frame))
}
