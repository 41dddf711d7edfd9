// Assistants at work, on a floor that's 14 m by 10 m.

import studio { Assistant, Camera, Plan, Rehearsal }
import ../src/sketch { assistant, at, camera_on, duty, plan_for }

// This has 7,000 mm on the floor, and needs 5,000.
const elbow = camera_on([at(0, 0), at(4000, 0), at(4000, 3000)], 10_000)

// Unless others are given, one assistant tends camera 0 from frame 0 until frame 300.
fn tended(cameras: [Camera], assistants: [Assistant] = [assistant([duty(0, 0, 300)])]) -> Plan {
  Plan { ..plan_for(cameras), width: 14_000, assistants }
}

fn played(plan: Plan) -> Rehearsal {
  var rehearsal = Rehearsal.new(plan)
  rehearsal.play_to_end()
  rehearsal
}

test "a camera's state names its assistant in just the frames of a duty" {
  crew = [assistant([duty(0, 140, 150), duty(0, 100, 125)]), assistant([duty(0, 125, 130)])]
  var rehearsal = Rehearsal.new(tended([elbow], crew))
  for frame in 0..=160 {
    rehearsal.play_to(frame)
    expect rehearsal.cameras()[0].assistant == match frame {
      100..=124 | 140..=149 => some(0)
      125..=129 => some(1)
      else => none
    }
  }
}

test "a rehearsal waits for every duty to end, however far off, unless it's empty" {
  until = each(300, 1_000_000_000_000, 1 << 53)
  expect played(tended([elbow], [assistant([duty(0, 0, until)])])).current_frame() == until
  expect played(tended([elbow], [assistant([duty(0, until, until)])])).current_frame() == 0
}
