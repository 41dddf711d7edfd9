import ./plan { Assistant }
import ./sketch { Near, assistant, at, camera_on, duty, on_layer, wide_plan }

fn plan_with(assistants: [Assistant]) -> Plan {
  cameras = [
    on_layer(1, camera_on([at(0, 2000), at(4000, 5000), at(8000, 2000)], 20_000)),
    camera_on([at(0, 4000), at(10_000, 4000)], 10_000),
  ]

  wide_plan(cameras, assistants: assistants)
}

// Returns why a plan with two cameras and these assistants is refused.
fn refusal(assistants: [Assistant]) -> Text {
  _ = camera_rosters(plan_with(assistants)) catch problem { return "{problem}" }
  "accepted"
}

test "a duty needs a camera, even if it's empty" {
  expect refusal([assistant([]), assistant([duty(2, 0, each(0, 300))])])
    == "assistants[1].duties[0] names a camera that isn't in the plan"
}

test "a duty can't run backward" {
  expect refusal([assistant([duty(1, 0, 9), duty(0, 50, 49)])])
    == "assistants[0].duties[1] ends before it begins"
}

test "an assistant tends one camera at a time" {
  expect refusal([assistant([duty(0, 0, 100), duty(1, 99, 200)])])
    == "assistants[0].duties[0] shares a frame with assistants[0].duties[1]"
  expect refusal([assistant([duty(0, 0, 100), duty(1, 100, 200)])]) == "accepted"
}

test "a camera has one assistant at a time" {
  expect refusal([assistant([duty(0, 0, 100)]), assistant([duty(0, 99, 200)])])
    == "assistants[0].duties[0] shares a frame with assistants[1].duties[0]"
  expect refusal([assistant([duty(0, 0, 100)]), assistant([duty(0, 100, 200)])]) == "accepted"
}

test "an empty duty neither clashes nor hides a clash" {
  expect refusal([assistant([duty(0, 0, 100), duty(0, 50, 50)])]) == "accepted"
  expect refusal([assistant([duty(0, 60, 70), duty(0, 50, 50), duty(0, 0, 100)])])
    == "assistants[0].duties[0] shares a frame with assistants[0].duties[2]"
}

data Drawn { assistant: Near, camera: Bool, from: Near, frames: Near }

test "duties are refused just if two clash, and those two are named" (drawn: List<Drawn>) {
  var assistants = List.filled(5, assistant([])), clashes = List<DutyClash>()
  for one in drawn.first_items(4) {
    assistants[one.assistant].duties.push(duty(Int(one.camera), one.from, one.from + one.frames))
  }

  for frame in 0..8 {
    var busy = List<(DutyNumber, Size)>()
    for who, person in assistants {
      for index, job in person.duties {
        if frame < job.from or frame >= job.until { continue }
        second = DutyNumber { assistant: who, duty: index }
        for (first, camera) in busy {
          if first.assistant == who or camera == job.camera {
            clashes.push(DutyClash { first, second })
          }
        }

        busy.push((second, job.camera))
      }
    }
  }

  _ = camera_rosters(plan_with(assistants)) catch problem {
    expect problem is :duties_clash(clash) and clashes.has(clash)
    return
  }

  expect clashes == []
}
