import ./src/sketch { at, camera_on, plan_for, roll }

fn played(plan: Plan) -> Rehearsal {
  var rehearsal = Rehearsal.new(plan)
  rehearsal.play_to_end()
  rehearsal
}

// Camera 1's cable has a loop that reaches up to (2000, 4000). Camera 0's cable has no slack, so
// it's dragged over that loop as the camera rolls down the floor, in frames 1 to 100.
fn sweep(first_moves: [Move] = [], second_moves: [Move] = []) -> Plan {
  plan_for([
    camera_on([at(0, 5000), at(6000, 5000)], 7300, [roll(0, 100, [at(6000, 1000)])] + first_moves),
    camera_on([at(1000, 0), at(2000, 4000), at(3000, 500)], 7800, second_moves),
  ])
}

test "a camera pays out its coil before it drags anything" {
  var rehearsal = Rehearsal.new(sweep())
  rehearsal.play_to(30)
  state = rehearsal.cameras()[0]
  expect state.position == at(6000, 3800) and state.coiled == 100
  expect state.cable == [at(0, 5000), at(6000, 5000), at(6000, 3800)]
}

test "a dragged cable comes to lie on top of the one that it sweeps over" {
  rehearsal = played(sweep())
  expect rehearsal.cameras()[0].arrivals == [100]
  expect rehearsal.crossings().size == 2
  for crossing in rehearsal.crossings() {
    expect crossing.upper.camera == 0 and crossing.lower.camera == 1 and crossing.cleared is none
  }
}

test "it makes no difference how playing is divided up" {
  var rehearsal = Rehearsal.new(sweep())
  for frame in [1, 50, 20, 99, 100] { rehearsal.play_to(frame) }
  expect rehearsal.current_frame() == 100
  expect rehearsal.cameras() == played(sweep()).cameras()
  expect rehearsal.crossings() == played(sweep()).crossings()
}

// Camera 1 stands in camera 0's way until frame 200, and then rolls to `destination`.
fn in_the_way(destination: Point) -> Plan {
  plan_for([
    camera_on([at(0, 5000), at(1000, 5000)], 9000, [roll(0, 100, [at(5000, 5000)])]),
    camera_on([at(4000, 10_000), at(4000, 5500)], 9000, [roll(200, 300, [destination])]),
  ])
}

test "a camera waits for another to get out of its way" {
  expect played(in_the_way(at(4000, 7000))).cameras()[0].position == at(5000, 5000)
}

test "a rehearsal ends even if a camera is stuck for good" {
  state = played(in_the_way(at(4000, 5600))).cameras()[0]
  expect state.position == at(3468, 5000) and state.arrivals.is_empty()
}

test "an empty plan is over at once" { expect played(plan_for([])).current_frame() == 0 }
