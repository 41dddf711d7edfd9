import ./src/sketch { at, box, camera_on, plan_for, roll, shot }
import ./tests/playback { played, said_of }

// Camera 1's cable has a loop that reaches up to (2000, 4000). Camera 0's cable has no slack, so
// it's dragged over that loop as the camera rolls down the floor, in frames 1 to 100.
fn sweep(first_moves: [Move] = [], second_moves: [Move] = []) -> Plan {
  plan_for([
    camera_on([at(0, 5000), at(6000, 5000)], 7300, [roll(0, 100, [at(6000, 1000)])] + first_moves),
    camera_on([at(1000, 0), at(2000, 4000), at(3000, 500)], 7800, second_moves),
  ])
}

test "a camera pays out its coil before it drags anything" {
  var rehearsal = Rehearsal.new(sweep())
  rehearsal.play_to(30)
  state = rehearsal.cameras()[0]
  expect state.position == at(6000, 3800) and state.coiled == 100
  expect state.cable == [at(0, 5000), at(6000, 5000), at(6000, 3800)]
}

test "a dragged cable comes to lie on top of the one that it sweeps over" {
  rehearsal = played(sweep())
  expect rehearsal.cameras()[0].arrivals == [100]
  expect rehearsal.crossings().size == 2
  for crossing in rehearsal.crossings() {
    expect crossing.upper.camera == 0 and crossing.lower.camera == 1 and crossing.cleared is none
  }
}

test "a crossing gives the first frame in which it's there, and the first in which it's gone" {
  // Camera 0's cable is over the loop just while it's below the loop's tip.
  var rehearsal = Rehearsal.new(sweep([roll(100, 400, [at(6000, 9000)])]))
  var frames_over = List<Int>()
  for frame in 0..=400 {
    rehearsal.play_to(frame)
    cable = rehearsal.cameras()[0].cable
    past_tip = cable.find_where(point => point.x > 2000) else panic("the camera is past the tip")
    if geometry.turn(cable[past_tip - 1], cable[past_tip], at(2000, 4000)) > 0 {
      frames_over.push(frame)
    }
  }

  (first, gone) = (frames_over[0], frames_over[frames_over.size - 1] + 1)
  expect rehearsal.crossings().map(each => (each.formed, each.cleared))
    == [(first, some(gone)), (first, some(gone))]
}

test "it makes no difference how playing is divided up" {
  var rehearsal = Rehearsal.new(sweep())
  for frame in [1, 50, 20, 99, 100] { rehearsal.play_to(frame) }
  expect rehearsal.current_frame() == 100
  expect rehearsal.cameras() == played(sweep()).cameras()
  expect rehearsal.crossings() == played(sweep()).crossings()
}

// Camera 1 stands in camera 0's way until frame 200, and then rolls to `destination`.
fn in_the_way(destination: Point) -> Plan {
  plan_for([
    camera_on([at(0, 5000), at(1000, 5000)], 9000, [roll(0, 100, [at(5000, 5000)])]),
    camera_on([at(4000, 10_000), at(4000, 5500)], 9000, [roll(200, 300, [destination])]),
  ])
}

test "a camera waits for another to get out of its way" {
  expect played(in_the_way(at(4000, 7000))).cameras()[0].position == at(5000, 5000)
}

test "a rehearsal ends even if a camera is stuck for good" {
  state = played(in_the_way(at(4000, 5600))).cameras()[0]
  expect state.position == at(3468, 5000) and state.arrivals.is_empty()
}

test "a rehearsal doesn't wait for a finished move to be due" {
  expect played(lone(500, 3000)).current_frame() == 51
}

test "an empty plan is over at once" { expect played(plan_for([])).current_frame() == 0 }

// One camera, which needs 50 frames and 3,000 mm of cable for its move.
fn lone(due: Frame, cable_length: Length) -> Plan {
  plan_for([
    camera_on([at(0, 5000), at(1000, 5000)], cable_length, [roll(0, due, [at(3000, 5000)])]),
  ])
}

test "a move that ends in the frame when it's due isn't late" {
  expect played(lone(50, 3000)).warnings().is_empty()
  expect said_of(played(lone(49, 3000)), 0) == [(:late(0), 49, 49)]
  expect said_of(played(lone(0, 3000)), 0) == [(:late(0), 0, 49)]
}

test "a move isn't late just because its route has many points" {
  // This is 4,243 mm, however it's divided.
  count = each(1, 300)
  route =
    List.filled_by(count, i => at(1000 + 3000 * (i + 1) / count, 1000 + 3000 * (i + 1) / count))
  rehearsal =
    played(plan_for([camera_on([at(0, 1000), at(1000, 1000)], 9000, [roll(0, 107, route)])]))
  expect rehearsal.warnings() == [] and rehearsal.cameras()[0].arrivals == [107]
}

test "a camera that's stuck for good is played until it's late" {
  expect said_of(played(lone(500, 2999)), 0) == [(:out_of_cable, 50, 500), (:late(0), 500, 500)]
}

test "a camera that waits is told for how long, and for what" {
  // It has its turn before camera 1 in frame 201, and then needs 41 frames for the last 1,632 mm.
  warnings = said_of(played(in_the_way(at(4000, 7000))), 0)
  expect warnings == [(:blocked(:camera(1)), 60, 201), (:late(0), 100, 241)]
}

test "a pinned camera goes on once the upper cable has been dragged off" {
  back = roll(400, 600, [at(6000, 9000)])
  rehearsal = played(sweep([back], [roll(100, 300, [at(6000, 500)])]))
  expect said_of(rehearsal, 1) is [(:pinned(_), _, freed), (:late(0), 300, _)] and freed > 400
  expect rehearsal.cameras()[1].position == at(6000, 500)
}

test "a camera that waits against a pinned cable doesn't trap the slack beyond the pin" {
  elbow = [at(0, 1000), at(7000, 3200), at(4000, 7000)]
  rehearsal = played(plan_for([
    camera_on(elbow, 12_180, [roll(100, 200, [at(4000, 9500)])]),
    camera_on([at(1000, 0), at(1000, 4000)], 4000),
    camera_on([at(3100, 0), at(3100, 1000)], 9000, [roll(0, 999, [at(3100, 5000)])]),
  ]))

  expect said_of(rehearsal, 2) is [(:blocked(:cable(0)), _, _), ..]
  expect said_of(rehearsal, 0) == [] and rehearsal.cameras()[0].arrivals == [163]
}

test "a cable that's dragged against scenery is snagged from then on" {
  plan = Plan { ..sweep(), scenery: [Scenery { outline: box(3500, 2000, 4000, 3800) }] }
  expect said_of(played(plan), 0) is [(:snagged(:scenery(0)), _, last), ..] and last >= 100
}

test "a cable snags on a camera instead of passing under it" {
  plan = plan_for([sweep().cameras[0], camera_on([at(3000, 0), at(3000, 3000)], 3000)])
  rehearsal = played(plan)
  expect said_of(rehearsal, 0) is [(:snagged(:camera(1)), _, _), ..]
  expect rehearsal.crossings().is_empty()
}

test "a cable that's laid snagged is warned of from frame 0, for each thing that it's caught on" {
  wound = camera_on([at(0, 1000), at(2000, 4000), at(4834, 4400), at(8000, 4400)], 12_000)
  plan = Plan {
    ..plan_for([wound, camera_on([at(5000, 0), at(5000, 4000)], 4000)]),
    scenery: [Scenery { outline: box(2000, 3000, 3000, 4000) }],
  }

  var rehearsal = Rehearsal.new(plan)
  for frame in [0, 9] {
    rehearsal.play_to(frame)
    expect said_of(rehearsal, 0)
      == [(:snagged(:scenery(0)), 0, frame), (:snagged(:camera(1)), 0, frame)]
  }
}

test "a cable stays snagged while a loop is pulled in to the corner that it's caught on" {
  corner = at(2000, 4000)
  looped = [at(0, 1000), corner, at(2000, 3700), corner, at(5000, 4000)]
  plan = Plan {
    ..plan_for([camera_on(looped, 7300, [roll(0, 99, [at(5600, 4000)])])]),
    scenery: [Scenery { outline: box(2000, 3000, 3000, 4000) }],
  }

  expect said_of(played(plan), 0) == [(:snagged(:scenery(0)), 0, 16)]
}

// Camera 1 rolls across camera 0's view. Its pedestal is in the wedge from frame 36 to frame 164.
fn crossing_the_view(shots: [Shot]) -> Plan {
  viewer = camera_on([at(0, 5000), at(1000, 5000)], 1000)
  passer = camera_on([at(3010, 0), at(3010, 1000)], 9000, [roll(0, 200, [at(3010, 9000)])])
  Plan { ..plan_for([viewer, passer]), shots }
}

fn sightings(shots: [Shot]) -> List<(Concern, Int, Int)> {
  said_of(played(crossing_the_view(shots)), 0)
}

const east = at(9000, 5000)

test "equipment in view is a warning only while the viewer is on air" {
  expect sightings([shot(0, 0, 300, east)]) == [(:sees(:camera(1)), 36, 164)]
  expect sightings([shot(0, 0, 36, east), shot(0, 165, 300, east)]).is_empty()
  expect sightings([shot(1, 0, 300, at(9000, 9000))]).is_empty()
  expect sightings([shot(0, 90, 91, east), shot(0, 50, 60, east), shot(0, 70, 70, east)])
    == [(:sees(:camera(1)), 50, 59), (:sees(:camera(1)), 90, 90)]
}

test "the first frame and a shot long after the last move are both checked" {
  expect sightings([shot(0, 0, 1, at(3010, 1000))]) == [(:sees(:camera(1)), 0, 0)]
  expect sightings([Shot { ..shot(0, 900, 910, east), floor_from: 1000 }])
    == [(:sees(:cable(1)), 900, 909)]
}

test "sightings that begin together are in the plan's order, whichever shot began first" {
  plan = crossing_the_view([shot(1, 36, 99, at(0, 5000)), shot(0, 0, 99, east)])
  expect played(plan).warnings().map(each => (each.camera, each.first_frame)) == [(1, 36), (0, 36)]
}

test "a rehearsal waits for the end of its last shot, even an empty one" {
  expect played(crossing_the_view([shot(0, 900, 900, east), shot(0, 0, 300, east)])).current_frame()
    == 900
}

test "a shot needs a camera, and can't run backward" {
  expect Rehearsal.new(crossing_the_view([shot(2, 0, 9, east)])) fails :shot_without_camera(0)
  expect Rehearsal.new(crossing_the_view([shot(0, 9, 8, east)])) fails :shot_backward(0)
  expect explain(:shot_backward(0)) == "shots[0] ends before it begins"
}

test "the furthest cue is reached at once" {
  far = 1 << 53
  plan = Plan {
    ..lone(far, 2999),
    shots: [Shot { ..shot(0, 100, far - 5, at(0, 5000)), floor_from: 1 }],
  }

  expect said_of(played(plan), 0)
    == [(:out_of_cable, 50, far), (:sees(:cable(0)), 100, far - 6), (:late(0), far, far)]
}

test "a move that starts at the furthest cue is played through" {
  far = 1 << 53
  var plan = lone(far, 3000)
  plan.cameras[0].moves[0].start = far
  expect said_of(played(plan), 0) == [(:late(0), far, far + 49)]
}

test "the widest floor, the longest cable and the highest speed work together" {
  edge = 1_000_000
  dash = Move { ..roll(0, 9, [at(edge - 1, 1), at(-edge, edge), at(1, 1)]), speed: edge }
  camera = Camera { ..camera_on([at(0, 0), at(1, edge - 1)], edge, [dash]), radius: 1 }
  wide = Shot { ..shot(0, 0, 9, at(-edge, -edge)), angle: 179, depth: edge, floor_from: 1 }
  plan = Plan {
    ..plan_for([camera]),
    width: edge,
    depth: edge,
    frames_per_second: 1,
    shots: [wide],
  }

  rehearsal = played(plan)
  expect rehearsal.cameras()[0].position == at(1, 500_000)
  expect rehearsal.warnings().any(warning => warning.concern == :blocked(:wall))
}

test "no plan at all makes it panic" (drawn: Plan) {
  // Drawn duties are nearly always refused, so the plan is tried without them too.
  plan = Plan { ..drawn, assistants: drawn.assistants[..each(drawn.assistants.size, 0)] }
  var rehearsal = Rehearsal.new(plan) catch _ { return }
  rehearsal.play_to(20)
  expect rehearsal.cameras().size == plan.cameras.size
}
