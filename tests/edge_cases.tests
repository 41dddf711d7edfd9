// Ties and other odd cases that NOTES.md settles, on a floor that's 14 m by 10 m.

import studio { Camera, Delay, Length, Move, Plan, Point, Scenery, Shot }
import ../src/sketch { assistant, at, box, camera_on, duty, roll, shot, wide_plan }
import ./playback { played, said, said_of }

// A camera on a straight cable from the nearest point of the west wall.
fn from_west(position: Point, moves: [Move] = []) -> Camera {
  camera_on([at(0, position.y), position], 12_000, moves)
}

fn from_east(position: Point, moves: [Move] = []) -> Camera {
  camera_on([at(14_000, position.y), position], 12_000, moves)
}

test "of two cameras that want one place, the one that's listed first gets further" {
  moves = [roll(0, 300, [at(5000, 5000)])]
  (a, b) = (from_west(at(2000, 5000), moves), from_east(at(8040, 5000), moves))
  (cameras, first_x, second_x) = each(([a, b], 4640, 5440), ([b, a], 5400, 4600))
  rehearsal = played(wide_plan(cameras))
  expect rehearsal.cameras().map(state => state.position) == [at(first_x, 5000), at(second_x, 5000)]
  expect said_of(rehearsal, 0) == [(:blocked(:camera(1)), 67, 300), (:late(0), 300, 300)]
  expect said_of(rehearsal, 1) == [(:blocked(:camera(0)), 66, 300), (:late(0), 300, 300)]
  expect rehearsal.current_frame() == 300
}

// Camera 0 is west of camera 1.
const at_rest = [from_west(at(2000, 5000)), from_east(at(8000, 5000))]

fn narrow_shot(camera: Size, subject: Point, depth: Length = 9000) -> Shot {
  Shot { ..shot(camera, 0, 100, subject), angle: 40, depth }
}

test "a camera that stands on its subject faces along x" {
  shots = [narrow_shot(0, at_rest[0].position), narrow_shot(1, at_rest[1].position)]
  expect said(played(Plan { ..wide_plan(at_rest), shots })) == [(0, :sees(:camera(1)), 0, 99)]
}

test "a camera behind a flat is in view, unless it's beyond the shot's depth" {
  plan = wide_plan(at_rest, [Scenery { outline: box(5000, 1000, 5200, 9000) }])
  (deep, shallow) = (narrow_shot(0, at(4500, 5000)), narrow_shot(0, at(4500, 5000), 3000))
  expect said(played(Plan { ..plan, shots: [deep] })) == [(0, :sees(:camera(1)), 0, 99)]
  expect said(played(Plan { ..plan, shots: [shallow] })) == []
}

test "a move may aim beyond a wall, and the next one waits behind it" {
  moves = [roll(0, 200, [at(2000, 11_000)]), roll(200, 400, [at(2000, 5000)])]
  rehearsal = played(wide_plan([from_west(at(2000, 5000), moves)]))
  expect rehearsal.cameras() is [state]
    and state.position == at(2000, 9600)
    and state.arrivals == []
  expect said_of(rehearsal, 0)
    == [(:blocked(:wall), 116, 400), (:late(0), 200, 400), (:late(1), 400, 400)]
  expect rehearsal.current_frame() == 400
}

test "a snag on a corner that two pieces share names the first" {
  tall = Scenery { outline: box(2500, 1000, 3000, 2500) }
  wide = Scenery { outline: box(2000, 1000, 3000, 1500) }
  camera = camera_on([at(0, 0), at(3000, 1000), at(4000, 3000)], 12_000)
  rehearsal = played(wide_plan([camera], each([tall, wide], [wide, tall])))
  expect said(rehearsal) == [(0, :snagged(:scenery(0)), 0, 0)] and rehearsal.current_frame() == 0
}

// Camera 0 stands in the place of a flat that's due in frame 10, and backs off from frame 100.
fn with_waiting_flat(others: [Camera]) -> Plan {
  backing =
    camera_on([at(5100, 10_000), at(5100, 6800)], 12_000, [roll(100, 300, [at(5100, 9000)])])
  flat = Scenery { outline: box(5000, 3000, 5200, 7000), set: 10 }
  wide_plan([backing] + others, [flat], [assistant([duty(0, 0, 300)])])
}

test "a waiting piece is set once the camera in its place has backed off" {
  rehearsal = played(with_waiting_flat([]))
  expect rehearsal.delays()
    == [Delay { piece: 0, obstacle: :camera(0), first_frame: 10, last_frame: 115 }]
  expect rehearsal.scenery() == [0] and rehearsal.cameras()[0].arrivals == [155]
  expect said(rehearsal) == [] and rehearsal.current_frame() == 300
}

test "a waiting piece keeps nobody out of its place" {
  passing = from_west(at(2000, 4000), [roll(0, 300, [at(8000, 4000)])])
  rehearsal = played(with_waiting_flat([passing]))
  expect rehearsal.delays()
    == [Delay { piece: 0, obstacle: :cable(1), first_frame: 10, last_frame: 300 }]
  expect rehearsal.scenery() == []
  expect rehearsal.cameras().map(state => state.arrivals) == [[155], [150]]
  expect said(rehearsal) == [] and rehearsal.current_frame() == 300
}
