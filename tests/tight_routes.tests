// Routes with less room than it takes to round a camera's place to whole millimeters, on a floor
// that's 14 m by 10 m.

import studio { Camera, Concern, Length, Move, Plan, Point, Rehearsal, Scenery }
import ../src/sketch { assistant, at, box, camera_on, duty, roll, wide_plan }
import ./playback { played, said_of }

// A camera on a straight cable, with one move that's due by frame 600.
fn mover(outlet: Point, length: Length, from: Point, to: Point, speed: Length = 1000) -> Camera {
  camera_on([outlet, from], length, [Move { ..roll(0, 600, [to]), speed }])
}

test "a camera rolls away from a cable that was drawn against it while it waited" {
  cameras = [
    mover(at(3000, 0), 20_000, at(3000, 6000), at(11_500, 7500)),
    mover(at(0, 3000), 20_000, at(2000, 8500), at(8000, 9000)),
  ]

  flat = Scenery { outline: box(5000, 3000, 5200, 7000), struck: 300 }
  rehearsal = played(wide_plan(cameras, [flat], [assistant([duty(1, 100, 300)])]))
  expect said_of(rehearsal, 0) == [(:blocked(:scenery(0)), 41, 299)]
  expect rehearsal.cameras()[0].arrivals == [475]
}

const slanted = Scenery {
  outline: [at(3000, 5000), at(6400, 8000), at(6400, 7800), at(3000, 4800)],
}

test "a camera tracks along a slanted flat that it's just clear of" {
  camera = mover(at(0, 9000), 20_000, at(3500, 5988), at(5200, 7488))
  rehearsal = played(wide_plan([camera], [slanted][..each(0, 1)]))
  expect said_of(rehearsal, 0) == [] and rehearsal.cameras()[0].arrivals == [57]
}

fn to_full_stretch(length: Length, speed: Length) -> Rehearsal {
  played(wide_plan([mover(at(0, 5000), length, at(7300, 7900), at(7900, 5000), speed)]))
}

test "a camera gets to a mark that its cable just reaches, at any speed" {
  (speed, arrival) = each((250, 297), (500, 149), (1000, 75), (2000, 38))
  rehearsal = to_full_stretch(7900, speed)
  expect said_of(rehearsal, 0) == [] and rehearsal.cameras()[0].arrivals == [arrival]
}

test "a camera never gets to a mark that's a millimeter beyond its cable" {
  rehearsal = to_full_stretch(7899, each(250, 500, 1000, 2000))
  expect said_of(rehearsal, 0) is [(:out_of_cable, _, 600), (:late(0), 600, 600)]
  expect rehearsal.cameras()[0].arrivals == []
}

test "a slow camera at full stretch rolls back in" {
  move = Move { start: 0, due: 3000, speed: 50, route: [at(6600, 7400)] }
  camera = camera_on([at(0, 5000), at(7700, 5000)], 7700, [move])
  rehearsal = played(Plan { ..wide_plan([camera]), frames_per_second: 50 })
  expect said_of(rehearsal, 0) == [] and rehearsal.cameras()[0].arrivals == [2641]
}
