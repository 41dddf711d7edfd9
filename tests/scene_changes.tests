// Scenery that's set or struck during the show, on a floor that's 14 m by 10 m.

import studio { Camera, Concern, Cue, Delay, Frame, Plan, Rehearsal, Scenery, Thing, explain }
import ../src/sketch { assistant, at, box, camera_on, duty, roll, wide_plan }
import ./playback { played, said }

fn flat(set: Cue = 0, struck: Cue? = none) -> Scenery {
  Scenery { outline: box(5000, 3000, 5200, 7000), set, struck }
}

const pillar = Scenery { outline: box(2500, 1000, 3000, 2500), struck: 100 }
const all_along = [assistant([duty(0, 0, 300)])]

fn delay(piece: Size, obstacle: Thing, first_frame: Frame, last_frame: Frame) -> Delay {
  Delay { piece, obstacle, first_frame, last_frame }
}

fn Rehearsal.scenery_at(edit self, frame: Frame) -> List<Size> {
  @play_to(frame)
  @scenery()
}

const eastward = camera_on([at(0, 5000), at(2000, 5000)], 12_000, [roll(0, 300, [at(8000, 5000)])])

test "a camera that's held back by a flat goes on in the frame in which that's struck" {
  var rehearsal = Rehearsal.new(wide_plan([eastward], [flat(struck: 150)]))
  expect rehearsal.scenery_at(149) == [0] and rehearsal.cameras()[0].position == at(4600, 5000)
  expect rehearsal.scenery_at(150) == [] and rehearsal.cameras()[0].position == at(4640, 5000)
  rehearsal.play_to_end()
  expect said(rehearsal) == [(0, :blocked(:scenery(0)), 66, 149)]
  expect rehearsal.cameras()[0].arrivals == [234]
}

test "a flat that's set in a camera's way stops it" {
  rehearsal = played(wide_plan([eastward], [flat(set: 50)]))
  expect rehearsal.cameras()[0].position == at(4600, 5000) and rehearsal.cameras()[0].arrivals == []
  expect said(rehearsal) == [(0, :blocked(:scenery(0)), 66, 300), (0, :late(0), 300, 300)]
}

test "a flat that has come and gone, or is never there, stops nothing" {
  rehearsal = played(wide_plan([eastward], [each(flat(50, 60), flat(50, 50), flat(struck: 0))]))
  expect rehearsal.cameras()[0].arrivals == [150] and said(rehearsal) == []
}

test "a piece is set before any camera's turn" {
  // The camera touches the flat's place at the end of frame 65.
  expect said(played(wide_plan([eastward], [flat(set: 66)])))[0]
    == (0, :blocked(:scenery(0)), 66, 300)
}

test "one piece can take another's place in the same frame, and each keeps its number" {
  var rehearsal = Rehearsal.new(wide_plan([eastward], [flat(struck: 50), flat(set: 50)]))
  for frame in 0..=300 {
    expect rehearsal.scenery_at(frame) == [if frame < 50 { 0 } else { 1 }]
  }

  expect said(rehearsal) == [(0, :blocked(:scenery(1)), 66, 300), (0, :late(0), 300, 300)]
}

const there_and_back = camera_on([at(0, 5000), at(8000, 5000)], 30_000, [
  roll(0, 300, [at(2000, 5000)]),
  roll(250, 400, [at(8000, 5000)]),
])

test "a cable may start where a flat is set later" {
  var rehearsal = Rehearsal.new(wide_plan([there_and_back], [flat(set: 200)], all_along))
  rehearsal.play_to(150)
  expect rehearsal.cameras()[0].arrivals == [150] and rehearsal.cameras()[0].coiled == 28_000
  expect rehearsal.scenery_at(199) == [] and rehearsal.scenery_at(200) == [0]
  rehearsal.play_to_end()
  expect said(rehearsal) == [(0, :blocked(:scenery(0)), 316, 400), (0, :late(1), 400, 400)]
  expect rehearsal.cameras()[0].position == at(4600, 5000)

  expect Rehearsal.new(
    wide_plan([there_and_back], [flat(set: 0)], all_along)
  ) fails :cable_obstructed(studio.Clash { camera: 0, other: :scenery(0) })
}

const snagged = camera_on([at(0, 0), at(3000, 1000), at(4000, 3000)], 10_000)

test "a cable that was bent around a struck piece isn't snagged, and lies as it did" {
  var rehearsal = Rehearsal.new(wide_plan([snagged], [pillar]))
  for frame in 0..=100 {
    rehearsal.play_to(frame)
    expect rehearsal.cameras()[0].cable == [at(0, 0), at(3000, 1000), at(4000, 3000)]
    expect rehearsal.is_over() == (frame == 100)
  }

  expect said(rehearsal) == [(0, :snagged(:scenery(0)), 0, 99)]
  expect said(played(wide_plan([snagged], [pillar]))) == said(rehearsal)
}

test "an assistant who's held back by a pillar goes on in the frame in which that's struck" {
  var rehearsal = Rehearsal.new(wide_plan([snagged], [pillar], all_along))
  for frame in each(0, 99)..=99 {
    rehearsal.play_to(frame)
    expect rehearsal.cameras()[0].coiled == 4601
  }

  rehearsal.play_to(100)
  expect rehearsal.cameras()[0].coiled > 4601
  rehearsal.play_to(110)
  state = rehearsal.cameras()[0]
  expect state.cable == [at(0, 0), at(4000, 3000)] and state.coiled == 5000
}

test "a camera whose cable is tight around a pillar goes on once that's struck" {
  var tight = Camera { ..snagged, moves: [roll(0, 300, [at(4000, 3400)])] }
  tight.cable.length = 5399
  rehearsal = played(wide_plan([tight], [pillar]))
  expect said(rehearsal) == [(0, :snagged(:scenery(0)), 0, 99), (0, :out_of_cable, 1, 99)]
  expect rehearsal.cameras()[0].arrivals == [109]
}

test "a piece can't be struck before it's set" {
  expect Rehearsal.new(wide_plan([snagged], [flat(50, 49)])) fails :scenery_backward(0)
  expect Rehearsal.new(wide_plan([snagged], [pillar, flat(1, 0)])) fails :scenery_backward(1)
  expect explain(:scenery_backward(0)) == "scenery[0] is struck before it's set"
}

test "an outline is checked whenever its piece is there, and even if it never is" {
  line = Scenery { ..each(flat(set: 50), flat(50, 50)), outline: [at(0, 0), at(9, 9)] }
  expect Rehearsal.new(wide_plan([snagged], [line])) fails :scenery_not_convex(0)
}

test "a rehearsal waits for every change, however far off, unless the piece is never there" {
  far = each(1_000_000_000_000, 1 << 53)
  for (piece, last_frame, count) in [
    (flat(set: far), far, 1),
    (flat(struck: far), far, 0),
    (flat(far, far), 0, 0),
  ] {
    rehearsal = played(wide_plan([snagged], [piece]))
    expect rehearsal.current_frame() == last_frame and rehearsal.scenery().size == count
  }
}

test "a piece waits for a camera to roll out of its place, and for its cable to be taken in" {
  // The camera is clear of the flat's place at the end of frame 85.
  set = each(1, 70)
  var rehearsal = Rehearsal.new(wide_plan([there_and_back], [flat(set)], all_along))
  expect rehearsal.scenery_at(85) == [] and rehearsal.scenery_at(86) == [0]
  expect said(rehearsal) == [] and rehearsal.delays() == [delay(0, :camera(0), set, 85)]
}

test "a piece whose place is never clear is never set, and the rehearsal still ends" {
  set = each(67, 100)
  rehearsal = played(wide_plan([eastward], [flat(set)]))
  expect rehearsal.delays() == [delay(0, :cable(0), set, 151)]
  expect rehearsal.scenery() == [] and rehearsal.current_frame() == 151
  expect rehearsal.cameras() == played(wide_plan([eastward], [])).cameras()
    and said(rehearsal) == []
}

test "a piece that's struck while it's waiting is never set" {
  (struck, obstacle) = each((50, Thing.cable(0)), (86, Thing.camera(0)))
  var rehearsal = Rehearsal.new(wide_plan([there_and_back], [flat(1, struck)], all_along))
  for frame in 0..=400 { expect rehearsal.scenery_at(frame) == [] }
  expect rehearsal.delays() == [delay(0, obstacle, 1, struck - 1)]
}

test "a piece that would close a seam on a cable is set as the other side is struck" {
  north = Scenery { outline: box(500, 5000, 1000, 6000), set: 10 }
  south = Scenery { outline: box(500, 4000, 1000, 5000), struck: 1000 }
  var rehearsal = Rehearsal.new(wide_plan([eastward], [north, south]))
  expect rehearsal.scenery_at(999) == [1] and rehearsal.scenery_at(1000) == [0]
  expect rehearsal.delays() == [delay(0, :cable(0), 10, 999)]
}

test "a piece waits if it would close a seam on a later stretch of a cable" {
  south = Scenery { outline: box(3000, 2000, 5000, 4000) }
  north = Scenery { outline: box(3000, 4000, 5000, 6000), set: 50 }
  bent = camera_on([at(0, 0), at(1000, 4000), at(8000, 4000)], 20_000)
  rehearsal = played(wide_plan([bent], [south, north]))
  expect rehearsal.current_frame() == 50 and rehearsal.scenery() == [0] and said(rehearsal) == []
  expect rehearsal.delays() == [delay(1, :cable(0), 50, 50)]
}

test "of two pieces that would make a seam, the one that fell due first is set" {
  (set, first) = each((10, 0), (11, 1))
  north = Scenery { outline: box(500, 5000, 1000, 6000), set }
  south = Scenery { outline: box(500, 4000, 1000, 5000), set: 10 }
  expect played(wide_plan([eastward], [north, south])).scenery() == [first]
}

test "waiting takes no time to play, and delays are listed oldest first" {
  far = 1 << 53
  on_the_cable = Scenery { outline: box(0, 0, 2000, 2000), set: 5 }
  struck_unset = Scenery { ..on_the_cable, set: 6, struck: far }
  expect played(wide_plan([snagged], [struck_unset, flat(set: 7), on_the_cable])).delays()
    == [delay(2, :cable(0), 5, far), delay(0, :cable(0), 6, far - 1)]
}
