import ./shape { Shape }
import ./sketch { at, box }
import ./tangle { Crossing, Path }

const empty = Floor.new(10_000, 10_000)

// This is 7,000 mm long, and its ends are 5,000 mm apart.
const elbow: Path = [at(0, 0), at(0, 3000), at(4000, 3000)]

fn pull_on(floor: Floor) -> Pull { Pull { camera: 0, floor, frame: 1 } }

test "a straight run is paid out as one segment, a millimeter at a time" {
  var tangle = Tangle.new([elbow], [0])
  leg = Segment { from: at(4000, 3000), to: at(4300, 3400) }
  for done in 1..=500 {
    pull_on(empty).pay_out(edit tangle, leg, leg.point_at(done, 500))
  }

  expect tangle.paths[0] == elbow + [leg.to]
}

test "a camera that backs along its cable doubles it" {
  var tangle = Tangle.new([elbow], [0])
  leg = Segment { from: at(4000, 3000), to: at(1000, 3000) }
  for done in 1..=3 {
    pull_on(empty).pay_out(edit tangle, leg, leg.point_at(done, 3))
  }

  expect tangle.paths[0] == elbow + [leg.to]
}

test "a cable is dragged no more than it needs to be" {
  var tangle = Tangle.new([elbow], [0])
  expect pull_on(empty).drag(edit tangle, 7000) and tangle.paths[0] == elbow
  expect pull_on(empty).drag(edit tangle, 6900)
  expect tangle.paths[0] == [at(0, 0), at(0, 2750), at(4000, 3000)]
}

test "the slack that's nearest the camera is dragged first" {
  zigzag: Path = elbow + [at(4000, 6000)]
  var tangle = Tangle.new([zigzag], [0])
  expect pull_on(empty).drag(edit tangle, 9900)
  expect tangle.paths[0] == [at(0, 0), at(0, 3000), at(3750, 3000), at(4000, 6000)]
}

test "a cable can be pulled straight, and no shorter" {
  var tangle = Tangle.new([elbow], [0])
  expect pull_on(empty).drag(edit tangle, 5000) and tangle.paths[0] == [at(0, 0), at(4000, 3000)]
  expect not pull_on(empty).drag(edit tangle, 4999)
}

test "a cable goes tight around scenery, and slack behind that is pulled past it" {
  var floor = empty, tangle = Tangle.new([elbow], [0])
  floor.set(0, Shape.around(box(1500, 0, 2500, 2000)))
  expect pull_on(floor).drag(edit tangle, 5193) and not pull_on(floor).drag(edit tangle, 5192)
  expect tangle.paths[0] == [at(0, 0), at(1500, 2000), at(4000, 3000)]
}

test "only the slack on the camera's side of a pin can be won" {
  var tangle = Tangle.new([elbow, [at(-500, 1000), at(100, 1000)]], [0, 1])
  expect not pull_on(empty).drag(edit tangle, 5000)
  expect tangle.paths[0] == [at(0, 0), at(0, 1050), at(4000, 3000)]
  expect tangle.crossings.size == 1 and tangle.pin(0) == 0
}

test "a pinned cable that's touched on both sides is held as far as the next point that fits" {
  var floor = empty
  floor.set(0, Shape.around([at(300, 30), at(300, 90), at(250, 90)]))
  floor.set(1, Shape.around([at(600, 60), at(600, 0), at(650, 0)]))
  sloped: Path = [at(0, 0), at(3000, 300), at(2000, 3000)]
  var tangle = Tangle.new([sloped, [at(1503, 200), at(1503, 0)]], [0, 1])
  expect not pull_on(floor).drag(edit tangle, 1)
  expect tangle.paths[0] == [at(0, 0), at(1560, 156), at(2000, 3000)]
}

test "a cable that's pinned in a sloping run is held for 50 mm beyond the end of that" {
  // There's no whole millimeter on the cable there, so it's shifted to one side of the run.
  sloped: Path = [at(0, 0), at(3000, 30), at(2000, 3000)]
  joining: Path = [at(900, 500), at(1000, 10), at(1500, 15), at(1600, -500)]
  mirrored: Path = [at(900, -500), at(1000, 10), at(1500, 15), at(1600, 500)]
  other = each(joining, joining.reversed(), mirrored, mirrored.reversed())
  var tangle = Tangle.new([sloped, other], [0, 1])
  expect not pull_on(empty).drag(edit tangle, 1)
  expect tangle.paths[0] is [_, Point { x: 1549, .. }, _]  // Lengths are rounded up.
  expect tangle.crossings is [Crossing { at: Point { x: 1500, .. }, cleared: none, .. }]
}

test "a peel doesn't round a cable into a run that would carry its pin toward the camera" {
  // Both cables ran to (3500, 8000), and the upper one has been peeled back from there already.
  run = [at(1500, 2500), at(8000, 1500)]
  lower: Path = [at(2000, 0)] + run + [at(3500, 8000), at(2239, 7146)]
  upper: Path = [at(4000, 0)] + run + [at(3642, 7794), at(3000, 6400)]
  var tangle = Tangle.new([lower, upper], [0, 1])
  expect not pull_on(empty).drag(edit tangle, 1)
  expect tangle.crossings[0].at == run[1]
  expect tangle.paths[0] is [_, _, _, held, _] and micrometers(run[1], held) < 52_000
}

test "a doubled cable is recovered on the camera's side of a pin" {
  doubled: Path = [at(0, 0), at(3000, 0), at(2000, 0)]
  var tangle = Tangle.new([doubled, [at(1000, -500), at(1000, 500)]], [0, 1])
  expect pull_on(empty).drag(edit tangle, 2000)
  expect tangle.crossings is [Crossing { cleared: none, .. }]
}
