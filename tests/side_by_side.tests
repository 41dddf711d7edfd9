// Cables that share a point or a run. Each case is played with its two cameras in both orders.

import random
import studio { Camera, Concern, Plan, Point, Rehearsal, Scenery }
import ../src/geometry { path_micrometers }
import ../src/sketch { at, box, camera_on, on_layer, plan_for, roll, wide_plan }
import ./playback { played }

// A finished rehearsal, and the numbers that its two cameras had.
data Outcome { rehearsal: Rehearsal, a: Size, b: Size }

fn in_each_order(a: Camera, b: Camera, scenery: [Scenery] = []) -> Outcome {
  is_a_first = each(true, false)
  cameras = if is_a_first { [a, b] } else { [b, a] }
  rehearsal = played(wide_plan(cameras, scenery))
  Outcome { rehearsal, a: Int(not is_a_first), b: Int(is_a_first) }
}

// Returns the upper camera and the place of every crossing that has ever formed.
fn Outcome.crossings(self) -> List<(Int, Point)> {
  @rehearsal.crossings().map(crossing => (crossing.upper.camera, crossing.at))
}

fn Outcome.concerns(self, camera: Size) -> List<Concern> {
  @rehearsal.warnings().filter(warning => warning.camera == camera).map(warning => warning.concern)
}

const along_the_wall = camera_on([at(0, 0), at(5000, 0), at(5000, 3000)], 8000)

test "cables that run together from one box don't pin each other" {
  a = camera_on([at(0, 0), at(2000, 0), at(2000, 3000)], 5000, [roll(0, 200, [at(1000, 4500)])])
  outcome = in_each_order(a, along_the_wall)
  expect outcome.crossings() == [] and outcome.rehearsal.warnings() == []
  expect outcome.rehearsal.cameras()[outcome.a].arrivals == [46]
}

test "a cable doesn't cross another by passing its outlet" {
  expect in_each_order(camera_on([at(2000, 0), at(2000, 3000)], 5000), along_the_wall).crossings()
    == []
}

const eastward = camera_on([at(1000, 0), at(2000, 2000), at(5000, 2000), at(6000, 4000)], 10_000)
const from_the_north: List<Point> = [at(0, 4000), at(3000, 2000), at(4000, 2000)]

test "a run that changes sides is one crossing, at the end nearer the lower cable's camera" {
  outcome =
    in_each_order(on_layer(1, eastward), camera_on(from_the_north + [at(5000, 800)], 10_000))
  expect outcome.crossings() == [(outcome.a, at(4000, 2000))]
}

test "cables that run opposite ways cross at the end that the lower one leaves by" {
  westward = camera_on([at(5000, 800)] + from_the_north[1..].reversed() + [at(500, 4000)], 10_000)
  layer = each(1, -1)
  outcome = in_each_order(on_layer(layer, eastward), westward)
  expect outcome.crossings()
    == [if layer > 0 { (outcome.a, at(3000, 2000)) } else { (outcome.b, at(4000, 2000)) }]
}

test "a cable that leaves a run or a point on the side that it came from doesn't cross" {
  b = camera_on(from_the_north[..each(2, 3)] + [at(4000, 4000)], 10_000)
  expect in_each_order(on_layer(1, eastward), b).crossings() == []
}

test "cables that are snagged on one corner, one outside the other, never cross" {
  a = camera_on([at(4800, 0), at(5000, 3500), at(8000, 4000)], 7000)
  b = camera_on([at(4000, 0), at(4000, 6000)], 7000, [roll(0, 200, [at(8000, 6000)])])
  outcome = in_each_order(a, b, [Scenery { outline: box(5000, 3000, 5500, 3500) }])
  expect outcome.crossings() == []
  expect outcome.concerns(outcome.b) == [:snagged(:scenery(0)), :out_of_cable, :late(0)]
}

// The run slopes, so few of its points are whole millimeters.
const along_a_slope = camera_on([at(0, 0), at(5000, 1800), at(5000, 4000)], 8000)

test "a cable that's pulled off a sloping run isn't rounded across its neighbor" {
  a = camera_on([at(0, 0), at(2000, 720), at(2000, 3000)], 4406, [roll(0, 200, [at(1000, 4000)])])
  outcome = in_each_order(a, along_a_slope)
  expect outcome.crossings() == [] and outcome.rehearsal.warnings() == []
}

test "a cable that's paid out beyond a sloping run isn't rounded across its neighbor" {
  a = camera_on([at(0, 0), at(7000, 2520)], 12_000, [roll(0, 200, [at(10_000, 3600)])])
  outcome = in_each_order(a, along_a_slope)
  expect outcome.crossings() == [] and outcome.rehearsal.warnings() == []
}

// Three cables run from one box at any slope. The outer two turn off to their own sides, and the
// middle one goes on further. So each can be pulled or paid out without crossing another.
test "cables in a bundle stay side by side as their cameras roll away" (seed: Int) {
  var rng = random.new(seed), cameras = List<Camera>()
  (outlet, stride) = (at(0, 15_000), at(rng.between(20, 60), rng.between(-20, 20)))
  for side in [1, 0, -1] {
    strides = if side == 0 { 200 } else { rng.between(50, 100) }
    bend = at(outlet.x + stride.x * strides, outlet.y + stride.y * strides)

    // The middle cable either turns off too, or runs straight to its camera.
    (path, goal) = if side == 0 and rng.chance(0.5) {
      ([outlet, bend][..], at(bend.x + stride.x * 30, bend.y + stride.y * 30))
    } else {
      way = if side == 0 { [1, -1][rng.below(2)] } else { side }
      position = at(bend.x, bend.y + 4000 * way)
      ([outlet, bend, position][..], at(position.x, position.y + rng.between(1, 300) * way))
    }

    length = path_micrometers(path) / 1000 + if path.size == 2 { 9000 } else { 1 }
    cameras.push(camera_on(path, length, [roll(rng.below(20), 200, [goal])]))
  }

  rng.shuffle(edit cameras)
  rehearsal = played(Plan { ..plan_for(cameras), width: 30_000, depth: 30_000 })
  expect rehearsal.crossings() == [] and rehearsal.warnings() == []
}
