// Pulls on a cable that has one sharp bend, so that the slack it should give is known. Other things
// lie within a millimeter of it on one side, but never in the way of the pull.

import random
import studio { Camera, Plan, Point, Rehearsal, Scenery }
import ../src/geometry { Segment, turn }
import ../src/sketch { at, camera_on, on_layer, plan_for, roll }
import ./measures { distance }
import ./playback { played }

// The cable runs east from its outlet to the bend, and is crossed on the way.
data Layout { outlet: Point, bend: Point, crossed_at: Int }

fn Layout.random(edit rng: random.Rng) -> Layout {
  Layout {
    outlet: at(0, rng.between(2000, 4000)),
    bend: at(rng.between(7000, 9000), rng.between(2000, 4000)),
    crossed_at: rng.between(1500, 3500),
  }
}

// Returns the point at `x` that's nearest to the cable, on its north (1) or south (-1) side.
fn Layout.beside(self, x: Int, side: Int) -> Point {
  rise = (@bend.y - @outlet.y) * x
  at(x, @outlet.y + if side > 0 { -(-rise).floor_div(@bend.x) } else { rise.floor_div(@bend.x) })
}

// Camera 0 has no coil, and rolls north until it's stopped. Camera 1's cable has this layer.
fn Layout.plan(self, edit rng: random.Rng, layer: Int) -> Plan {
  path = [@outlet, @bend, at(4000, 7000)]
  length = (distance(path[0], path[1]) + distance(path[1], path[2])).ceil()
  puller = camera_on(path, 1 + length.to_int_clamped(0, 99_999), [roll(0, 0, [at(4000, 30_000)])])

  // The other cable either goes straight across, or has a bend where it crosses. One that was right
  // on this cable could count as on the side that's opposite the scenery.
  side = if rng.chance(0.5) { 1 } else { -1 }
  (x, bend) = (@crossed_at, @beside(@crossed_at, side))
  bends = if rng.chance(0.5) and turn(@outlet, @bend, bend) != 0 { [bend][..] } else { [] }
  crosser = on_layer(layer, camera_on([at(x, bend.y + 100)] + bends + [at(x, 500)], 9000))

  var plan = Plan { ..plan_for([puller, crosser]), depth: 30_000 }
  for _ in 0..rng.below(20) {
    tip = @beside(rng.between(100, if side > 0 { x } else { @bend.x }), side)
    if (tip.x - x).abs() < 100 { continue }
    base = tip.y + 200 * side
    plan.scenery.push(Scenery { outline: [tip, at(tip.x - 20, base), at(tip.x + 20, base)] })
  }

  plan
}

test "a pinned camera gets all the slack beyond the pin, whatever touches its cable" (seed: Int) {
  var rng = random.new(seed)
  layout = Layout.random(edit rng)
  plan = layout.plan(edit rng, 1)
  rehearsal = played(plan)
  expect rehearsal.warnings().any(warning => warning.concern == :pinned(0))

  // The cable should be straight from 50 mm beyond the pin. Each of these points is rounded.
  pin = rehearsal.crossings()[0].at
  onward = Segment { from: pin, to: layout.bend }
  held = onward.point_at(50, onward.millimeters())
  needed = distance(layout.outlet, held) + distance(held, rehearsal.cameras()[0].position)
  expect (needed - F64(plan.cameras[0].cable.length)).abs() < 5.0
}

test "a small pull only moves the last 250 mm before a bend, whatever touches the cable" (
  seed: Int,
) {
  var rng = random.new(seed)
  layout = Layout.random(edit rng)
  var rehearsal = Rehearsal.new(layout.plan(edit rng, each(1, -1)))
  rehearsal.play_to(1)
  expect rehearsal.cameras()[0].cable is [_, peeled_to, ..]
    and (distance(peeled_to, layout.bend) - 250.0).abs() < 2.0
}
