// Lays cables among pieces of scenery that often touch, and holds them to rule 4 of NOTES.md: a
// cable never has scenery on both sides. The geometry is the tests' own.

import random
import ../src/geometry { Point, Segment, path_micrometers }
import ../src/plan { Camera, Plan, Scenery }
import ../src/sketch { at, box, camera_on, plan_for }
import ../src/stage { Stage }
import ./measures { pieces_passed_through }

const cell = 600

// Returns a point of a small grid. A shear turns its lines to other slopes.
fn grid_point(x: Int, y: Int, shear: Int) -> Point { at(x * cell + y * shear, y * cell) }

// Returns boxes, and halves of boxes, with their corners counterclockwise.
fn random_pieces(edit rng: random.Rng, shear: Int) -> List<Scenery> {
  List.filled_by(2 + rng.below(5), _ => {
    (x, y) = (rng.between(1, 4), rng.between(1, 4))
    var corners = box(x, y, x + rng.between(1, 2), y + rng.between(1, 2))
    if rng.chance(0.5) { _ = corners.remove(rng.below(4)) }
    Scenery { outline: corners.map(corner => grid_point(corner.x, corner.y, shear)) }
  })
}

// The camera is so small, and so placed, that it's seldom in anything's way.
fn random_layout(edit rng: random.Rng) -> (Plan, List<Point>) {
  shear = [0, 0, 7, 250][rng.below(4)]
  var path = List.filled_by(2 + rng.below(2), _ => grid_point(rng.below(8), rng.below(8), shear))
  path.push(at(path[path.size - 1].x + 5, path[path.size - 1].y + 2))
  camera = Camera { ..camera_on(path, path_micrometers(path) / 1000 + 1), radius: 1 }
  (Plan { ..plan_for([camera]), scenery: random_pieces(edit rng, shear) }, path)
}

test "a plan is refused just if a cable has scenery on both sides" (seed: Int) {
  set_time_limit(120s)
  var rng = random.new(seed)
  for _ in 0..100 {
    (plan, path) = random_layout(edit rng)
    passed_through = pieces_passed_through(plan.scenery, path)
    _ = Stage.new(plan) catch problem {
      if problem is :camera_obstructed(_) { continue }
      expect problem is :cable_obstructed(clash)
        and clash.other is :scenery(piece)
        and passed_through.has(piece)
      continue
    }

    expect passed_through.is_empty()
  }
}

test "no roll drags a cable into a seam" (seed: Int) {
  set_time_limit(120s)
  var rng = random.new(seed)
  for _ in 0..20 {
    (plan, _) = random_layout(edit rng)
    var stage = Stage.new(plan) catch _ { continue }
    for frame in 1..=20 {
      leg = Segment { from: stage.position(0), to: at(rng.below(5000), rng.below(5000)) }
      if stage.roll(0, leg, leg.to, frame) is not none { continue }
      expect pieces_passed_through(plan.scenery, stage.tangle.paths[0]).is_empty()
    }
  }
}
