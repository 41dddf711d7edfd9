// Works out what cables are caught on, from the plan and the cables alone.

import ../src/floor { Thing }
import ../src/geometry { Point }
import ../src/plan { Plan }
import ../src/sketch { at }

// A point inside a solid thing is given in thirds of a millimeter, so that it's exact.
data Footprint { thing: Thing, corners: List<Point>, inside: Point }

fn footprints(plan: Plan, cables: [List<Point>]) -> List<Footprint> {
  var found = List<Footprint>()
  for index, scenery in plan.scenery {
    three = scenery.outline[..3]
    inside = at(three.sum(corner => corner.x), three.sum(corner => corner.y))
    found.push(Footprint { thing: :scenery(index), corners: scenery.outline, inside })
  }

  for index, cable in cables {
    (center, long) = (cable[cable.size - 1], plan.cameras[index].radius)
    short = (F64(long) * 22.5.to_radians().tan()).ceil().to_int() else panic("it's a number")
    corners = [(long, short), (long, -short), (short, long), (short, -long)].flat_map(((x, y)) => {
      [at(center.x + x, center.y + y), at(center.x - x, center.y - y)]
    })

    found.push(Footprint { thing: :camera(index), corners, inside: at(center.x * 3, center.y * 3) })
  }

  found
}

// Returns the way that the cable would have to turn at `corner` to head for `target`, in thirds.
fn side(from: Point, corner: Point, target: Point) -> Int {
  (
    (corner.x - from.x) * (target.y - corner.y * 3)
      - (corner.y - from.y) * (target.x - corner.x * 3)
  ).sign()
}

// Returns the things that have a corner at a bend of the camera's cable, and lie inside that bend.
// The `absent` ones aren't on the floor.
pub fn caught_on(
  plan: Plan,
  cables: [List<Point>],
  camera: Int,
  absent: [Thing] = [],
) -> Set<Thing> {
  var path = copy cables[camera], things = Set<Thing>()
  path.dedup()
  others = footprints(plan, cables)
    .filter(each => each.thing != :camera(camera) and not absent.has(each.thing))
  for i in 1..path.size - 1 {
    (from, corner, to) = (path[i - 1], path[i], path[i + 1])
    way = side(from, corner, at(to.x * 3, to.y * 3))
    inside_the_bend = others.first_where(each => {
      each.corners.has(corner)
        and way != 0
        and side(from, corner, each.inside) == way
        and side(to, corner, each.inside) == -way
    })

    if inside_the_bend is some(footprint) { things.add(footprint.thing) }
  }

  things
}
