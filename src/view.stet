// What a camera can see in a shot. That's a wedge of the floor plan, with its tip at the camera.

import ./floor { Thing }
import ./geometry { Point }
import ./plan { Shot }
import ./stage { Stage }

// The facing is a unit vector, and `spread` is how far the wedge widens on each side for each
// millimeter ahead.
data View { eye: Point, facing_x: F64, facing_y: F64, spread: F64, depth: F64 }

// Returns the cameras and cables that are at least partly in the shot. A camera can see its own
// cable.
pub fn equipment_in_view(stage: Stage, shot: Shot) -> List<Thing> {
  view = View.of(stage.position(shot.camera), shot)
  var seen = List<Thing>()
  for solid in stage.floor.solids {
    if solid.thing is :camera(other) and other != shot.camera {
      corners = solid.shape.corners
      if view.shows_path(corners + [corners[0]], 0.0) { seen.push(solid.thing) }
    }
  }

  // A camera's own cable ends at the tip of the wedge, and that alone doesn't put it in view.
  floor_from = max(shot.floor_from else return seen, 1)
  for camera, path in stage.tangle.paths {
    if view.shows_path(path, F64(floor_from)) { seen.push(:cable(camera)) }
  }

  seen
}

fn View.of(eye: Point, shot: Shot) -> View {
  heading = F64(shot.subject.y - eye.y).atan2(F64(shot.subject.x - eye.x))
  spread = (F64(shot.angle) / 2.0).to_radians().tan()
  View { eye, facing_x: heading.cos(), facing_y: heading.sin(), spread, depth: F64(shot.depth) }
}

// Returns true if some of the path is in the wedge, at least `nearest` ahead.
fn View.shows_path(self, path: [Point], nearest: F64) -> Bool {
  for i in 1..path.size {
    if is_ever_inside(@margins(path[i - 1], nearest), @margins(path[i], nearest)) { return true }
  }

  false
}

// Returns how far a point is inside the near, far, left and right edges. Outside is negative.
fn View.margins(self, point: Point, nearest: F64) -> [F64; 4] {
  (x, y) = (F64(point.x - @eye.x), F64(point.y - @eye.y))
  ahead = x * @facing_x + y * @facing_y
  left = y * @facing_x - x * @facing_y
  [ahead - nearest, @depth - ahead, ahead * @spread - left, ahead * @spread + left]
}

// Takes the margins at the two ends of a segment, and cuts off what's outside each edge in turn.
fn is_ever_inside(from: [F64; 4], to: [F64; 4]) -> Bool {
  var enters = 0.0, leaves = 1.0
  for edge in 0..4 {
    (before, after) = (from[edge], to[edge])
    if before < 0.0 and after < 0.0 { return false }
    if before < 0.0 { enters = max(enters, before / (before - after)) }
    if after < 0.0 { leaves = min(leaves, before / (before - after)) }
  }

  enters <= leaves
}
