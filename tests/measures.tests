// The tests' own geometry, in floats and millimeters. It checks the library's, so it mustn't call
// any of that.

import ../src/geometry { Point }
import ../src/plan { Scenery }

pub fn offset(from: Point, to: Point) -> (F64, F64) { (F64(to.x - from.x), F64(to.y - from.y)) }

pub fn distance(a: Point, b: Point) -> F64 { F64(b.x - a.x).hypot(F64(b.y - a.y)) }

pub fn length(path: [Point]) -> F64 {
  var total = 0.0
  for i in 1..path.size { total += distance(path[i - 1], path[i]) }
  total
}

pub fn distance_to_path(point: Point, path: [Point]) -> F64 {
  var nearest = distance(point, path[0])
  for i in 1..path.size {
    (x, y) = offset(path[i - 1], point)
    (along_x, along_y) = offset(path[i - 1], path[i])
    if path[i - 1] == path[i] { continue }
    part = ((x * along_x + y * along_y) / (along_x * along_x + along_y * along_y)).clamp(0.0, 1.0)
    nearest = min(nearest, (x - part * along_x).hypot(y - part * along_y))
  }

  nearest
}

// Returns true if a place is in a piece or on its edge. The corners have to go counterclockwise.
pub fn covers(piece: Scenery, x: F64, y: F64) -> Bool {
  for i, from in piece.outline {
    to = piece.outline[(i + 1) % piece.outline.size]
    if F64(to.x - from.x) * (y - F64(from.y)) < F64(to.y - from.y) * (x - F64(from.x)) {
      return false
    }
  }

  true
}

// Feels a hair to each side of the path, all along it. Wherever there's scenery on both sides, it
// returns the lower-numbered of the pieces.
pub fn pieces_passed_through(pieces: [Scenery], path: [Point]) -> Set<Int> {
  var found = Set<Int>()
  for i in 1..path.size {
    (across, up) = (F64(path[i].x - path[i - 1].x), F64(path[i].y - path[i - 1].y))
    if path[i] == path[i - 1] { continue }
    for step in 0..400 {
      (part, hair) = ((F64(step) + 0.4142) / 400.0, 1e-9)
      (x, y) = (F64(path[i - 1].x) + across * part, F64(path[i - 1].y) + up * part)
      for left, piece in pieces {
        if not covers(piece, x - up * hair, y + across * hair) { continue }
        for right, other in pieces {
          if covers(other, x + up * hair, y - across * hair) { found.add(min(left, right)) }
        }
      }
    }
  }

  found
}
