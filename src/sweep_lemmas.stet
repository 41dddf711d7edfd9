// What a roll that stays off things shows about where the pedestal ends.

part of sweep

// A pedestal that has stayed off a path all the way is off it where it ends.
pub proof fn ends_off_path(sweep: Sweep, path: [Point]) {
  require sweep.stays_off_path(path)
  claim Sweep.standing(sweep.to, sweep.radius).stays_off_path(path)

  prove every i in 1..path.size {
    Sweep.standing(sweep.to, sweep.radius).stays_off([path[i - 1], path[i]])
  } by {
    ends_off(sweep, [path[i - 1], path[i]])
  }
}

pub proof fn ends_off(sweep: Sweep, corners: [Point]) {
  require sweep.stays_off(corners)
  claim Sweep.standing(sweep.to, sweep.radius).stays_off(corners)
}

// A pedestal that has stayed off another's octagon ends clear of its circle.
pub proof fn ends_apart(sweep: Sweep, shape: Shape, center: Point, radius: Length) {
  require shape.is_pedestal(center, radius) and sweep.stays_off(shape.corners)
  claim are_apart(sweep.to, center, sweep.radius + radius)

  prove every direction: Direction {
    if sweep.is_parted(direction, shape.corners) {
      are_apart(sweep.to, center, sweep.radius + radius)
    }
  } by {
    spec (x, y) = (direction.x, direction.y)
    spec (dx, dy) = (center.x - sweep.to.x, center.y - sweep.to.y)
    spec extent = radius * max(x.abs(), y.abs()) + half_side(radius) * min(x.abs(), y.abs())
    spec facing = if x.abs() >= y.abs() {
      if x < 0 {
        if y < 0 { 1 } else { 0 }
      } else if y < 0 {
        4
      } else {
        5
      }
    } else if y < 0 {
      if x < 0 { 2 } else { 3 }
    } else if x < 0 {
      7
    } else {
      6
    }

    spec corner = shape.corners[facing]
    spec gap = x * corner.x
      + y * corner.y
      - max(x * sweep.from.x + y * sweep.from.y, x * sweep.to.x + y * sweep.to.y)
    prove x * corner.x + y * corner.y == x * center.x + y * center.y - extent
    octagon_holds_circle(radius, half_side(radius), max(x.abs(), y.abs()), min(x.abs(), y.abs()))
    gaps_add_up(gap, extent, sweep.radius, radius, x * x + y * y)
    no_further_than_distance(x, y, dx, dy, gap + extent, sweep.radius + radius)
  }
}

proof fn gaps_add_up(a: Int, b: Int, r: Int, s: Int, scale: Int) {
  require a >= 0 and b >= 0 and r >= 0 and s >= 0 and scale >= 0
  require a * a >= r * r * scale and b * b >= s * s * scale
  claim (a + b) * (a + b) >= (r + s) * (r + s) * scale

  product_grows(r * r * scale, s * s * scale, a * a, b * b)
  roots_keep_order(r * s * scale, a * b)
}

// This is the Cauchy-Schwarz inequality.
proof fn no_further_than_distance(x: Int, y: Int, dx: Int, dy: Int, gap: Int, length: Int) {
  require (x != 0 or y != 0) and 0 <= gap <= x * dx + y * dy
  require gap * gap >= length * length * (x * x + y * y)
  claim dx * dx + dy * dy >= length * length

  prove (x * dx + y * dy) * (x * dx + y * dy) >= gap * gap
  prove (x * dy - y * dx) * (x * dy - y * dx) >= 0
}

// The cable that's laid along a roll doesn't meet a path that the pedestal has stayed off.
pub proof fn trail_misses_path(sweep: Sweep, path: [Point]) {
  require sweep.stays_off_path(path)
  claim Segment { from: sweep.from, to: sweep.to }.misses(path)

  prove every i in 1..path.size {
    Segment { from: sweep.from, to: sweep.to }.is_apart_from(Segment {
      from: path[i - 1],
      to: path[i],
    })
  } by {
    trail_misses(sweep, Segment { from: path[i - 1], to: path[i] })
  }
}

proof fn trail_misses(sweep: Sweep, other: Segment) {
  require sweep.stays_off([other.from, other.to])

  spec trail = Segment { from: sweep.from, to: sweep.to }
  claim trail.is_apart_from(other)

  prove every direction: Direction {
    if sweep.is_parted(direction, [other.from, other.to]) { trail.is_apart_from(other) }
  } by {
    prove direction.x * direction.x + direction.y * direction.y >= 1
    prove sweep.radius * sweep.radius * (direction.x * direction.x + direction.y * direction.y) >= 1
    parted_segments_miss(trail, other, direction.x, direction.y)
  }
}
