// The solid things on the studio floor, which cameras stop for and cables bend around.

import ./geometry { Length, Point, Segment, turn }
import ./shape { Shape }
import ./sweep { Sweep, are_apart, ends_apart, ends_off }

// Something on the floor. Cameras and scenery are numbered by their places in the plan, from 0, and
// a cable has its camera's number.
pub type Thing = camera(Size) | cable(Size) | scenery(Size) | wall

pub data Solid { thing: Thing, shape: Shape }

pub type Floor {
  pub readonly width: Length,
  pub readonly depth: Length,
  // Scenery comes first, in the plan's order, which decides what's named if there's a choice.
  pub readonly solids: List<Solid> = [],
}

pub fn Floor.new(width: Length, depth: Length) -> Floor { Floor { width, depth } }

pub spec fn Floor.has_pedestal(self, camera: Size, center: Point, radius: Length) -> Bool {
  any solid in @solids {
    solid.thing == :camera(camera) and solid.shape.is_pedestal(center, radius)
  }
}

// The round pedestal is inside the walls, and off all the scenery.
pub spec fn Floor.has_room(self, center: Point, radius: Length) -> Bool {
  radius <= center.x <= @width - radius
    and radius <= center.y <= @depth - radius
    and every solid in @solids {
      solid.thing is not :scenery(_)
        or Sweep.standing(center, radius).stays_off(solid.shape.corners)
    }
}

pub spec fn Floor.has_piece(self, piece: Size) -> Bool {
  any solid in @solids { solid.thing == :scenery(piece) }
}

// The floor has the same walls as before, and just the same scenery.
pub spec fn Floor.keeps_set(self, before: Floor) -> Bool {
  (@width, @depth) == (before.width, before.depth)
    and every solid in before.solids { solid.thing is not :scenery(_) or @solids.has(solid) }
    and every solid in @solids { solid.thing is not :scenery(_) or before.solids.has(solid) }
}

// Puts a camera's pedestal on the floor, or moves it if it's there already.
pub fn Floor.place(edit self, camera: Size, take shape: Shape) {
  claim @solids.has(Solid { thing: :camera(camera), shape: old shape })
  claim every solid in old @solids { solid.thing == :camera(camera) or @solids.has(solid) }
  claim every solid in @solids { solid.thing == :camera(camera) or (old @solids).has(solid) }

  thing = Thing.camera(camera)
  match @solids.find_where(solid => solid.thing == thing) {
    some(index) => @solids[index].shape = shape
    none => @solids.push(Solid { thing, shape })
  }
}

// Puts a piece of scenery among those that are on the floor.
pub fn Floor.set(edit self, piece: Size, take shape: Shape) {
  spec added = Solid { thing: :scenery(piece), shape: old shape }
  claim every solid: Solid {
    @solids.has(solid) == ((old @solids).has(solid) or solid == added)
  }

  next = @solids.partition_point(solid => solid.thing is :scenery(other) and other < piece)
  @solids.insert(next, Solid { thing: :scenery(piece), shape })
}

pub fn Floor.strike(edit self, piece: Size) {
  claim every solid: Solid {
    @solids.has(solid) == ((old @solids).has(solid) and solid.thing != :scenery(piece))
  }

  @solids.retain(solid => solid.thing != :scenery(piece))
}

// Returns the numbers of the pieces of scenery that are on the floor, in order.
pub fn Floor.pieces(self) -> List<Size> {
  claim every piece: Size { result.has(piece) == @has_piece(piece) }

  @solids.filter_map(solid => if solid.thing is :scenery(piece) { some(piece) } else { none })
}

// Returns true if the point is at least `margin` from every wall.
pub fn Floor.holds(self, point: Point, margin: Size) -> Bool {
  margin <= point.x <= @width - margin and margin <= point.y <= @depth - margin
}

// Returns a solid thing that overlaps `area`, other than this camera itself.
pub fn Floor.obstacle(self, camera: Size, area: [Point]) -> Thing? {
  @solids.first_where(solid => solid.obstructs(camera, area))?.thing
}

// A camera that has stayed off all that's solid has room wherever it ends inside the walls.
pub proof fn has_room_after(floor: Floor, camera: Size, sweep: Sweep) {
  require floor.holds(sweep.to, sweep.radius)
  require every solid in floor.solids {
    solid.thing == :camera(camera) or sweep.stays_off(solid.shape.corners)
  }

  claim floor.has_room(sweep.to, sweep.radius)

  prove every solid in floor.solids {
    if solid.thing is :scenery(_) {
      Sweep.standing(sweep.to, sweep.radius).stays_off(solid.shape.corners)
    }
  } by {
    ends_off(sweep, solid.shape.corners)
  }
}

// A camera that has stayed off all that's solid ends clear of another's round pedestal.
pub proof fn keeps_apart(
  floor: Floor,
  camera: Size,
  sweep: Sweep,
  other: Size,
  center: Point,
  radius: Length,
) {
  require other != camera and floor.has_pedestal(other, center, radius)
  require every solid in floor.solids {
    solid.thing == :camera(camera) or sweep.stays_off(solid.shape.corners)
  }

  claim are_apart(sweep.to, center, sweep.radius + radius)

  prove every solid in floor.solids {
    if solid.thing == :camera(other) and solid.shape.is_pedestal(center, radius) {
      are_apart(sweep.to, center, sweep.radius + radius)
    }
  } by {
    ends_apart(sweep, solid.shape, center, radius)
  }
}

fn Solid.obstructs(self, camera: Size, area: [Point]) -> Bool {
  @thing != :camera(camera) and @shape.overlaps(area)
}

// Returns a piece of scenery that a cable would pass through. That includes running along the seam
// between two pieces, and then it's the earlier of them.
pub fn Floor.scenery_on(self, path: [Point]) -> Thing? {
  for solid in @solids {
    if solid.thing is :scenery(_) and solid.shape.overlaps_path(path) { return solid.thing }
  }

  for i in 1..path.size {
    flanks = @flanks(Segment { from: path[i - 1], to: path[i] })
    for flank in flanks {
      if flanks.any(other => flank.faces(other)) { return flank.thing }
    }
  }

  none
}

// Returns true if a cable would pass through a piece that was set, or along a seam that it closed.
pub fn Floor.would_cover(self, piece: Solid, path: [Point]) -> Bool {
  if piece.shape.overlaps_path(path) { return true }
  for i in 1..path.size {
    segment = Segment { from: path[i - 1], to: path[i] }
    flank = piece.flank(segment) else continue
    if @flanks(segment).any(other => flank.faces(other)) { return true }
  }

  false
}

// Scenery that lies against one side of a segment, from `start` to `end` of its progress.
data Flank { thing: Thing, is_on_left: Bool, start: Int, end: Int }

fn Floor.flanks(self, segment: Segment) -> List<Flank> {
  @solids.filter_map(solid => solid.flank(segment))
}

fn Solid.flank(self, segment: Segment) -> Flank? {
  if @thing is not :scenery(_) { return none }
  side = try @shape.side_along(segment)
  (from, to) = (segment.progress(side.from), segment.progress(side.to))
  Flank {
    thing: @thing,
    is_on_left: from < to,  // A shape's corners go counterclockwise.
    start: max(min(from, to), 0),
    end: min(max(from, to), segment.progress(segment.to)),
  }
}

fn Flank.faces(self, other: Flank) -> Bool {
  @is_on_left != other.is_on_left and max(@start, other.start) < min(@end, other.end)
}

// Three points in a row on a cable. It turns at `corner`.
pub data Bend { from: Point, corner: Point, to: Point }

pub fn Bend.of(path: [Point], corner: Size) -> Bend {
  require 1 <= corner < path.size - 1

  Bend { from: path[corner - 1], corner: path[corner], to: path[corner + 1] }
}

// Returns the floor that the cable would sweep if this bend were straightened, counterclockwise.
pub fn Bend.area(self) -> [Point; 3] {
  if turn(@from, @corner, @to) >= 0 { [@from, @corner, @to] } else { [@to, @corner, @from] }
}

// Returns what a camera's cable is bent around, if something stops this bend from straightening at
// all.
pub fn Floor.snag(self, camera: Size, bend: Bend) -> Thing? {
  claim if result is some(:scenery(piece)) { @has_piece(piece) }

  @solids.first_where(solid => {
    solid.shape.corners.has(bend.corner) and solid.obstructs(camera, bend.area())
  })?.thing
}

// Returns the corners that a camera's cable catches on if the bend is pulled tight, in order.
pub fn Floor.corners_in_the_way(self, camera: Size, bend: Bend) -> List<Point> {
  area = bend.area()
  var inside = List<Point>()
  for solid in @solids {
    if solid.obstructs(camera, area) {
      inside.append(solid.shape.corners.filter(corner => is_in_triangle(area, corner)))
    }
  }

  if inside.is_empty() { return [] }

  // The tight cable and the straight line between its ends enclose all of those corners.
  var outline = Shape.around(inside + [bend.from, bend.to]).corners
  if turn(bend.from, bend.corner, bend.to) < 0 { outline.reverse() }
  outline.rotate_left(outline.find(bend.from) else panic("a bend's end is on the outline"))
  outline[1..outline.size - 1]
}

// A point on the edge counts.
fn is_in_triangle(triangle: [Point; 3], point: Point) -> Bool {
  [a, b, c] = triangle
  turn(a, b, point) >= 0 and turn(b, c, point) >= 0 and turn(c, a, point) >= 0
}
