// Why a roll is refused, and what makes that firm.
//
// A camera goes along each straight leg of its route in strides, and a stride's end is rounded to
// whole millimeters. So a stride may be refused just for how it was rounded, and then the operator
// tries other points nearby. A refusal is firm if that would be no use, because the rest of the leg
// is held up too. That's so in these cases:
// - A wall is in the way, and the leg ends too near a wall.
// - Scenery, a camera or a cable is in the way, and is really on the route.
// - The camera's own cable is tight or pinned, and the leg's end would need no less of it.

import ./drag { Pull }
import ./floor { Floor, Solid, Thing, has_room_after }
import ./geometry { Length, Point, Segment }
import ./sweep { Sweep }
import ./tangle { Path, Tangle }

// Why a camera can't roll any further.
pub type Stop =
  | blocked(Thing)
  | out_of_cable
  | pinned(Size)  // The cable would reach, but for the crossing with this number.

pub data Refusal { stop: Stop, is_firm: Bool }

// One straight roll of a camera, from where it stands to a point that's further along `leg`.
pub data Stride { camera: Size, sweep: Sweep, leg: Segment }

// Returns a stride that goes nowhere, and so covers just the floor under the pedestal.
pub fn Stride.in_place(camera: Size, center: Point, radius: Length) -> Stride {
  Stride {
    camera,
    sweep: Sweep.standing(center, radius),
    leg: Segment { from: center, to: center },
  }
}

// Something that a stride would go into.
pub data Obstacle { thing: Thing, is_firm: Bool }

// Returns the wall that the stride would go into. Failing that, it returns the first firm obstacle,
// or else the first of any. It looks at all the floor that the pedestal would sweep, so no speed
// can carry that over anything.
pub fn Stride.obstacle(self, floor: Floor, cables: [Path]) -> Obstacle? {
  claim if result?.thing is some(:scenery(piece)) { floor.has_piece(piece) }
  claim if result is none {
    floor.has_room(@sweep.to, @sweep.radius)
      and @stays_off_solids(floor.solids)
      and @stays_off_cables(cables)
  }

  if not floor.holds(@sweep.to, @sweep.radius) {
    return Obstacle { thing: :wall, is_firm: not floor.holds(@leg.to, @sweep.radius) }
  }

  // One pass finds both what's firm and what's only grazed. A blocked camera asks in every frame,
  // and a second pass made that up to 70% slower among 500 chairs.
  var grazed: Thing? = none
  for done, solid in floor.solids {
    invariant grazed is not none or @stays_off_solids(floor.solids[..done])

    if solid.thing == :camera(@camera) or not @sweep.hits(solid.shape.corners) { continue }
    if @judge_hit(solid.thing, solid.shape.corners, edit grazed) is some(firm) { return firm }
  }

  for other, path in cables {
    invariant grazed is not none
      or (@stays_off_solids(floor.solids) and @stays_off_cables(cables[..other]))

    if other == @camera { continue }
    spec had_grazed = grazed is not none
    for i in 1..path.size {
      invariant grazed is not none or (not had_grazed and @sweep.stays_off_path(path[..i]))

      ends = [path[i - 1], path[i]]
      if not @sweep.hits(ends) { continue }
      if @judge_hit(:cable(other), ends, edit grazed) is some(firm) { return firm }
    }
  }

  if grazed is some(thing) { return Obstacle { thing, is_firm: false } }
  proof has_room_after(floor, @camera, @sweep)
  none
}

pub spec fn Stride.stays_off_solids(self, solids: [Solid]) -> Bool {
  every solid in solids {
    solid.thing == :camera(@camera) or @sweep.stays_off(solid.shape.corners)
  }
}

pub spec fn Stride.stays_off_cables(self, cables: [Path]) -> Bool {
  every other, path in cables { other == @camera or @sweep.stays_off_path(path) }
}

// Takes a thing that the stride would go into, and returns it if it's firm. Otherwise it's only
// grazed, and the first such thing is kept.
fn Stride.judge_hit(self, thing: Thing, corners: [Point], edit grazed: Thing?) -> Obstacle? {
  if @is_on_route(corners) { return Obstacle { thing, is_firm: true } }
  grazed = grazed else thing
  none
}

// Returns true if a convex shape is on the leg as that's drawn, and is also between the camera and
// the leg's end. That leaves out what was put against a camera while it stood a little off the leg,
// if the camera is rolling away from it.
fn Stride.is_on_route(self, corners: [Point]) -> Bool {
  Sweep { ..@sweep, from: @leg.from, to: @leg.to }.hits(corners)
    and Sweep { ..@sweep, to: @leg.to }.hits(corners)
}

// Returns true if a cable that has gone tight would need no less to get to `end`. The length that
// it needs only curves upward along a straight way, so it's enough to see that the way sets off
// outward from whatever holds the cable. That's its last bend, and may be a pin too.
pub fn needs_no_less_cable(pull: Pull, tight: Tangle, end: Point) -> Bool {
  (path, tip) = (tight.paths[pull.camera], tight.end(pull.camera))
  if not leads_outward(path[path.size - 2], tip, end) { return false }
  held_at = pull.pinned_anchor(tight) else return true
  leads_outward(held_at, tip, end)
}

// Returns true if the way from `from` to `to` never comes nearer to the anchor.
fn leads_outward(anchor: Point, from: Point, to: Point) -> Bool {
  Segment { from, to }.progress(anchor) <= 0
}
