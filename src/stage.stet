// The cameras and their cables on the floor. Every roll of a camera, every pull by an assistant and
// every change of scenery goes through here.

import ./drag { Pull, fits }
import ./floor { Bend, Floor, Solid, Thing, has_room_after, keeps_apart }
import ./geometry {
  Length, Point, Segment, laid_micrometers, micrometers_per_millimeter, path_micrometers,
}
import ./plan { BadPlan, Camera, Clash, Frame, Plan, Scenery }
import ./shape { Shape }
import ./sweep { Sweep, are_apart, ends_off_path, trail_misses_path }
import ./tangle { Path, Tangle, keeps_order, only_laid_on_top }

// Pins may hold back this many millimeters of a tended cable without a warning.
const harmless_slack = 250

pub data Rig { radius: Length, cable_length: Length }

// A camera is at the end of its cable, so the tangle has its position.
pub type Stage {
  pub readonly rigs: List<Rig>,
  pub readonly floor: Floor,
  pub readonly tangle: Tangle,
  standing: List<Size>,  // The numbers of the crossings that haven't cleared.
}
  claim @tangle.paths.size == @rigs.size
  claim @tangle.has_standing(@standing)
  // **Reach.** There's never more cable on the floor than a camera has.
  claim every camera, rig in @rigs {
    laid_micrometers(@tangle.paths[camera]) <= rig.cable_length * 1000
  }
  // **Right of way.** No camera stands on another's cable, whichever of the two moved last.
  claim every camera, rig in @rigs {
    every other, path in @tangle.paths {
      other == camera or Sweep.standing(@tangle.end(camera), rig.radius).stays_off_path(path)
    }
  }
  claim every camera, rig in @rigs {
    @floor.has_pedestal(camera, @tangle.end(camera), rig.radius)
      and @floor.has_room(@tangle.end(camera), rig.radius)
  }
  // **Elbow room.** No two round pedestals overlap.
  claim every camera, rig in @rigs {
    every other, neighbor in @rigs {
      other == camera
        or are_apart(@tangle.end(camera), @tangle.end(other), rig.radius + neighbor.radius)
    }
  }

// The floor has the plan's size, and each camera has the radius, cable and outlet that it gives.
pub spec fn Stage.is_rigged_for(self, plan: Plan) -> Bool {
  (@floor.width, @floor.depth) == (plan.width, plan.depth)
    and @rigs.size == plan.cameras.size
    and every index, camera in plan.cameras {
      @rigs[index] == Rig { radius: camera.radius, cable_length: camera.cable.length }
        and @tangle.paths[index][0] == camera.cable.outlet
    }
}

// Whatever scenery is on the floor is due in this frame, and has the shape of its outline.
pub spec fn has_only_due_scenery(floor: Floor, pieces: [Scenery], frame: Frame) -> Bool {
  every solid in floor.solids {
    if solid.thing is :scenery(index) {
      index < pieces.size
        and pieces[index].is_due(frame)
        and Shape.of_outline(pieces[index].outline) == solid.shape
    }
  }
}

// The floor has just the scenery that's due in frame 0.
pub spec fn has_opening_scenery(floor: Floor, pieces: [Scenery]) -> Bool {
  has_only_due_scenery(floor, pieces, 0)
    and every index, piece in pieces { not piece.is_due(0) or floor.has_piece(index) }
}

// The walls, the scenery, the cameras and their outlets are the same, and no crossing has been
// turned over.
pub spec fn Stage.follows(self, before: Stage) -> Bool {
  @floor.keeps_set(before.floor)
    and @rigs == before.rigs
    and keeps_order(before.tangle.crossings, @tangle.crossings)
    and every camera in 0..@rigs.size { @tangle.paths[camera][0] == before.tangle.paths[camera][0] }
}

// Sets everything where the plan starts it.
pub fn Stage.new(plan: Plan) -> Stage fails BadPlan {
  claim if succeeds {
    result.is_rigged_for(plan) and has_opening_scenery(result.floor, plan.scenery)
  }

  claim if succeeds {
    every index, camera in plan.cameras { result.position(index) == camera.position }
  }

  var floor = Floor.new(plan.width, plan.depth)
  for index, scenery in plan.scenery {
    invariant has_opening_scenery(floor, plan.scenery[..index])

    shape = Shape.of_outline(scenery.outline) else fail :scenery_not_convex(index)
    if scenery.struck is some(struck) and struck < scenery.set { fail :scenery_backward(index) }
    if scenery.is_due(0) { floor.set(index, shape) }
  }

  place_pedestals(edit floor, plan.cameras)

  pedestals = plan.cameras.map(camera => Sweep.standing(camera.position, camera.radius))
  var paths = List<Path>()
  for index, camera in plan.cameras {
    invariant every i in 0..index {
      paths[i][0] == plan.cameras[i].cable.outlet
        and paths[i].last() == plan.cameras[i].position
        and is_under_none(pedestals, i, paths[i])
        and laid_micrometers(paths[i]) <= plan.cameras[i].cable.length * 1000
    }

    path = starting_path(camera)
    if cable_obstacle(floor, pedestals, index, path) is some(other) {
      fail :cable_obstructed(Clash { camera: index, other })
    }

    if not fits(path, camera.cable.length) { fail :cable_too_short(index) }
    paths.push(path)
  }

  tangle = Tangle.new(paths, plan.cameras.map(camera => camera.cable.layer))
  Stage {
    rigs: plan.cameras.map(camera => Rig {
      radius: camera.radius,
      cable_length: camera.cable.length,
    }),
    floor,
    standing: List.filled_by(tangle.crossings.size, number => number),
    tangle,
  }
}

fn place_pedestals(edit floor: Floor, cameras: [Camera]) fails BadPlan {
  claim floor.keeps_set(old floor)
  claim if succeeds { are_placed(floor, cameras) }

  for index, camera in cameras {
    invariant are_placed(floor, cameras[..index])

    pedestal = Sweep.standing(camera.position, camera.radius)
    if floor.obstacle_to(index, pedestal) is some(other) {
      fail :camera_obstructed(Clash { camera: index, other })
    }

    prove every other in 0..index {
      are_apart(camera.position, cameras[other].position, camera.radius + cameras[other].radius)
    } by {
      keeps_apart(floor, index, pedestal, other, cameras[other].position, cameras[other].radius)
    }

    floor.place(:camera(index), Shape.of_pedestal(camera.position, camera.radius))
  }
}

spec fn are_placed(floor: Floor, cameras: [Camera]) -> Bool {
  every index, camera in cameras {
    floor.has_pedestal(index, camera.position, camera.radius)
      and floor.has_room(camera.position, camera.radius)
      and every other in 0..index {
        are_apart(camera.position, cameras[other].position, camera.radius + cameras[other].radius)
      }
  }
}

fn starting_path(camera: Camera) -> Path {
  claim result[0] == camera.cable.outlet and result.last() == camera.position

  var path = [camera.cable.outlet] + camera.cable.route + [camera.position]
  path.dedup()
  path
}

fn cable_obstacle(floor: Floor, pedestals: [Sweep], camera: Size, path: [Point]) -> Thing? {
  claim if result is none { is_under_none(pedestals, camera, path) }

  if not path.all(point => floor.holds(point, 0)) { return :wall }
  if floor.scenery_on(path) is some(piece) { return piece }
  for other, pedestal in pedestals {
    if other != camera and pedestal.hits_path(path) { return :camera(other) }
  }

  none
}

spec fn is_under_none(pedestals: [Sweep], camera: Int, path: [Point]) -> Bool {
  every other, pedestal in pedestals { other == camera or pedestal.stays_off_path(path) }
}

pub fn Stage.position(self, camera: Size) -> Point {
  require camera < @rigs.size

  @tangle.end(camera)
}

// Returns the micrometers of a camera's cable that are on the floor.
pub fn Stage.laid(self, camera: Size) -> Int { path_micrometers(@tangle.paths[camera]) }

// Returns the whole millimeters of a camera's cable that aren't on the floor.
pub fn Stage.coiled(self, camera: Size) -> Int {
  @rigs[camera].cable_length - @laid(camera).ceil_div(micrometers_per_millimeter)
}

pub spec fn Stage.is_snagged_on(self, camera: Size, thing: Thing) -> Bool {
  path = @tangle.paths[camera].deduped()
  any corner in 1..path.size - 1 { snag_at(@floor, camera, path, corner) == thing }
}

spec fn snag_at(floor: Floor, camera: Size, path: [Point], corner: Int) -> Thing? {
  floor.snag(camera, Bend { from: path[corner - 1], corner: path[corner], to: path[corner + 1] })
}

// Returns what a camera's cable is bent around, once for each corner.
pub fn Stage.snags(self, camera: Size) -> List<Thing> {
  claim every thing: Thing { result.has(thing) == @is_snagged_on(camera, thing) }

  // A loop that has been pulled in leaves its point twice in a row, which would hide a bend there.
  var path = copy @tangle.paths[camera], things = List<Thing>()
  path.dedup()
  for corner in 1..path.size - 1 {
    invariant every thing: Thing {
      things.has(thing) == any done in 1..min(corner, path.size - 1) {
        snag_at(@floor, camera, path, done) == thing
      }
    }

    if @floor.snag(camera, Bend.of(path, corner)) is some(thing) { things.push(thing) }
  }

  things
}

// Why a camera can't roll any further.
pub type Stop =
  | blocked(Thing)
  | out_of_cable
  | pinned(Size)  // The cable would reach, but for the crossing with this number.

// Why a roll to one point was refused. It's firm if the same thing would hold the camera back on
// the rest of its leg. Otherwise the point may just have been rounded the wrong way.
pub data Refusal { stop: Stop, is_firm: Bool }

// Rolls a camera straight to `to`, which is further along `leg`, and brings its cable with it. If
// it can't get all the way, nothing changes, and the result says why.
pub fn Stage.roll(edit self, camera: Size, leg: Segment, to: Point, frame: Frame) -> Refusal? {
  require camera < @rigs.size
  claim @follows(old self) and @tangle.moved_only(camera, old @tangle)
  claim only_laid_on_top(old @tangle.crossings, @tangle.crossings, camera, frame)
  claim if result is none { @position(camera) == to } else { identical(self, old self) }

  // **Pins.** The crossing that's blamed is one in which this cable lies under another right now.
  claim if result?.stop is some(:pinned(number)) { @tangle.is_underneath_at(camera, number) }

  // **Set and struck.** Only scenery that's on the floor stops it.
  claim if result?.stop is some(:blocked(:scenery(piece))) { @floor.has_piece(piece) }

  // **Right of way.** It never rolls onto another camera's cable, or into a camera, scenery or a
  // wall.
  spec radius = (old @rigs)[camera].radius
  spec sweep = Sweep { from: (old self).position(camera), to, radius }
  claim if result is none {
    every other, path in @tangle.paths { other == camera or sweep.stays_off_path(path) }
  }

  claim if result is none {
    every solid in @floor.solids {
      solid.thing == :camera(camera) or sweep.stays_off(solid.shape.corners)
    }
  }

  claim if result is none {
    radius <= to.x <= @floor.width - radius and radius <= to.y <= @floor.depth - radius
  }

  if @obstacle_on_way(camera, leg, to) is some(refusal) { return refusal }

  prove every other, path in @tangle.paths {
    if other != camera { Segment { from: sweep.from, to }.misses(path) }
  } by {
    trail_misses_path(sweep, path)
  }

  rig = @rigs[camera]
  pull = Pull { camera, floor: @floor, frame }
  var draft = @tangle.draft(@standing)
  pull.pay_out(edit draft, leg, to)
  if not pull.drag(edit draft, rig.cable_length) {
    pin = pin_to_blame(pull, draft, rig.cable_length)
    stop = if pin is some(number) { Stop.pinned(@standing[number]) } else { Stop.out_of_cable }
    return Refusal { stop, is_firm: pull.is_no_nearer(draft, leg.to) }
  }

  @check_clear_of_pedestals(camera, draft.paths[camera])

  // What the whole roll stayed off, the pedestal is off where it ends.
  prove every other, path in @tangle.paths {
    if other != camera { Sweep.standing(to, radius).stays_off_path(path) }
  } by {
    ends_off_path(sweep, path)
  }

  prove @floor.has_room(to, radius) by { has_room_after(@floor, camera, sweep) }
  prove every other, neighbor in @rigs {
    if other != camera { are_apart(to, @position(other), radius + neighbor.radius) }
  } by {
    keeps_apart(@floor, camera, sweep, other, @position(other), neighbor.radius)
  }

  @tangle.adopt(draft, edit @standing, camera, frame)
  @floor.place(:camera(camera), Shape.of_pedestal(to, rig.radius))
  none
}

// Only this camera's cable has been dragged, in this frame, between the same two ends. There's no
// more of it on the floor than there was.
pub spec fn Stage.has_taken_in(self, before: Stage, camera: Size, frame: Int) -> Bool {
  camera < @rigs.size
    and @follows(before)
    and @tangle.moved_only(camera, before.tangle)
    and @position(camera) == before.position(camera)
    and laid_micrometers(@tangle.paths[camera]) <= laid_micrometers(before.tangle.paths[camera])
    and only_laid_on_top(before.tangle.crossings, @tangle.crossings, camera, frame)
}

// Pulls a camera's cable into its coil, until no more than `aim` micrometers are on the floor or
// it's held fast. Returns true if the cable has changed.
pub fn Stage.take_in(edit self, camera: Size, aim: Int, frame: Frame) -> Bool {
  require camera < @rigs.size
  claim @has_taken_in(old self, camera, frame)
  claim result or identical(self, old self)

  var draft = @tangle.draft(@standing)
  _ = Pull { camera, floor: @floor, frame }.drag_to(edit draft, aim)
  if draft.paths[camera] == @tangle.paths[camera] { return false }

  @check_clear_of_pedestals(camera, draft.paths[camera])
  @tangle.adopt(draft, edit @standing, camera, frame)
  true
}

// No camera or cable has moved, and no crossing has changed.
pub spec fn Stage.changed_only_scenery(self, before: Stage) -> Bool {
  (@floor.width, @floor.depth) == (before.floor.width, before.floor.depth)
    and @rigs == before.rigs
    and identical(@tangle, before.tangle)
}

// Puts a piece of scenery on the floor. If a camera or a cable is in its place, nothing changes,
// and the result says which.
pub fn Stage.set(edit self, piece: Size, shape: Shape) -> Thing? {
  spec added = Solid { thing: :scenery(piece), shape }
  claim @changed_only_scenery(old self)
  claim every solid: Solid {
    @floor.solids.has(solid)
      == ((old @floor).solids.has(solid) or (result is none and solid == added))
  }

  for camera, rig in @rigs {
    if Sweep.standing(@position(camera), rig.radius).hits(shape.corners) { return :camera(camera) }
  }

  solid = Solid { thing: :scenery(piece), shape }
  for camera, path in @tangle.paths {
    if @floor.would_cover(solid, path) { return :cable(camera) }
  }

  @floor.set(piece, shape)
  none
}

// Takes a piece of scenery off the floor, if it's there. Every cable lies as it did.
pub fn Stage.strike(edit self, piece: Size) {
  claim @changed_only_scenery(old self)
  claim every solid: Solid {
    @floor.solids.has(solid) == ((old @floor).solids.has(solid) and solid.thing != :scenery(piece))
  }

  @floor.strike(piece)
}

// Looks at all the floor that the pedestal would sweep, so no speed can carry it over anything. It
// names the first thing that's really on the route, or else the first that's in the way at all.
fn Stage.obstacle_on_way(self, camera: Size, leg: Segment, to: Point) -> Refusal? {
  spec way = Sweep { from: @position(camera), to, radius: @rigs[camera].radius }
  claim if result is some(refusal) { refusal.stop is :blocked(_) }
  claim if result?.stop is some(:blocked(:scenery(piece))) { @floor.has_piece(piece) }
  claim if result is none {
    @floor.holds(to, way.radius)
      and (every solid in @floor.solids {
        solid.thing == :camera(camera) or way.stays_off(solid.shape.corners)
      })
      and every other, path in @tangle.paths { other == camera or way.stays_off_path(path) }
  }

  sweep = Sweep { from: @position(camera), to, radius: @rigs[camera].radius }
  if not @floor.holds(to, sweep.radius) {
    return Refusal { stop: :blocked(:wall), is_firm: not @floor.holds(leg.to, sweep.radius) }
  }

  var grazed: Thing? = none
  for done, solid in @floor.solids {
    invariant grazed is not none or every earlier in @floor.solids[..done] {
      earlier.thing == :camera(camera) or sweep.stays_off(earlier.shape.corners)
    }

    if solid.thing == :camera(camera) or not sweep.hits(solid.shape.corners) { continue }
    if is_on_route(solid.shape.corners, leg, sweep) {
      return Refusal { stop: :blocked(solid.thing), is_firm: true }
    }

    grazed = grazed else solid.thing
  }

  spec has_grazed_solid = grazed is not none
  for other, path in @tangle.paths {
    invariant grazed is not none
      or (not has_grazed_solid and every earlier in 0..other {
        earlier == camera or sweep.stays_off_path(@tangle.paths[earlier])
      })

    if other == camera { continue }
    spec had_grazed = grazed is not none
    for i in 1..path.size {
      invariant grazed is not none or (not had_grazed and sweep.stays_off_path(path[..i]))

      ends = [path[i - 1], path[i]]
      if not sweep.hits(ends) { continue }
      if is_on_route(ends, leg, sweep) {
        return Refusal { stop: :blocked(:cable(other)), is_firm: true }
      }

      grazed = grazed else :cable(other)
    }
  }

  Refusal { stop: :blocked(try grazed), is_firm: false }
}

// Returns true if a convex shape is on the leg as that's drawn, and is also between the camera and
// the leg's end. That leaves out what was put against a camera while it stood a little off the leg,
// if the camera is rolling away from it.
fn is_on_route(corners: [Point], leg: Segment, sweep: Sweep) -> Bool {
  Sweep { ..sweep, from: leg.from, to: leg.to }.hits(corners)
    and Sweep { ..sweep, to: leg.to }.hits(corners)
}

// A drag bends the cable around every pedestal. That geometry isn't proved, so its answer is
// checked.
fn Stage.check_clear_of_pedestals(self, camera: Size, path: [Point]) {
  claim every other, rig in @rigs {
    other == camera or Sweep.standing(@position(other), rig.radius).stays_off_path(path)
  }

  for other, rig in @rigs {
    if other != camera and Sweep.standing(@position(other), rig.radius).hits_path(path) {
      panic("a cable was dragged under a pedestal")
    }
  }
}

// A pin is to blame only if the cable would reach with the other cables lifted away.
fn pin_to_blame(pull: Pull, tangle: Tangle, length: Length) -> Size? {
  claim if result is some(number) { tangle.is_underneath_at(pull.camera, number) }

  pin = try tangle.pin(pull.camera)
  var alone = tangle.with_only(pull.camera)
  if pull.drag(edit alone, length) { pin } else { none }
}

// Returns the number of the pin nearest a camera, if its cable's pins trap too much slack.
pub fn Stage.slack_trap(self, camera: Size) -> Size? {
  require camera < @rigs.size
  claim if result is some(number) { @tangle.is_underneath_at(camera, number) }

  var draft = @tangle.draft(@standing)
  pin = try draft.pin(camera)
  pull = Pull { camera, floor: @floor, frame: 0 }
  _ = pull.drag_to(edit draft, 0)

  // The cable goes tight along the same line from here as from where it lies. It only has to be
  // pulled until it has given more than what's harmless.
  var alone = draft.with_only(camera)
  harmless = path_micrometers(draft.paths[camera]) - harmless_slack * micrometers_per_millimeter
  if pull.drag_to(edit alone, harmless - 1) { @standing[pin] } else { none }
}
