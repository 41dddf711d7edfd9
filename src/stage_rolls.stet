// Rolls a camera, and brings its cable with it.

part of stage

// Why a camera can't roll any further.
pub type Stop =
  | blocked(Thing)
  | out_of_cable
  | pinned(Size)  // The cable would reach, but for the crossing with this number.

// Why a roll to one point was refused. It's firm if the same thing would hold the camera back on
// the rest of its leg. Otherwise the point may just have been rounded the wrong way.
pub data Refusal { stop: Stop, is_firm: Bool }

// Rolls a camera straight to `to`, which is further along `leg`, and brings its cable with it. If
// it can't get all the way, nothing changes, and the result says why.
pub fn Stage.roll(edit self, camera: Size, leg: Segment, to: Point, frame: Frame) -> Refusal? {
  require camera < @rigs.size
  claim @follows(old self) and @tangle.moved_only(camera, old @tangle)
  claim only_laid_on_top(old @tangle.crossings, @tangle.crossings, camera, frame)
  claim if result is none { @position(camera) == to } else { identical(self, old self) }

  // **Pins.** The crossing that's blamed is one in which this cable lies under another right now.
  claim if result?.stop is some(:pinned(number)) { @tangle.is_underneath_at(camera, number) }

  // **Set and struck.** Only scenery that's on the floor stops it.
  claim if result?.stop is some(:blocked(:scenery(piece))) { @floor.has_piece(piece) }

  // **Right of way.** It never rolls onto another camera's cable, or into a camera, scenery or a
  // wall.
  spec radius = (old @rigs)[camera].radius
  spec sweep = Sweep { from: (old self).position(camera), to, radius }
  claim if result is none {
    every other, path in @tangle.paths { other == camera or sweep.stays_off_path(path) }
  }

  claim if result is none {
    every solid in @floor.solids {
      solid.thing == :camera(camera) or sweep.stays_off(solid.shape.corners)
    }
  }

  claim if result is none {
    radius <= to.x <= @floor.width - radius and radius <= to.y <= @floor.depth - radius
  }

  if @obstacle_on_way(camera, leg, to) is some(refusal) { return refusal }

  prove every other, path in @tangle.paths {
    if other != camera { Segment { from: sweep.from, to }.misses(path) }
  } by {
    trail_misses_path(sweep, path)
  }

  rig = @rigs[camera]
  pull = Pull { camera, floor: @floor, frame }
  var draft = @tangle.draft(@standing)
  pull.pay_out(edit draft, leg, to)
  if not pull.drag(edit draft, rig.cable_length) {
    pin = pin_to_blame(pull, draft, rig.cable_length)
    stop = if pin is some(number) { Stop.pinned(@standing[number]) } else { Stop.out_of_cable }
    return Refusal { stop, is_firm: pull.is_no_nearer(draft, leg.to) }
  }

  @check_clear_of_pedestals(camera, draft.paths[camera])

  // What the whole roll stayed off, the pedestal is off where it ends.
  prove every other, path in @tangle.paths {
    if other != camera { Sweep.standing(to, radius).stays_off_path(path) }
  } by {
    ends_off_path(sweep, path)
  }

  prove @floor.has_room(to, radius) by { has_room_after(@floor, camera, sweep) }
  prove every other, neighbor in @rigs {
    if other != camera { are_apart(to, @position(other), radius + neighbor.radius) }
  } by {
    keeps_apart(@floor, camera, sweep, other, @position(other), neighbor.radius)
  }

  @tangle.adopt(draft, edit @standing, camera, frame)
  @floor.place(:camera(camera), Shape.of_pedestal(to, rig.radius))
  none
}

// Looks at all the floor that the pedestal would sweep, so no speed can carry it over anything. It
// names the first thing that's really on the route, or else the first that's in the way at all.
fn Stage.obstacle_on_way(self, camera: Size, leg: Segment, to: Point) -> Refusal? {
  spec way = Sweep { from: @position(camera), to, radius: @rigs[camera].radius }
  claim if result is some(refusal) { refusal.stop is :blocked(_) }
  claim if result?.stop is some(:blocked(:scenery(piece))) { @floor.has_piece(piece) }
  claim if result is none {
    @floor.holds(to, way.radius)
      and (every solid in @floor.solids {
        solid.thing == :camera(camera) or way.stays_off(solid.shape.corners)
      })
      and every other, path in @tangle.paths { other == camera or way.stays_off_path(path) }
  }

  sweep = Sweep { from: @position(camera), to, radius: @rigs[camera].radius }
  if not @floor.holds(to, sweep.radius) {
    return Refusal { stop: :blocked(:wall), is_firm: not @floor.holds(leg.to, sweep.radius) }
  }

  var grazed: Thing? = none
  for done, solid in @floor.solids {
    invariant grazed is not none or every earlier in @floor.solids[..done] {
      earlier.thing == :camera(camera) or sweep.stays_off(earlier.shape.corners)
    }

    if solid.thing == :camera(camera) or not sweep.hits(solid.shape.corners) { continue }
    if is_on_route(solid.shape.corners, leg, sweep) {
      return Refusal { stop: :blocked(solid.thing), is_firm: true }
    }

    grazed = grazed else solid.thing
  }

  spec has_grazed_solid = grazed is not none
  for other, path in @tangle.paths {
    invariant grazed is not none
      or (not has_grazed_solid and every earlier in 0..other {
        earlier == camera or sweep.stays_off_path(@tangle.paths[earlier])
      })

    if other == camera { continue }
    spec had_grazed = grazed is not none
    for i in 1..path.size {
      invariant grazed is not none or (not had_grazed and sweep.stays_off_path(path[..i]))

      ends = [path[i - 1], path[i]]
      if not sweep.hits(ends) { continue }
      if is_on_route(ends, leg, sweep) {
        return Refusal { stop: :blocked(:cable(other)), is_firm: true }
      }

      grazed = grazed else :cable(other)
    }
  }

  Refusal { stop: :blocked(try grazed), is_firm: false }
}

// Returns true if a convex shape is on the leg as that's drawn, and is also between the camera and
// the leg's end. That leaves out what was put against a camera while it stood a little off the leg,
// if the camera is rolling away from it.
fn is_on_route(corners: [Point], leg: Segment, sweep: Sweep) -> Bool {
  Sweep { ..sweep, from: leg.from, to: leg.to }.hits(corners)
    and Sweep { ..sweep, to: leg.to }.hits(corners)
}

// A pin is to blame only if the cable would reach with the other cables lifted away.
fn pin_to_blame(pull: Pull, tangle: Tangle, length: Length) -> Size? {
  claim if result is some(number) { tangle.is_underneath_at(pull.camera, number) }

  pin = try tangle.pin(pull.camera)
  var alone = tangle.with_only(pull.camera)
  if pull.drag(edit alone, length) { pin } else { none }
}
