// Rolls a camera, and brings its cable with it. See refusal.stet for what makes a refusal firm.

part of stage

// Rolls a camera straight to `to`, which is further along `leg`, and brings its cable with it. If
// it can't get all the way, nothing changes, and the result says why.
pub fn Stage.roll(edit self, camera: Size, leg: Segment, to: Point, frame: Frame) -> Refusal? {
  require camera < @rigs.size
  claim @follows(old self) and @tangle.moved_only(camera, old @tangle)
  claim only_laid_on_top(old @tangle.crossings, @tangle.crossings, camera, frame)
  claim if result is none { @position(camera) == to } else { identical(self, old self) }

  // **Pins.** The crossing that's blamed is one in which this cable lies under another right now.
  claim if result?.stop is some(:pinned(number)) { @tangle.is_underneath_at(camera, number) }

  // **Set and struck.** Only scenery that's on the floor stops it.
  claim if result?.stop is some(:blocked(:scenery(piece))) { @floor.has_piece(piece) }

  // **Right of way.** It never rolls onto another camera's cable, or into a camera, scenery or a
  // wall.
  spec radius = (old @rigs)[camera].radius
  spec sweep = Sweep { from: (old self).position(camera), to, radius }
  claim if result is none {
    every other, path in @tangle.paths { other == camera or sweep.stays_off_path(path) }
  }

  claim if result is none {
    every solid in @floor.solids {
      solid.thing == :camera(camera) or sweep.stays_off(solid.shape.corners)
    }
  }

  claim if result is none {
    radius <= to.x <= @floor.width - radius and radius <= to.y <= @floor.depth - radius
  }

  rig = @rigs[camera]
  stride = Stride { camera, sweep: Sweep { from: @position(camera), to, radius: rig.radius }, leg }
  if stride.obstacle(@floor, @tangle.paths) is some(obstacle) {
    return Refusal { stop: :blocked(obstacle.thing), is_firm: obstacle.is_firm }
  }

  prove every other, path in @tangle.paths {
    if other != camera { Segment { from: sweep.from, to }.misses(path) }
  } by {
    trail_misses_path(sweep, path)
  }

  pull = Pull { camera, floor: @floor, frame }
  var draft = @tangle.draft(@uncleared)
  pull.pay_out(edit draft, leg, to)
  if not pull.drag(edit draft, rig.cable_length) {
    pin = pin_to_blame(pull, draft, rig.cable_length)
    stop = if pin is some(number) { Stop.pinned(@uncleared[number]) } else { Stop.out_of_cable }
    return Refusal { stop, is_firm: needs_no_less_cable(pull, draft, leg.to) }
  }

  @check_clear_of_pedestals(camera, draft.paths[camera])

  // What the whole roll stayed off, the pedestal is off where it ends.
  prove every other, path in @tangle.paths {
    if other != camera { Sweep.standing(to, radius).stays_off_path(path) }
  } by {
    ends_off_path(sweep, path)
  }

  prove every other, neighbor in @rigs {
    if other != camera { are_apart(to, @position(other), radius + neighbor.radius) }
  } by {
    keeps_apart(@floor, camera, sweep, other, @position(other), neighbor.radius)
  }

  @tangle.adopt(draft, edit @uncleared, camera, frame)
  @floor.place(camera, Shape.of_pedestal(to, rig.radius))
  none
}

// A pin is to blame only if the cable would reach with the other cables lifted away.
fn pin_to_blame(pull: Pull, tangle: Tangle, length: Length) -> Size? {
  claim if result is some(number) { tangle.is_underneath_at(pull.camera, number) }

  pin = try tangle.pin(pull.camera)
  var alone = tangle.with_only(pull.camera)
  if pull.drag(edit alone, length) { pin } else { none }
}
