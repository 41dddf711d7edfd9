// Sets and strikes one piece of scenery. It's for stagehands.stet to say when.

part of stage

// Whatever scenery is on the floor is due in this frame, and has the shape of its outline.
pub spec fn has_only_due_scenery(floor: Floor, pieces: [Scenery], frame: Frame) -> Bool {
  every solid in floor.solids {
    if solid.thing is :scenery(index) {
      index < pieces.size
        and pieces[index].is_due(frame)
        and Shape.of_outline(pieces[index].outline) == solid.shape
    }
  }
}

// No camera or cable has moved, and no crossing has changed.
pub spec fn Stage.changed_only_scenery(self, before: Stage) -> Bool {
  (@floor.width, @floor.depth) == (before.floor.width, before.floor.depth)
    and @rigs == before.rigs
    and identical(@tangle, before.tangle)
}

// Puts a piece of scenery on the floor. If a camera or a cable is in its place, nothing changes,
// and the result says which.
pub fn Stage.set(edit self, piece: Size, shape: Shape) -> Thing? {
  spec added = Solid { thing: :scenery(piece), shape }
  claim @changed_only_scenery(old self)
  claim every solid: Solid {
    @floor.solids.has(solid)
      == ((old @floor).solids.has(solid) or (result is none and solid == added))
  }

  for camera, rig in @rigs {
    if Sweep.standing(@position(camera), rig.radius).hits(shape.corners) { return :camera(camera) }
  }

  solid = Solid { thing: :scenery(piece), shape }
  for camera, path in @tangle.paths {
    if @floor.would_cover(solid, path) { return :cable(camera) }
  }

  @floor.set(piece, shape)
  none
}

// Takes a piece of scenery off the floor, if it's there. Every cable lies as it did.
pub fn Stage.strike(edit self, piece: Size) {
  claim @changed_only_scenery(old self)
  claim every solid: Solid {
    @floor.solids.has(solid) == ((old @floor).solids.has(solid) and solid.thing != :scenery(piece))
  }

  @floor.strike(piece)
}
