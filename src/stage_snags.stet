// Finds what a cable is caught on.

part of stage

pub spec fn Stage.is_snagged_on(self, camera: Size, thing: Thing) -> Bool {
  path = @tangle.paths[camera].deduped()
  any corner in 1..path.size - 1 { snag_at(@floor, camera, path, corner) == thing }
}

spec fn snag_at(floor: Floor, camera: Size, path: [Point], corner: Int) -> Thing? {
  floor.snag(camera, Bend { from: path[corner - 1], corner: path[corner], to: path[corner + 1] })
}

// Returns what a camera's cable is bent around, once for each corner.
pub fn Stage.snags(self, camera: Size) -> List<Thing> {
  claim every thing: Thing { result.has(thing) == @is_snagged_on(camera, thing) }

  // A loop that has been pulled in leaves its point twice in a row, which would hide a bend there.
  var path = copy @tangle.paths[camera], things = List<Thing>()
  path.dedup()
  for corner in 1..path.size - 1 {
    invariant every thing: Thing {
      things.has(thing) == any done in 1..min(corner, path.size - 1) {
        snag_at(@floor, camera, path, done) == thing
      }
    }

    if @floor.snag(camera, Bend.of(path, corner)) is some(thing) { things.push(thing) }
  }

  things
}
