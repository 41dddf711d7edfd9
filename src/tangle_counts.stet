// The terms in which it's proved that the records match the cables.

part of tangle

// Two strands, in either order.
pub data Pair { one: Strand, other: Strand }

spec fn Pair.is_of(self, a: Strand, b: Strand) -> Bool {
  (@one == a and @other == b) or (@one == b and @other == a)
}

// `stretch` would cross the other strand at `own`, if it were that cable from segment `first` on.
spec fn would_cross(
  paths: [Path],
  first: Int,
  stretch: [Point],
  own: Strand,
  other: Strand,
) -> Bool {
  if own.camera == other.camera or other.camera >= paths.size { return false }
  (at, path) = (own.segment - first, paths[other.camera])
  if not (0 <= at < stretch.size - 1 and other.segment < path.size - 1) { return false }
  if own.segment == 0 and other.segment == 0 and stretch[at] == path[0] { return false }

  near = Segment { from: stretch[at], to: stretch[at + 1] }
  far = Segment { from: path[other.segment], to: path[other.segment + 1] }
  if own.camera < other.camera { near.crosses(far) } else { far.crosses(near) }
}

spec fn Pair.is_met(self, paths: [Path], camera: Int, first: Int, stretch: [Point]) -> Bool {
  (@one.camera == camera and would_cross(paths, first, stretch, @one, @other))
    or (@other.camera == camera and would_cross(paths, first, stretch, @other, @one))
}

spec fn Pair.is_at(self, camera: Size, meeting: Meeting) -> Bool {
  @is_of(Strand { camera, segment: meeting.segment }, meeting.other)
}

spec fn Pair.times_met(self, camera: Size, found: [Meeting]) -> Int {
  found.count(meeting => @is_at(camera, meeting))
}

// The pair comes before this place in the search, which goes along the cable in hand.
spec fn Pair.is_before(
  self,
  camera: Int,
  segment: Int,
  other_camera: Int,
  other_segment: Int,
) -> Bool {
  (own, far) = if @one.camera == camera { (@one, @other) } else { (@other, @one) }
  own.segment < segment
    or (own.segment == segment
      and (far.camera < other_camera
        or (far.camera == other_camera and far.segment < other_segment)))
}
