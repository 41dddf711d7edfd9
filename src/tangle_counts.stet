// The terms in which it's proved that the records match the cables. For each pair of strands, the
// proof counts the records that join them.

part of tangle

// A strand that may not exist.
pub spec data AnyStrand { camera: Int, segment: Int }

// Two strands, in either order.
pub spec data Pair { one: AnyStrand, other: AnyStrand }

spec fn Pair.is_of(self, camera: Int, segment: Int, strand: Strand) -> Bool {
  a = AnyStrand { camera, segment }
  b = AnyStrand { camera: strand.camera, segment: strand.segment }
  (@one == a and @other == b) or (@one == b and @other == a)
}

spec fn Pair.is_joined_by(self, crossing: Crossing) -> Bool {
  crossing.cleared is none and @is_of(crossing.upper.camera, crossing.upper.segment, crossing.lower)
}

// Returns how many of the crossings that haven't cleared name these two strands.
pub spec fn Pair.records(self, crossings: [Crossing]) -> Int {
  crossings.count(crossing => @is_joined_by(crossing))
}

// The strands are of two different cables, and cross on the floor.
pub spec fn Pair.is_crossed(self, paths: [Path]) -> Bool {
  0 <= @one.camera < paths.size and would_cross(paths, 0, paths[@one.camera], @one, @other)
}

// `stretch` would cross the other strand at `own`, if it were that cable from segment `first` on.
spec fn would_cross(
  paths: [Path],
  first: Int,
  stretch: [Point],
  own: AnyStrand,
  other: AnyStrand,
) -> Bool {
  if own.camera == other.camera or not 0 <= other.camera < paths.size { return false }
  (at, path) = (own.segment - first, paths[other.camera])
  if not (0 <= at < stretch.size - 1 and 0 <= other.segment < path.size - 1) { return false }
  if own.segment == 0 and other.segment == 0 and stretch[at] == path[0] { return false }

  near = Segment { from: stretch[at], to: stretch[at + 1] }
  far = Segment { from: path[other.segment], to: path[other.segment + 1] }
  if own.camera < other.camera { near.crosses(far) } else { far.crosses(near) }
}

spec fn Pair.is_met(self, paths: [Path], camera: Int, first: Int, stretch: [Point]) -> Bool {
  (@one.camera == camera and would_cross(paths, first, stretch, @one, @other))
    or (@other.camera == camera and would_cross(paths, first, stretch, @other, @one))
}

spec fn Pair.is_at(self, camera: Size, meeting: Meeting) -> Bool {
  @is_of(camera, meeting.segment, meeting.other)
}

spec fn Pair.times_met(self, camera: Size, found: [Meeting]) -> Int {
  found.count(meeting => @is_at(camera, meeting))
}

// The pair comes before this place in the search, which goes along the cable in hand.
spec fn Pair.is_before(
  self,
  camera: Int,
  segment: Int,
  other_camera: Int,
  other_segment: Int,
) -> Bool {
  (own, far) = if @one.camera == camera { (@one, @other) } else { (@other, @one) }
  own.segment < segment
    or (own.segment == segment
      and (far.camera < other_camera
        or (far.camera == other_camera and far.segment < other_segment)))
}

// Returns how many records a change adds for this pair of strands, less those that it takes away.
spec fn Pair.gain(self, crossings: [Crossing], camera: Size, change: Change) -> Int {
  makes = change is :slides(_, meeting) | :forms(meeting) and @is_at(camera, meeting)
  takes = change is :slides(number, _) | :clears(number)
    and number < crossings.size
    and @is_joined_by(crossings[number])
  Int(makes) - Int(takes)
}

spec fn Pair.gains(self, crossings: [Crossing], camera: Size, changes: [Change]) -> Int {
  changes.sum(change => @gain(crossings, camera, change))
}

spec fn Change.is_about(self, number: Int) -> Bool {
  self is :slides(own, _) | :clears(own) and own == number
}

spec fn times_changed(changes: [Change], number: Int) -> Int {
  changes.count(change => change.is_about(number))
}

// A crossing only changes if it has a passage, and only slides along the cable that it's on.
spec fn comes_from(passages: [Passage], change: Change) -> Bool {
  match change {
    :slides(number, meeting) => any passage in passages {
      passage.number == number and passage.meeting.other.camera == meeting.other.camera
    }
    :clears(number) => any passage in passages { passage.number == number }
    :forms(_) => true
  }
}

// The two lists change the same crossings, and leave the same pairs of strands crossed.
spec fn amount_to(
  changes: [Change],
  passages: [Passage],
  crossings: [Crossing],
  camera: Size,
) -> Bool {
  (every number: Size {
    times_changed(changes, number) == passages.count(passage => passage.number == number)
  })
    and every pair: Pair {
      pair.gains(crossings, camera, changes)
        == passages.sum(passage => pair.gain(crossings, camera, passage.alone()))
    }
}

// One of the strands is this camera's, and is a segment from `first` to `last`.
spec fn Pair.is_within(self, camera: Int, first: Int, last: Int) -> Bool {
  (@one.camera == camera and first <= @one.segment <= last)
    or (@other.camera == camera and first <= @other.segment <= last)
}

// Returns how many records the pair has on the two segments that meet at `corner`.
spec fn Pair.records_at(self, crossings: [Crossing], camera: Int, corner: Int) -> Int {
  if @is_within(camera, corner - 1, corner) { @records(crossings) } else { 0 }
}

// Returns what the pair was called before the camera's cable gained segments at `corner`.
spec fn Pair.earlier(self, camera: Int, corner: Int, gained: Int) -> Pair {
  Pair { one: @one.earlier(camera, corner, gained), other: @other.earlier(camera, corner, gained) }
}

spec fn AnyStrand.earlier(self, camera: Int, corner: Int, gained: Int) -> AnyStrand {
  if @camera == camera and @segment > corner + gained {
    AnyStrand { camera, segment: @segment - gained }
  } else {
    self
  }
}

spec fn is_renumbered(
  before: Crossing,
  after: Crossing,
  camera: Int,
  corner: Int,
  gained: Int,
) -> Bool {
  after.cleared == before.cleared
    and (before.cleared is not none
      or (is_shifted(before.upper, after.upper, camera, corner, gained)
        and is_shifted(before.lower, after.lower, camera, corner, gained)))
}

spec fn is_shifted(before: Strand, after: Strand, camera: Int, corner: Int, gained: Int) -> Bool {
  shift = if before.camera == camera and before.segment > corner { gained } else { 0 }
  after.camera == before.camera and after.segment == before.segment + shift
}

// Renumbering leaves the records at the corner alone, and carries the others to their new names.
proof fn count_renumbered(
  pair: Pair,
  before: [Crossing],
  after: [Crossing],
  camera: Int,
  corner: Int,
  gained: Int,
) {
  require gained >= -1 and before.size == after.size
  require every number, crossing in before {
    is_renumbered(crossing, after[number], camera, corner, gained)
  }

  decreases before.size
  claim pair.records(after)
    == pair.records_at(before, camera, corner)
      + if pair.is_within(camera, corner - 1, corner + gained) {
        0
      } else {
        pair.earlier(camera, corner, gained).records(before)
      }

  spec last = before.size - 1
  if last >= 0 {
    count_renumbered(pair, before[..last], after[..last], camera, corner, gained)
  }
}

// Away from the new stretch, a cable that has been rerouted crosses what it did before.
proof fn cross_rerouted(
  pair: Pair,
  before: [Path],
  after: [Path],
  camera: Int,
  corner: Int,
  via: [Point],
) {
  require 0 <= camera < before.size
    and 1 <= corner < before[camera].size - 1
    and after.size == before.size

  spec path = before[camera]

  require after[camera] == path[..corner] + via + path[corner + 1..]
  require every other in 0..before.size { other == camera or after[other] == before[other] }

  claim pair.is_crossed(after)
    == if pair.is_within(camera, corner - 1, corner + via.size - 1) {
      pair.is_met(before, camera, corner - 1, [path[corner - 1]] + via + [path[corner + 1]])
    } else {
      pair.earlier(camera, corner, via.size - 1).is_crossed(before)
    }
}

// Only a crossing that's still there can change, and only the upper cable can be dragged off it.
spec fn Change.is_allowed(self, crossings: [Crossing], camera: Int) -> Bool {
  match self {
    :slides(number, meeting) => crossings.get(number) is some(crossing)
      and crossing.cleared is none
      and ((crossing.upper.camera == camera and crossing.lower.camera == meeting.other.camera)
        or (crossing.lower.camera == camera and crossing.upper.camera == meeting.other.camera))
    :clears(number) => crossings.get(number) is some(crossing)
      and crossing.cleared is none
      and crossing.upper.camera == camera
    :forms(_) => true
  }
}

spec fn are_allowed(changes: [Change], crossings: [Crossing], camera: Int) -> Bool {
  (every change in changes { change.is_allowed(crossings, camera) })
    and every number: Size { times_changed(changes, number) <= 1 }
}

// The change isn't to a crossing beyond the corner, which would be renumbered.
spec fn Change.is_near(self, crossings: [Crossing], camera: Int, corner: Int) -> Bool {
  if self is :slides(number, _) | :clears(number) and crossings.get(number) is some(crossing) {
    (crossing.upper.camera != camera or crossing.upper.segment <= corner)
      and (crossing.lower.camera != camera or crossing.lower.segment <= corner)
  }
}

// Returns the camera whose cable is laid on top.
spec fn Pair.top(self, layers: [Int]) -> Int {
  (a, b) = (@one.camera, @other.camera)
  (of_a, of_b) = (layers.get(a) else 0, layers.get(b) else 0)
  if of_a > of_b or (of_a == of_b and a > b) { a } else { b }
}
