// The terms in which it's proved that the records match the cables. For each pair of strands, the
// proof counts the records that join them.

part of tangle

// A strand that may not exist.
pub spec data AnyStrand { camera: Int, segment: Int }

// A proof's numbers have no limits, and only one that fits in a Size can go in a Strand or a Touch.
spec fn is_size(number: Int) -> Bool { 0 <= number <= Size.largest() }

// Two strands, in either order.
pub spec data Pair { one: AnyStrand, other: AnyStrand }

spec fn Pair.is_of(self, camera: Int, segment: Int, strand: Strand) -> Bool {
  a = AnyStrand { camera, segment }
  b = AnyStrand { camera: strand.camera, segment: strand.segment }
  (@one == a and @other == b) or (@one == b and @other == a)
}

spec fn Pair.is_joined_by(self, crossing: Crossing) -> Bool {
  crossing.cleared is none and @is_of(crossing.upper.camera, crossing.upper.segment, crossing.lower)
}

// Returns how many of the crossings that haven't cleared name these two strands.
pub spec fn Pair.records(self, crossings: [Crossing]) -> Int {
  crossings.count(crossing => @is_joined_by(crossing))
}

// The two strands may have this many records, as they lie.
pub spec fn Pair.may_have(self, records: Int, paths: [Path]) -> Bool {
  if @one.camera == @other.camera or not @one.is_in(paths) or not @other.is_in(paths) {
    return records == 0
  }

  allows(@one.on(paths), @one.segment, @other.on(paths), @other.segment, records)
}

// Segment `i` of one cable and segment `j` of another may have this many records.
spec fn allows(a: Segment, i: Int, b: Segment, j: Int, records: Int) -> Bool {
  opaque

  has_outlet = (i == 0 and b.holds(a.from)) or (j == 0 and a.holds(b.from))
  Int(a.cuts(b)) <= records <= Int(a.meets(b) and not has_outlet)
}

spec fn AnyStrand.is_in(self, paths: [Path]) -> Bool {
  0 <= @camera < paths.size and 0 <= @segment < paths[@camera].size - 1
}

spec fn AnyStrand.on(self, paths: [Path]) -> Segment {
  Segment { from: paths[@camera][@segment], to: paths[@camera][@segment + 1] }
}

// The touch names strands of two different cables.
spec fn Layout.has(self, touch: Touch) -> Bool {
  touch.segment < @path.size - 1
    and touch.other.camera != @camera
    and touch.other.camera < @paths.size
    and touch.other.segment < @paths[touch.other.camera].size - 1
}

spec fn Layout.is_met(self, touch: Touch) -> Bool {
  opaque

  @has(touch) and @own(touch).meets(@other(touch))
}

spec fn Layout.is_cut(self, touch: Touch) -> Bool {
  opaque

  @has(touch) and @own(touch).cuts(@other(touch))
}

spec fn Survey.crossings_at(self, touch: Touch) -> Int {
  @crossings.count(contact => contact.meeting.touch() == touch)
}

// The strands of each touch really meet, and have as many of the crossings as they may.
spec fn Survey.is_sound(self, layout: Layout) -> Bool {
  (every contact in @crossings { @touches.has(contact.meeting.touch()) })
    and every touch in @touches {
      layout.is_met(touch)
        and Int(layout.is_cut(touch)) <= @crossings_at(touch) <= Int(not layout.is_at_outlet(touch))
    }
}

spec fn Layout.is_at_outlet(self, touch: Touch) -> Bool {
  opaque

  @has(touch) and @has_outlet(touch)
}

// It has every touch on the segments from `first` to `last`.
spec fn Survey.covers(self, layout: Layout, first: Int, last: Int) -> Bool {
  every touch: Touch {
    if first <= touch.segment <= last and layout.is_met(touch) { @touches.has(touch) }
  }
}

// Returns the pair as a touch, if just one of its strands could be this camera's.
spec fn Pair.touch(self, camera: Int) -> Touch? {
  (own, far) = if @one.camera == camera { (@one, @other) } else { (@other, @one) }
  if own.camera != camera or far.camera == camera { return none }
  if not (is_size(own.segment) and is_size(far.camera) and is_size(far.segment)) { return none }
  Touch { segment: own.segment, other: Strand { camera: far.camera, segment: far.segment } }
}

// The pair is on the segments from `first` to `last`, or in a contact that runs on from those.
spec fn Pair.is_surveyed(self, camera: Int, first: Int, last: Int, touches: Set<Touch>) -> Bool {
  @is_within(camera, first, last) or (@touch(camera) is some(touch) and touches.has(touch))
}

// A survey finds as many crossings as a pair may have, if it takes that pair in, and otherwise
// none.
proof fn count_surveyed(
  pair: Pair,
  survey: Survey,
  layout: Layout,
  first: Int,
  last: Int,
  paths: [Path],
) {
  require survey.is_sound(layout) and survey.covers(layout, first, last)
  require paths.size == layout.paths.size and layout.camera < paths.size
  require every camera, path in paths {
    path == if camera == layout.camera { layout.path } else { layout.paths[camera] }
  }

  spec count = pair.times_met(layout.camera, survey.crossings)
  claim if pair.is_surveyed(layout.camera, first, last, survey.touches) {
    pair.may_have(count, paths)
  } else {
    count == 0
  }

  if pair.touch(layout.camera) is some(touch) {
    count_same(
      survey.crossings,
      contact => pair.is_at(layout.camera, contact.meeting),
      contact => contact.meeting.touch() == touch,
    )
    if layout.has(touch) {
      meeting_is_mutual(layout.own(touch), layout.other(touch))
      cutting_is_meeting(layout.own(touch), layout.other(touch))
    }
  } else {
    prove count == 0
  }
}

// The touch comes before this place in the search, which goes along the cable in hand.
spec fn Touch.is_before(self, segment: Int, other_camera: Int, other_segment: Int) -> Bool {
  @segment < segment
    or (@segment == segment
      and (@other.camera < other_camera
        or (@other.camera == other_camera and @other.segment < other_segment)))
}

spec fn Pair.is_at(self, camera: Size, meeting: Meeting) -> Bool {
  @is_of(camera, meeting.segment, meeting.other)
}

spec fn Pair.times_met(self, camera: Size, found: [Contact]) -> Int {
  found.count(contact => @is_at(camera, contact.meeting))
}

// Returns how many records a change adds for this pair of strands, less those that it takes away.
spec fn Pair.gain(self, crossings: [Crossing], camera: Size, change: Change) -> Int {
  makes = change is :slides(_, meeting) | :forms(meeting) and @is_at(camera, meeting)
  takes = change is :slides(number, _) | :clears(number)
    and number < crossings.size
    and @is_joined_by(crossings[number])
  Int(makes) - Int(takes)
}

spec fn Pair.gains(self, crossings: [Crossing], camera: Size, changes: [Change]) -> Int {
  changes.sum(change => @gain(crossings, camera, change))
}

spec fn Change.is_about(self, number: Int) -> Bool {
  self is :slides(own, _) | :clears(own) and own == number
}

spec fn times_changed(changes: [Change], number: Int) -> Int {
  changes.count(change => change.is_about(number))
}

// A crossing only changes if it has a passage, and only slides along the cable that it's on.
spec fn comes_from(passages: [Passage], change: Change) -> Bool {
  match change {
    :slides(number, meeting) => any passage in passages {
      passage.number == number and passage.meeting.other.camera == meeting.other.camera
    }
    :clears(number) => any passage in passages { passage.number == number }
    :forms(_) => true
  }
}

// The two lists change the same crossings, and leave the same pairs of strands crossed.
spec fn amount_to(
  changes: [Change],
  passages: [Passage],
  crossings: [Crossing],
  camera: Size,
) -> Bool {
  (every number: Size {
    times_changed(changes, number) == passages.count(passage => passage.number == number)
  })
    and every pair: Pair {
      pair.gains(crossings, camera, changes)
        == passages.sum(passage => pair.gain(crossings, camera, passage.alone()))
    }
}

// One of the strands is this camera's, and is a segment from `first` to `last`.
spec fn Pair.is_within(self, camera: Int, first: Int, last: Int) -> Bool {
  (@one.camera == camera and first <= @one.segment <= last)
    or (@other.camera == camera and first <= @other.segment <= last)
}

// Returns what the pair was called before the splice.
spec fn Pair.earlier(self, splice: Splice) -> Pair {
  Pair { one: @one.earlier(splice), other: @other.earlier(splice) }
}

spec fn AnyStrand.earlier(self, splice: Splice) -> AnyStrand {
  if @camera == splice.camera and @segment > splice.corner + splice.gained {
    AnyStrand { ..self, segment: @segment - splice.gained }
  } else {
    self
  }
}

// The splice doesn't reach this crossing, which names the pair once it has been renumbered.
spec fn Pair.is_left(self, crossing: Crossing, splice: Splice) -> Bool {
  meeting = crossing.seen_from(splice.camera) else return @is_joined_by(crossing)
  segment = meeting.segment + if meeting.segment > splice.corner { splice.gained } else { 0 }
  crossing.cleared is none
    and not splice.corner - 1 <= meeting.segment <= splice.corner
    and not (is_size(segment) and splice.touches.has(Touch { segment, other: meeting.other }))
    and @is_of(splice.camera, segment, meeting.other)
}

spec fn Pair.records_left(self, crossings: [Crossing], splice: Splice) -> Int {
  crossings.count(crossing => @is_left(crossing, splice))
}

// Returns the records that a pair should end with, if these crossings were found on the new path.
spec fn Pair.records_after(self, crossings: [Crossing], splice: Splice, found: [Contact]) -> Int {
  @times_met(splice.camera, found) + @records_left(crossings, splice)
}

// What a survey finds on the new stretch, and the records that are left elsewhere, fit the cables
// as they lie after a splice.
proof fn count_spliced(
  pair: Pair,
  before: Tangle,
  splice: Splice,
  via: [Point],
  after: Layout,
  survey: Survey,
  rerouted: [Path],
) {
  spec (camera, corner) = (splice.camera, splice.corner)
  spec (first, last) = (corner - 1, corner + splice.gained)

  require camera < before.paths.size and 1 <= corner < before.paths[camera].size - 1
  require after.paths == before.paths and after.camera == camera
  require after.path == before.paths[camera][..corner] + via + before.paths[camera][corner + 1..]
  require rerouted.size == before.paths.size and every other, path in rerouted {
    path == if other == camera { after.path } else { before.paths[other] }
  }

  require splice.gained == via.size - 1 and identical(splice.touches, survey.touches)
  require survey.is_sound(after) and survey.covers(after, first, last)

  claim pair.may_have(pair.records_after(before.crossings, splice, survey.crossings), rerouted)

  spec records = pair.earlier(splice).records(before.crossings)
  count_surveyed(pair, survey, after, first, last, rerouted)
  count_left(pair, before.crossings, splice)
  lies_as_before(pair, records, before.paths, rerouted, splice, via)
  if not pair.is_surveyed(camera, first, last, survey.touches) {
    prove pair.earlier(splice).may_have(records, before.paths)
  }
}

// A splice leaves no record in what was surveyed, and carries the others to their new names.
proof fn count_left(pair: Pair, crossings: [Crossing], splice: Splice) {
  require splice.gained >= -1

  spec is_surveyed = pair.is_surveyed(
    splice.camera,
    splice.corner - 1,
    splice.corner + splice.gained,
    splice.touches,
  )
  claim pair.records_left(crossings, splice)
    == if is_surveyed { 0 } else { pair.earlier(splice).records(crossings) }
}

// Away from the new stretch, a cable that has been rerouted lies as it did before.
proof fn lies_as_before(
  pair: Pair,
  records: Int,
  before: [Path],
  after: [Path],
  splice: Splice,
  via: [Point],
) {
  spec (camera, corner) = (splice.camera, splice.corner)

  require camera < before.size and 1 <= corner < before[camera].size - 1
  require after.size == before.size and splice.gained == via.size - 1
  require after[camera] == before[camera][..corner] + via + before[camera][corner + 1..]
  require every other in 0..before.size { other == camera or after[other] == before[other] }

  claim if not pair.is_within(camera, corner - 1, corner + splice.gained) {
    pair.may_have(records, after) == pair.earlier(splice).may_have(records, before)
  }
}

// Only a crossing that's still there can change, and only the upper cable can be dragged off it.
spec fn Change.is_allowed(self, crossings: [Crossing], camera: Int) -> Bool {
  match self {
    :slides(number, meeting) => crossings.get(number) is some(crossing)
      and crossing.cleared is none
      and ((crossing.upper.camera == camera and crossing.lower.camera == meeting.other.camera)
        or (crossing.lower.camera == camera and crossing.upper.camera == meeting.other.camera))
    :clears(number) => crossings.get(number) is some(crossing)
      and crossing.cleared is none
      and crossing.upper.camera == camera
    :forms(_) => true
  }
}

spec fn are_allowed(changes: [Change], crossings: [Crossing], camera: Int) -> Bool {
  (every change in changes { change.is_allowed(crossings, camera) })
    and every number: Size { times_changed(changes, number) <= 1 }
}

// Each change is allowed, as each passage would be alone. Together they're about only the first
// `count` crossings, and about none of them twice.
spec fn Sorting.is_allowed(self, crossings: [Crossing], camera: Int, count: Int) -> Bool {
  (every change in @changes { change.is_allowed(crossings, camera) })
    and (every passage in @passages {
      passage.alone().is_allowed(crossings, camera)
        and if passage.number is some(number) {
          crossings.get(number)?.lower.camera == passage.meeting.other.camera
        }
    })
    and every number: Size {
      times_changed(@changes, number) + @passages.count(passage => passage.number == number)
        <= Int(number < count)
    }
}

// Returns the records that a pair would gain, less those that it would lose.
spec fn Sorting.gains(self, pair: Pair, crossings: [Crossing], camera: Size) -> Int {
  pair.gains(crossings, camera, @changes)
    + @passages.sum(passage => pair.gain(crossings, camera, passage.alone()))
}

// Returns the camera whose cable is laid on top.
spec fn Pair.top(self, layers: [Int]) -> Int {
  (a, b) = (@one.camera, @other.camera)
  (of_a, of_b) = (layers.get(a) else 0, layers.get(b) else 0)
  if of_a > of_b or (of_a == of_b and a > b) { a } else { b }
}
