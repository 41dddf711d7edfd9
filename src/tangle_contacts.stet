// Where one cable meets the others. A point or a run that two cables share is one contact, and it's
// a crossing only if one of them comes in on one side of the other, and leaves on its other side.

part of tangle

// How the cables would lie if this camera's, which is the cable in hand, lay along `path`.
data Layout { paths: [Path], camera: Size, path: [Point] }

// A segment of the cable in hand, and a strand of another.
data Touch { segment: Size, other: Strand }

// A place where `segment` of the cable in hand crosses another.
data Meeting { segment: Size, other: Strand, at: Point }

// The strands that meet in one point or run, and where along it the cables count as crossing.
data Contact { touches: List<Touch>, meeting: Meeting }

// What some segments of the cable in hand have in common with the other cables.
data Survey {
  touches: Set<Touch> = Set(),    // Those of every contact, as far as it runs.
  crossings: List<Contact> = [],  // The contacts that are crossings.
  outlets: List<Meeting> = [],    // The places that would be crossings, but for an outlet.
}

// Finds the contacts that the segments from `first` to `last` are in. The cable in hand counts as
// underneath in one that has any of `pins`, and otherwise as on top.
fn Layout.survey(self, first: Size, last: Int, pins: [Touch]) -> Survey {
  require last < @path.size - 1
  claim result.is_sound(self) and result.covers(self, first, last)

  var survey = Survey {}
  for segment in first..last + 1 {
    own = segment_of(@path, segment)
    for camera, path in @paths {
      if camera == @camera { continue }
      for j in 1..path.size {
        invariant every touch: Touch {
          if first <= touch.segment and touch.is_before(segment, camera, j - 1) and @is_met(touch) {
            survey.touches.has(touch)
          }
        }

        if own.meets(Segment { from: path[j - 1], to: path[j] }) {
          @add_contact(
            edit survey,
            Touch { segment, other: Strand { camera, segment: j - 1 } },
            pins,
          )
        }
      }
    }
  }

  survey
}

// Adds the contact that `start` is in, unless the survey has it already.
fn Layout.add_contact(self, edit survey: Survey, start: Touch, pins: [Touch]) {
  proved require @is_met(start) and survey.is_sound(self)
  claim survey.is_sound(self) and survey.touches.has(start)
  claim every touch in (old survey).touches { survey.touches.has(touch) }

  if survey.touches.has(start) { return }
  spec before = survey
  prove every touch: Touch { before.touches.has(touch) or before.crossings_at(touch) == 0 }
  touches = @spread(start, edit survey.touches)
  if @changes_sides(touches) {
    meeting = @meeting(touches, touches.any(touch => pins.has(touch)))
    if touches.any(touch => @has_outlet(touch)) {
      prove every touch in touches { not @is_cut(touch) }
      survey.outlets.push(meeting)
      prove every touch: Touch { survey.crossings_at(touch) == before.crossings_at(touch) }
    } else {
      prove not @is_at_outlet(meeting.touch()) and (not @is_cut(start) or meeting.touch() == start)
      survey.crossings.push(Contact { touches, meeting })
      prove every touch: Touch {
        survey.crossings_at(touch) == before.crossings_at(touch) + Int(touch == meeting.touch())
      }
    }
  }
}

// A nudge makes two cables cross cleanly or not at all. Whichever way it goes, they then cross an
// odd number of times in a contact just if one changes sides there.
fn Layout.changes_sides(self, touches: [Touch]) -> Bool {
  claim if touches is [touch] and @is_cut(touch) { result }

  touches.count(touch => @own(touch).crosses(@other(touch))) % 2 == 1
}

// Follows two cables both ways from where they meet, for as long as they stay together. It returns
// the touches on the way, and adds them to `seen`.
fn Layout.spread(self, start: Touch, edit seen: Set<Touch>) -> List<Touch> {
  proved require @is_met(start) and not seen.has(start)
  claim result.first() == start and (not @is_cut(start) or result.size == 1)
  claim every touch in result {
    @is_met(touch) and not (old seen).has(touch) and (touch == start or not @is_cut(touch))
  }

  claim every touch: Touch {
    seen.has(touch) == ((old seen).has(touch) or result.has(touch))
  }

  var touches: List<Touch> = [start], done = 0
  seen.add(start)
  while touches.get(done) is some(touch) {
    for next in @neighbors(touch) {
      invariant every each in touches {
        @is_met(each) and not (old seen).has(each) and (each == start or not @is_cut(each))
      }

      invariant every each: Touch {
        seen.has(each) == ((old seen).has(each) or touches.has(each))
      }

      if seen.add(next) { touches.push(next) }
    }

    done += 1
  }

  touches
}

// Where a strand ends on the other one, the strand that joins it there touches that too.
fn Layout.neighbors(self, touch: Touch) -> List<Touch> {
  proved require @is_met(touch)
  claim every next in result { @is_met(next) and not @is_cut(next) and not @is_cut(touch) }

  var found = List<Touch>()
  for segment in joined_on(@path, touch.segment, @other(touch)) {
    found.push(Touch { ..touch, segment })
  }

  for segment in joined_on(@paths[touch.other.camera], touch.other.segment, @own(touch)) {
    found.push(Touch { ..touch, other: Strand { ..touch.other, segment } })
  }

  found
}

// Returns the segments of a path that join this one at a point of `other`.
fn joined_on(path: [Point], segment: Size, other: Segment) -> List<Size> {
  var found = List<Size>()
  if segment > 0 and other.holds(path[segment]) { found.push(segment - 1) }
  if segment + 2 < path.size and other.holds(path[segment + 1]) { found.push(segment + 1) }
  found
}

fn Layout.has_outlet(self, touch: Touch) -> Bool {
  (touch.segment == 0 and @other(touch).holds(@own(touch).from))
    or (touch.other.segment == 0 and @own(touch).holds(@other(touch).from))
}

// Returns the end of a contact that's nearer the lower cable's camera.
fn Layout.meeting(self, touches: [Touch], is_underneath: Bool) -> Meeting {
  require not touches.is_empty()
  claim touches.has(result.touch())

  last = touches.max_by(touch => @order(touch, is_underneath)) else never
  Meeting { segment: last.segment, other: last.other, at: @place(last, is_underneath) }
}

// Orders touches along the lower cable. Of the upper cable's strands at one place, it prefers one
// that turns off the run, since that's what a pinned cable stays under when a peel shifts it.
fn Layout.order(self, touch: Touch, is_underneath: Bool) -> (Int, Int, Bool, Int) {
  (own, other, at) = (@own(touch), @other(touch), @place(touch, is_underneath))
  turns_off = turn(own.from, own.to, other.from) != turn(own.from, own.to, other.to)
  if is_underneath {
    (touch.segment, own.progress(at), turns_off, touch.other.segment)
  } else {
    (touch.other.segment, other.progress(at), turns_off, touch.segment)
  }
}

// Returns the last point of the lower strand that's on the upper one.
fn Layout.place(self, touch: Touch, is_underneath: Bool) -> Point {
  (own, other) = (@own(touch), @other(touch))
  shared =
    [own.from, own.to, other.from, other.to].filter(end => own.holds(end) and other.holds(end))
  lower = if is_underneath { own } else { other }
  if shared.max_by(end => lower.progress(end)) is some(end) { return end }

  // It has to be rounded along the same strand, whichever of the two cables is in hand.
  place = if @camera < touch.other.camera {
    own.crossing_with(other)
  } else {
    other.crossing_with(own)
  }

  place else panic("strands that meet cross, unless one has an end on the other")
}

fn Layout.own(self, touch: Touch) -> Segment { segment_of(@path, touch.segment) }

fn Layout.other(self, touch: Touch) -> Segment {
  segment_of(@paths[touch.other.camera], touch.other.segment)
}

fn segment_of(path: [Point], segment: Size) -> Segment {
  Segment { from: path[segment], to: path[segment + 1] }
}

fn Meeting.touch(self) -> Touch { Touch { segment: @segment, other: @other } }
