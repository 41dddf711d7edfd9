// Where the cables lie, and which lies over which.

part tangle_contacts, tangle_counts, tangle_draft

import ./geometry { Point, Segment, cutting_is_meeting, meeting_is_mutual, turn }

// One straight stretch of a camera's cable. Segment 0 starts at the outlet.
pub data Strand { camera: Size, segment: Size }

// A place where one cable lies over another. It follows the upper cable as that's dragged along the
// lower one. If the two share a run, it's at the end of that which is nearer the lower cable's
// camera. Once it has cleared it never changes, and says where it was last.
pub data Crossing {
  upper: Strand,
  lower: Strand,
  at: Point,
  formed: Size,    // The first frame in which it's there.
  cleared: Size?,  // The first frame in which it's gone.
} where upper.camera != lower.camera

// A cable on the floor, from its outlet to its camera.
pub type Path = List<Point> where it.size >= 1

// A crossing's number is its place in `crossings`, which keeps those that have cleared too.
pub type Tangle { pub readonly paths: List<Path>, pub readonly crossings: List<Crossing> = [] }
  // **One record.** Two strands have one record if they cross cleanly, and at most one if they only
  // touch. They have none if they're apart, or if one starts at its outlet on the other.
  claim every pair: Pair { pair.may_have(pair.records(@crossings), @paths) }

// A place where `segment` of the cable in hand crosses another.
data Meeting { segment: Size, other: Strand, at: Point }

// Lays the cables. Where two cross, the one with the higher layer is on top, or else the later one.
pub fn Tangle.new(take paths: List<Path>, layers: [Int]) -> Tangle {
  require layers.size == paths.size
  claim result.paths == old paths
  claim every crossing in result.crossings { crossing.cleared is none }

  var crossings = List<Crossing>()
  for camera, layer in layers {
    invariant every pair: Pair {
      if pair.top(layers) < camera {
        pair.may_have(pair.records(crossings), paths)
      } else {
        pair.records(crossings) == 0
      }
    }

    path = paths[camera]
    layout = Layout { paths, camera, path }
    survey = layout.survey(0, path.size - 2, [])
    prove every pair: Pair {
      if pair.top(layers) == camera {
        pair.may_have(pair.times_met(camera, survey.crossings), paths)
      }
    } by {
      count_surveyed(pair, survey, layout, 0, path.size - 2, paths)
    }

    spec before = crossings
    for at, contact in survey.crossings {
      invariant every pair: Pair {
        pair.records(crossings)
          == pair.records(before)
            + if pair.top(layers) == camera {
              pair.times_met(camera, survey.crossings[..at])
            } else {
              0
            }
      }

      meeting = contact.meeting
      other = meeting.other.camera
      if (layer, camera) > (layers[other], other) { crossings.push(meeting.on_top(camera, 0)) }
    }
  }

  Tangle { paths, crossings }
}

// Returns how things would be if every other cable were wound back to its outlet.
pub fn Tangle.with_only(self, camera: Size) -> Tangle {
  var paths: List<Path> = @paths.map(path => [path[0]])
  paths[camera] = @paths[camera]
  Tangle { paths }
}

// The crossing with this number is still there, and this camera's cable is underneath in it.
pub spec fn Tangle.is_underneath_at(self, camera: Int, number: Int) -> Bool {
  0 <= number < @crossings.size
    and @crossings[number].cleared is none
    and @crossings[number].lower.camera == camera
}

// Returns the number of the crossing nearest the camera in which its cable is underneath.
pub fn Tangle.pin(self, camera: Size) -> Size? {
  claim if result is some(number) { @is_underneath_at(camera, number) }
  claim if result is none {
    every number in 0..@crossings.size { not @is_underneath_at(camera, number) }
  }

  var nearest: Size? = none, furthest_along = (0, 0)
  for number, crossing in @crossings {
    if crossing.cleared is not none or crossing.lower.camera != camera { continue }
    along = (crossing.lower.segment, @segment(crossing.lower).progress(crossing.at))
    if nearest is none or along > furthest_along { (nearest, furthest_along) = (number, along) }
  }

  nearest
}

fn Tangle.segment(self, strand: Strand) -> Segment {
  segment_of(@paths[strand.camera], strand.segment)
}

// Returns the crossing in which a camera's cable has come to lie on top here.
fn Meeting.on_top(self, camera: Size, frame: Size) -> Crossing {
  upper = Strand { camera, segment: @segment }
  Crossing { upper, lower: @other, at: @at, formed: frame, cleared: none }
}

// Every crossing that was there before has the same number, the same first frame, and the same
// cable on top of the same other one. One that had cleared hasn't changed at all.
pub spec fn keeps_order(before: [Crossing], after: [Crossing]) -> Bool {
  before.size <= after.size and every number, crossing in before {
    after[number].upper.camera == crossing.upper.camera
      and after[number].lower.camera == crossing.lower.camera
      and after[number].formed == crossing.formed
      and (crossing.cleared is none or after[number] == crossing)
  }
}

// The crossings that were there keep their order. Any that has formed or cleared since has this
// camera's cable on top, and gives this frame. So the cable hasn't come out from under another, and
// no crossing has given way to one that's the other way up.
pub spec fn only_laid_on_top(
  before: [Crossing],
  after: [Crossing],
  camera: Int,
  frame: Int,
) -> Bool {
  keeps_order(before, after) and every number, crossing in after {
    is_new = number >= before.size
    was_cleared = not is_new and before[number].cleared is not none
    (not is_new or (crossing.upper.camera == camera and crossing.formed == frame))
      and if crossing.cleared is some(cleared) and not was_cleared {
        crossing.upper.camera == camera and cleared == frame
      }
  }
}

// Only this camera's cable has moved, and it's still plugged in at the same place.
pub spec fn Tangle.moved_only(self, camera: Int, before: Tangle) -> Bool {
  @paths.size == before.paths.size and every index, path in @paths {
    if index == camera { path[0] == before.paths[index][0] } else { path == before.paths[index] }
  }
}

pub fn Tangle.end(self, camera: Size) -> Point {
  require camera < @paths.size

  @paths[camera][@paths[camera].size - 1]
}

// Lays more cable, from its end to `to`. The camera rolls there first, so the way has to be clear
// of other cables.
pub fn Tangle.extend(edit self, camera: Size, to: Point) {
  require camera < @paths.size
  proved require @is_clear_way(camera, to)

  @paths[camera].push(to)
}

// A cable from this one's end to `to` would meet no other.
pub spec fn Tangle.is_clear_way(self, camera: Size, to: Point) -> Bool {
  camera < @paths.size and every other, path in @paths {
    other == camera or Segment { from: @end(camera), to }.misses(path)
  }
}

// What a drag does to a crossing, which is given by its number.
type Change = slides(Size, Meeting) | clears(Size) | forms(Meeting)

// Drags point `corner` of a camera's cable away, so that the cable goes by `via` instead. It comes
// to lie on top of any cable that it sweeps over. Returns false, and changes nothing, if that would
// pull it out from under another cable, or would form a crossing when `may_cross` is false.
pub fn Tangle.reroute(
  edit self,
  camera: Size,
  corner: Size,
  via: [Point],
  frame: Size,
  may_cross: Bool = true,
) -> Bool {
  require camera < @paths.size and 1 <= corner < @paths[camera].size - 1
  claim @moved_only(camera, old self) and @end(camera) == (old self).end(camera)
  claim only_laid_on_top(old @crossings, @crossings, camera, frame)
  claim result or identical(self, old self)
  spec path = (old @paths)[camera]
  claim if result { @paths[camera] == path[..corner] + via + path[corner + 1..] }

  changes = @changes(camera, corner, via) else return false
  if not may_cross and changes.any(change => change is :forms(_)) { return false }
  @paths[camera].replace_range(corner, corner + 1, via)
  apply(edit @crossings, changes, camera, frame)
  true
}

// Returns the cameras whose cables this one would form a crossing with, if it were so rerouted.
pub fn Tangle.newly_crossed(self, camera: Size, corner: Size, via: [Point]) -> List<Size> {
  changes = @changes(camera, corner, via) else return []
  changes.filter_map(change => {
    :forms(meeting) = change else return none
    meeting.other.camera
  })
}

// Makes the changes of one drag, in which no crossing is changed twice.
fn apply(edit crossings: List<Crossing>, changes: [Change], camera: Size, frame: Size) {
  proved require are_allowed(changes, crossings, camera)
  claim only_laid_on_top(old crossings, crossings, camera, frame)
  claim every pair: Pair {
    pair.records(crossings)
      == pair.records(old crossings) + pair.gains(old crossings, camera, changes)
  }

  for done, change in changes {
    invariant every number, crossing in old crossings {
      times_changed(changes[..done], number) > 0 or crossings[number] == crossing
    }

    // The records are those at the start, and what the changes so far have gained.
    invariant every pair: Pair {
      pair.records(crossings)
        == pair.records(old crossings) + pair.gains(old crossings, camera, changes[..done])
    }

    spec before = crossings
    match change {
      :slides(number, meeting) => crossings[number].slide(camera, meeting)
      :clears(number) => crossings[number].cleared = frame
      :forms(meeting) => crossings.push(meeting.on_top(camera, frame))
    }

    // No earlier change was to the same crossing, so this one does just what it was meant to.
    prove if change is :slides(number, _) | :clears(number) {
      before[number] == (old crossings)[number]
    }

    prove every pair: Pair {
      pair.records(crossings) == pair.records(before) + pair.gain(old crossings, camera, change)
    }
  }
}

// A place where another cable crosses the edge of the floor that a drag sweeps. On the old path
// that's a crossing which has a number, and on the new path it has none yet.
data Passage { meeting: Meeting, number: Size? }

// Returns what a drag would do to the crossings, or none if it would move a pinned stretch.
fn Tangle.changes(self, camera: Size, corner: Size, via: [Point]) -> List<Change>? {
  require camera < @paths.size and 1 <= corner < @paths[camera].size - 1
  spec rerouted =
    @paths.with_item_at(camera, @paths[camera][..corner] + via + @paths[camera][corner + 1..])
  claim if result is some(changes) { are_allowed(changes, @crossings, camera) }
  claim if result is some(changes) {
    every pair: Pair {
      pair.may_have(pair.records(@crossings) + pair.gains(@crossings, camera, changes), rerouted)
    }
  }

  (first, gained) = (corner - 1, via.size - 1)
  before = Layout { paths: @paths, camera, path: @paths[camera] }
  after = Layout { ..before, path: before.path[..corner] + via + before.path[corner + 1..] }
  pins = @crossings
    .filter(each => each.cleared is none and each.lower == Strand { camera, segment: first })
    .map(pin => Touch { segment: first, other: pin.upper })
  survey = after.survey(first, corner + gained, pins)
  spec surveyed = survey
  splice = Splice { camera, corner, gained, touches: survey.touches }

  var found = take survey.crossings, changes = List<Change>(), passages = List<Passage>()
  for number, crossing in @crossings {
    invariant every change in changes { change.is_allowed(@crossings, camera) }
    invariant every passage in passages {
      passage.number is some(n)
        and passage.alone().is_allowed(@crossings, camera)
        and passage.meeting.other.camera == @crossings[n].lower.camera
    }

    invariant every n: Size {
      times_changed(changes, n) + passages.count(passage => passage.number == n) <= Int(n < number)
    }

    // The records that the splice reaches give way to one for each crossing that was found.
    invariant every pair: Pair {
      pair.records(@crossings[..number])
          + pair.gains(@crossings, camera, changes)
          + passages.sum(passage => pair.gain(@crossings, camera, passage.alone()))
          + pair.times_met(camera, found)
        == pair.times_met(camera, surveyed.crossings)
          + pair.records_left(@crossings[..number], splice)
    }

    meeting = crossing.seen_from(camera) else continue
    if crossing.cleared is not none { continue }
    if not splice.reaches(meeting) {
      if meeting.segment > corner { changes.push(:slides(number, splice.renumbered(meeting))) }
      continue
    }

    // The first segment keeps its start, and with it any cable that it still crosses. A pin isn't
    // carried off that segment by a new run, since that would trap the slack along it.
    kept = found.find_where(new => {
      new.meeting.other.camera == meeting.other.camera
        and new.touches.has(meeting.touch())
        and (crossing.upper.camera == camera or new.meeting.segment == first)
    })

    if meeting.segment == first and kept is some(index) {
      changes.push(:slides(number, found.remove(index).meeting))
    } else if crossing.lower.camera == camera {
      return none
    } else {
      passages.push(Passage { meeting, number })
    }
  }

  prove every pair: Pair {
    pair.may_have(
      pair.times_met(camera, surveyed.crossings) + pair.records_left(@crossings, splice),
      rerouted,
    )
  } by {
    count_surveyed(pair, surveyed, after, first, corner + gained, rerouted)
    count_left(pair, @crossings, splice)
    lies_as_before(pair, pair.earlier(splice).records(@crossings), @paths, rerouted, splice, via)
    if not pair.is_surveyed(camera, first, corner + gained, surveyed.touches) {
      prove pair.earlier(splice).may_have(pair.earlier(splice).records(@crossings), @paths)
    }
  }

  passages.append(found.map(contact => Passage { meeting: contact.meeting, number: none }))

  // Another cable can also get in or out of the swept floor by way of this one's outlet.
  var outlets = List<Meeting>()
  if passages.size > 1 and survey.touches.any(touch => touch.segment == 0) {
    outlets = survey.outlets + before.survey(first, corner, []).outlets
  }

  changes.append(@follow(passages, outlets))
  prove every pair: Pair {
    pair.records(@crossings) + pair.gains(@crossings, camera, changes)
      == pair.times_met(camera, surveyed.crossings) + pair.records_left(@crossings, splice)
  }

  changes
}

// A cable has gained or lost segments at `corner`, and the new ones are in contacts with `touches`.
data Splice { camera: Size, corner: Size, gained: Int, touches: read Set<Touch> }

// Returns true if the splice moves the strand that a crossing is on, or the run that it ends.
fn Splice.reaches(self, meeting: Meeting) -> Bool {
  @corner - 1 <= meeting.segment <= @corner or @touches.has(@renumbered(meeting).touch())
}

fn Splice.renumbered(self, meeting: Meeting) -> Meeting {
  if meeting.segment <= @corner { return meeting }
  Meeting { ..meeting, segment: meeting.segment + @gained }
}

// Follows each other cable from its camera, which is never in the swept floor, so that it goes in
// and out by turns. One that's left over goes in and ends at its outlet. At each of `outlets` it
// goes in or out without a crossing.
fn Tangle.follow(self, take passages: List<Passage>, outlets: [Meeting]) -> List<Change> {
  claim every change in result { comes_from(old passages, change) }
  claim every crossings: List<Crossing> {
    every camera: Size { amount_to(result, old passages, crossings, camera) }
  }

  passages.sort_by(passage => @order_along(passage.meeting))

  var changes = List<Change>(), done = 0
  while done < passages.size {
    invariant done <= passages.size and every change in changes { comes_from(passages, change) }
    invariant every crossings: List<Crossing> {
      every camera: Size { amount_to(changes, passages[..done], crossings, camera) }
    }

    turns = @turns_before(passages, done, outlets)
    comes_out = passages.get(done + 1)?.meeting.other.camera == passages[done].meeting.other.camera
      and turns % 2 == 0
      and @turns_before(passages, done + 1, outlets) == turns + 1
    visit = passages[done..done + if comes_out { 2 } else { 1 }]
    changes.append(changes_for_visit(visit))
    done += visit.size
  }

  changes
}

// Orders meetings by the other cable, and then along that from its camera.
fn Tangle.order_along(self, meeting: Meeting) -> (Int, Int, Int) {
  other = meeting.other
  (other.camera, -other.segment, -@segment(other).progress(meeting.at))
}

// Returns how many times a cable has gone in or out before one of its passages, which are in order.
fn Tangle.turns_before(self, passages: [Passage], index: Size, outlets: [Meeting]) -> Int {
  meeting = passages[index].meeting
  cable = meeting.other.camera
  passages[..index].count(passage => passage.meeting.other.camera == cable) + outlets.count(
    each => each.other.camera == cable and @order_along(each) < @order_along(meeting)
  )
}

// A cable that runs from the old path to the new one carries its crossing along. Otherwise the drag
// has come off it, or has gone onto it.
fn changes_for_visit(visit: [Passage]) -> List<Change> {
  proved require every passage in visit {
    passage.meeting.other.camera == visit[0].meeting.other.camera
  }

  claim every change in result { comes_from(visit, change) }
  claim every crossings: List<Crossing> {
    every camera: Size { amount_to(result, visit, crossings, camera) }
  }

  if visit is [a, b] {
    if a.number is some(number) and b.number is none { return [:slides(number, b.meeting)] }
    if b.number is some(number) and a.number is none { return [:slides(number, a.meeting)] }
  }

  visit.map(passage => passage.alone())
}

// Returns what becomes of a passage that isn't paired with one on the other path.
fn Passage.alone(self) -> Change {
  if @number is some(number) { :clears(number) } else { :forms(@meeting) }
}

fn Crossing.seen_from(self, camera: Size) -> Meeting? {
  if @upper.camera == camera {
    return Meeting { segment: @upper.segment, other: @lower, at: @at }
  }

  if @lower.camera == camera {
    return Meeting { segment: @lower.segment, other: @upper, at: @at }
  }

  none
}

fn Crossing.slide(edit self, camera: Size, meeting: Meeting) {
  is_upper = @upper.camera == camera
  @upper.segment = if is_upper { meeting.segment } else { meeting.other.segment }
  @lower.segment = if is_upper { meeting.other.segment } else { meeting.segment }
  @at = meeting.at
}
