// Drags one corner of a cable, and works out what becomes of its crossings.

part of tangle

// What a drag does to a crossing, which is given by its number.
type Change = slides(Size, Meeting) | clears(Size) | forms(Meeting)

// Drags point `corner` of a camera's cable away, so that the cable goes by `via` instead. It comes
// to lie on top of any cable that it sweeps over. Returns false, and changes nothing, if that would
// pull it out from under another cable, or would form a crossing when `may_cross` is false.
pub fn Tangle.reroute(
  edit self,
  camera: Size,
  corner: Size,
  via: [Point],
  frame: Size,
  may_cross: Bool = true,
) -> Bool {
  require camera < @paths.size and 1 <= corner < @paths[camera].size - 1
  claim @moved_only(camera, old self) and @end(camera) == (old self).end(camera)
  claim only_laid_on_top(old @crossings, @crossings, camera, frame)
  claim result or identical(self, old self)
  spec path = (old @paths)[camera]
  claim if result { @paths[camera] == path[..corner] + via + path[corner + 1..] }

  changes = @changes(camera, corner, via) else return false
  if not may_cross and changes.any(change => change is :forms(_)) { return false }
  @paths[camera].replace_range(corner, corner + 1, via)
  apply(edit @crossings, changes, camera, frame)
  true
}

// Returns the cameras whose cables this one would form a crossing with, if it were so rerouted.
pub fn Tangle.newly_crossed(self, camera: Size, corner: Size, via: [Point]) -> List<Size> {
  changes = @changes(camera, corner, via) else return []
  changes.filter_map(change => {
    :forms(meeting) = change else return none
    meeting.other.camera
  })
}

// Makes the changes of one drag, in which no crossing is changed twice.
fn apply(edit crossings: List<Crossing>, changes: [Change], camera: Size, frame: Size) {
  proved require are_allowed(changes, crossings, camera)
  claim only_laid_on_top(old crossings, crossings, camera, frame)
  claim every pair: Pair {
    pair.records(crossings)
      == pair.records(old crossings) + pair.gains(old crossings, camera, changes)
  }

  for done, change in changes {
    invariant every number, crossing in old crossings {
      times_changed(changes[..done], number) > 0 or crossings[number] == crossing
    }

    // The records are those at the start, and what the changes so far have gained.
    invariant every pair: Pair {
      pair.records(crossings)
        == pair.records(old crossings) + pair.gains(old crossings, camera, changes[..done])
    }

    spec before = crossings
    match change {
      :slides(number, meeting) => crossings[number].slide(camera, meeting)
      :clears(number) => crossings[number].cleared = frame
      :forms(meeting) => crossings.push(meeting.on_top(camera, frame))
    }

    // No earlier change was to the same crossing, so this one does just what it was meant to.
    prove if change is :slides(number, _) | :clears(number) {
      before[number] == (old crossings)[number]
    }

    prove every pair: Pair {
      pair.records(crossings) == pair.records(before) + pair.gain(old crossings, camera, change)
    }
  }
}

// Returns what a drag would do to the crossings, or none if it would move a pinned stretch.
fn Tangle.changes(self, camera: Size, corner: Size, via: [Point]) -> List<Change>? {
  require camera < @paths.size and 1 <= corner < @paths[camera].size - 1
  spec rerouted =
    @paths.with_item_at(camera, @paths[camera][..corner] + via + @paths[camera][corner + 1..])
  claim if result is some(changes) { are_allowed(changes, @crossings, camera) }
  claim if result is some(changes) {
    every pair: Pair {
      pair.may_have(pair.records(@crossings) + pair.gains(@crossings, camera, changes), rerouted)
    }
  }

  (first, gained) = (corner - 1, via.size - 1)
  before = Layout { paths: @paths, camera, path: @paths[camera] }
  after = Layout { ..before, path: before.path[..corner] + via + before.path[corner + 1..] }
  survey = after.survey(first, corner + gained, @pins_on(Strand { camera, segment: first }))
  splice = Splice { camera, corner, gained, touches: survey.touches }
  prove every pair: Pair {
    pair.may_have(pair.records_after(@crossings, splice, survey.crossings), rerouted)
  } by {
    count_spliced(pair, self, splice, via, after, survey, rerouted)
  }

  var sorting = try @sort_out(splice, take survey.crossings)
  if sorting.passages.is_empty() { return sorting.changes }

  // Outlets only decide which passages pair up.
  outlets = if sorting.passages.size > 1 {
    splice.outlets_passed(before, survey.outlets)
  } else {
    []
  }

  sorting.changes.append(@follow(take sorting.passages, outlets))
  sorting.changes
}

// Returns the touches in which another cable lies on a strand.
fn Tangle.pins_on(self, strand: Strand) -> List<Touch> {
  @crossings
    .filter(each => each.cleared is none and each.lower == strand)
    .map(pin => Touch { segment: strand.segment, other: pin.upper })
}

// The changes of a drag that are plain at once, and the passages that still have to be followed.
data Sorting { changes: List<Change> = [], passages: List<Passage> = [] }

// Compares a cable's crossings with those that were `found` on its new path. Returns none if one in
// which it's underneath wouldn't stay.
fn Tangle.sort_out(self, splice: Splice, take found: List<Contact>) -> Sorting? {
  require splice.corner >= 1
  claim if result is some(sorted) {
    sorted.is_allowed(@crossings, splice.camera, @crossings.size)
  }

  claim if result is some(sorted) {
    every pair: Pair {
      pair.records(@crossings) + sorted.gains(pair, @crossings, splice.camera)
        == pair.records_after(@crossings, splice, old found)
    }
  }

  var sorting = Sorting {}
  for number, crossing in @crossings {
    invariant sorting.is_allowed(@crossings, splice.camera, number)

    // The records that the splice reaches give way to one for each crossing that was found.
    invariant every pair: Pair {
      pair.records(@crossings[..number])
          + sorting.gains(pair, @crossings, splice.camera)
          + pair.times_met(splice.camera, found)
        == pair.records_after(@crossings[..number], splice, old found)
    }

    meeting = crossing.seen_from(splice.camera) else continue
    if crossing.cleared is not none { continue }

    is_underneath = crossing.lower.camera == splice.camera
    if not splice.reaches(meeting) {
      if meeting.segment > splice.corner {
        sorting.changes.push(:slides(number, splice.renumbered(meeting)))
      }
    } else if splice.find_kept(meeting, is_underneath, found) is some(index) {
      sorting.changes.push(:slides(number, found.remove(index).meeting))
    } else if is_underneath {
      return none
    } else {
      sorting.passages.push(Passage { meeting, number })
    }
  }

  sorting.passages.append(found.map(contact => Passage { meeting: contact.meeting, number: none }))
  sorting
}

// A cable has gained or lost segments at `corner`, and the new ones are in contacts with `touches`.
data Splice { camera: Size, corner: Size, gained: Int, touches: read Set<Touch> }

// Returns true if the splice moves the strand that a crossing is on, or the run that it ends.
fn Splice.reaches(self, meeting: Meeting) -> Bool {
  @corner - 1 <= meeting.segment <= @corner or @touches.has(@renumbered(meeting).touch())
}

fn Splice.renumbered(self, meeting: Meeting) -> Meeting {
  if meeting.segment <= @corner { return meeting }
  Meeting { ..meeting, segment: meeting.segment + @gained }
}

// The first segment keeps its start, and with it any cable that it still crosses. For such a
// crossing, this returns its place in `found`. A pin isn't carried off that segment by a new run,
// since that would trap the slack along it.
fn Splice.find_kept(self, meeting: Meeting, is_underneath: Bool, found: [Contact]) -> Size? {
  if meeting.segment != @corner - 1 { return none }
  found.find_where(new => {
    new.meeting.other.camera == meeting.other.camera
      and new.touches.has(meeting.touch())
      and (not is_underneath or new.meeting.segment == meeting.segment)
  })
}

fn Crossing.seen_from(self, camera: Size) -> Meeting? {
  if @upper.camera == camera {
    return Meeting { segment: @upper.segment, other: @lower, at: @at }
  }

  if @lower.camera == camera {
    return Meeting { segment: @lower.segment, other: @upper, at: @at }
  }

  none
}

fn Crossing.slide(edit self, camera: Size, meeting: Meeting) {
  is_upper = @upper.camera == camera
  @upper.segment = if is_upper { meeting.segment } else { meeting.other.segment }
  @lower.segment = if is_upper { meeting.other.segment } else { meeting.segment }
  @at = meeting.at
}
