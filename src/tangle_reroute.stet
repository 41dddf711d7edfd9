// Drags one corner of a cable, and works out what becomes of its crossings.

part of tangle

// What a drag does to a crossing, which is given by its number.
type Change = slides(Size, Meeting) | clears(Size) | forms(Meeting)

// Drags point `corner` of a camera's cable away, so that the cable goes by `via` instead. It comes
// to lie on top of any cable that it sweeps over. Returns false, and changes nothing, if that would
// pull it out from under another cable, or would form a crossing when `may_cross` is false.
pub fn Tangle.reroute(
  edit self,
  camera: Size,
  corner: Size,
  via: [Point],
  frame: Size,
  may_cross: Bool = true,
) -> Bool {
  require camera < @paths.size and 1 <= corner < @paths[camera].size - 1
  claim @moved_only(camera, old self) and @end(camera) == (old self).end(camera)
  claim only_laid_on_top(old @crossings, @crossings, camera, frame)
  claim result or identical(self, old self)
  spec path = (old @paths)[camera]
  claim if result { @paths[camera] == path[..corner] + via + path[corner + 1..] }

  changes = @changes(camera, corner, via) else return false
  if not may_cross and changes.any(change => change is :forms(_)) { return false }
  @paths[camera].replace_range(corner, corner + 1, via)
  apply(edit @crossings, changes, camera, frame)
  true
}

// Returns the cameras whose cables this one would form a crossing with, if it were so rerouted.
pub fn Tangle.newly_crossed(self, camera: Size, corner: Size, via: [Point]) -> List<Size> {
  changes = @changes(camera, corner, via) else return []
  changes.filter_map(change => {
    :forms(meeting) = change else return none
    meeting.other.camera
  })
}

// Makes the changes of one drag, in which no crossing is changed twice.
fn apply(edit crossings: List<Crossing>, changes: [Change], camera: Size, frame: Size) {
  proved require are_allowed(changes, crossings, camera)
  claim only_laid_on_top(old crossings, crossings, camera, frame)
  claim every pair: Pair {
    pair.records(crossings)
      == pair.records(old crossings) + pair.gains(old crossings, camera, changes)
  }

  for done, change in changes {
    invariant every number, crossing in old crossings {
      times_changed(changes[..done], number) > 0 or crossings[number] == crossing
    }

    // The records are those at the start, and what the changes so far have gained.
    invariant every pair: Pair {
      pair.records(crossings)
        == pair.records(old crossings) + pair.gains(old crossings, camera, changes[..done])
    }

    spec before = crossings
    match change {
      :slides(number, meeting) => crossings[number].slide(camera, meeting)
      :clears(number) => crossings[number].cleared = frame
      :forms(meeting) => crossings.push(meeting.on_top(camera, frame))
    }

    // No earlier change was to the same crossing, so this one does just what it was meant to.
    prove if change is :slides(number, _) | :clears(number) {
      before[number] == (old crossings)[number]
    }

    prove every pair: Pair {
      pair.records(crossings) == pair.records(before) + pair.gain(old crossings, camera, change)
    }
  }
}

// Returns what a drag would do to the crossings, or none if it would move a pinned stretch.
fn Tangle.changes(self, camera: Size, corner: Size, via: [Point]) -> List<Change>? {
  require camera < @paths.size and 1 <= corner < @paths[camera].size - 1
  spec rerouted =
    @paths.with_item_at(camera, @paths[camera][..corner] + via + @paths[camera][corner + 1..])
  claim if result is some(changes) { are_allowed(changes, @crossings, camera) }
  claim if result is some(changes) {
    every pair: Pair {
      pair.may_have(pair.records(@crossings) + pair.gains(@crossings, camera, changes), rerouted)
    }
  }

  (first, gained) = (corner - 1, via.size - 1)
  before = Layout { paths: @paths, camera, path: @paths[camera] }
  after = Layout { ..before, path: before.path[..corner] + via + before.path[corner + 1..] }
  pins = @crossings
    .filter(each => each.cleared is none and each.lower == Strand { camera, segment: first })
    .map(pin => Touch { segment: first, other: pin.upper })
  survey = after.survey(first, corner + gained, pins)
  spec surveyed = survey
  splice = Splice { camera, corner, gained, touches: survey.touches }

  var found = take survey.crossings, changes = List<Change>(), passages = List<Passage>()
  for number, crossing in @crossings {
    invariant every change in changes { change.is_allowed(@crossings, camera) }
    invariant every passage in passages {
      passage.number is some(n)
        and passage.alone().is_allowed(@crossings, camera)
        and passage.meeting.other.camera == @crossings[n].lower.camera
    }

    invariant every n: Size {
      times_changed(changes, n) + passages.count(passage => passage.number == n) <= Int(n < number)
    }

    // The records that the splice reaches give way to one for each crossing that was found.
    invariant every pair: Pair {
      pair.records(@crossings[..number])
          + pair.gains(@crossings, camera, changes)
          + passages.sum(passage => pair.gain(@crossings, camera, passage.alone()))
          + pair.times_met(camera, found)
        == pair.times_met(camera, surveyed.crossings)
          + pair.records_left(@crossings[..number], splice)
    }

    meeting = crossing.seen_from(camera) else continue
    if crossing.cleared is not none { continue }
    if not splice.reaches(meeting) {
      if meeting.segment > corner { changes.push(:slides(number, splice.renumbered(meeting))) }
      continue
    }

    // The first segment keeps its start, and with it any cable that it still crosses. A pin isn't
    // carried off that segment by a new run, since that would trap the slack along it.
    kept = found.find_where(new => {
      new.meeting.other.camera == meeting.other.camera
        and new.touches.has(meeting.touch())
        and (crossing.upper.camera == camera or new.meeting.segment == first)
    })

    if meeting.segment == first and kept is some(index) {
      changes.push(:slides(number, found.remove(index).meeting))
    } else if crossing.lower.camera == camera {
      return none
    } else {
      passages.push(Passage { meeting, number })
    }
  }

  prove every pair: Pair {
    pair.may_have(
      pair.times_met(camera, surveyed.crossings) + pair.records_left(@crossings, splice),
      rerouted,
    )
  } by {
    count_surveyed(pair, surveyed, after, first, corner + gained, rerouted)
    count_left(pair, @crossings, splice)
    lies_as_before(pair, pair.earlier(splice).records(@crossings), @paths, rerouted, splice, via)
    if not pair.is_surveyed(camera, first, corner + gained, surveyed.touches) {
      prove pair.earlier(splice).may_have(pair.earlier(splice).records(@crossings), @paths)
    }
  }

  passages.append(found.map(contact => Passage { meeting: contact.meeting, number: none }))

  // Another cable can also get in or out of the swept floor by way of this one's outlet.
  var outlets = List<Meeting>()
  if passages.size > 1 and survey.touches.any(touch => touch.segment == 0) {
    outlets = survey.outlets + before.survey(first, corner, []).outlets
  }

  changes.append(@follow(passages, outlets))
  prove every pair: Pair {
    pair.records(@crossings) + pair.gains(@crossings, camera, changes)
      == pair.times_met(camera, surveyed.crossings) + pair.records_left(@crossings, splice)
  }

  changes
}

// A cable has gained or lost segments at `corner`, and the new ones are in contacts with `touches`.
data Splice { camera: Size, corner: Size, gained: Int, touches: read Set<Touch> }

// Returns true if the splice moves the strand that a crossing is on, or the run that it ends.
fn Splice.reaches(self, meeting: Meeting) -> Bool {
  @corner - 1 <= meeting.segment <= @corner or @touches.has(@renumbered(meeting).touch())
}

fn Splice.renumbered(self, meeting: Meeting) -> Meeting {
  if meeting.segment <= @corner { return meeting }
  Meeting { ..meeting, segment: meeting.segment + @gained }
}

fn Crossing.seen_from(self, camera: Size) -> Meeting? {
  if @upper.camera == camera {
    return Meeting { segment: @upper.segment, other: @lower, at: @at }
  }

  if @lower.camera == camera {
    return Meeting { segment: @lower.segment, other: @upper, at: @at }
  }

  none
}

fn Crossing.slide(edit self, camera: Size, meeting: Meeting) {
  is_upper = @upper.camera == camera
  @upper.segment = if is_upper { meeting.segment } else { meeting.other.segment }
  @lower.segment = if is_upper { meeting.other.segment } else { meeting.segment }
  @at = meeting.at
}
