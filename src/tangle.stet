// Where the cables lie, and which lies over which.
//
// Only a Crossing is kept, and only it has a history. The other words are steps on the way to one,
// and all but the last are as seen from the cable in hand, which is the one being laid or dragged.
// - A Touch is a segment of that cable and a Strand of another that have a point in common.
// - A Contact is all the touches in one point or run that two cables share. It makes one crossing
//   if a cable changes sides there, away from the outlets, and otherwise none.
// - A Meeting is the one touch of such a contact, and the point on it, where they count as
//   crossing. So it's a crossing's place, without its frames or which cable is on top.
// - A Passage is a meeting on the old or the new path of a drag. An old and a new one that pair up
//   are one crossing that slides. Otherwise an old one clears, and a new one forms.
// - A Pair is any two strands, whether or not they meet. It's only for the proofs, which count its
//   records. Those are the crossings that name both strands, and haven't cleared.

part tangle_contacts, tangle_counts, tangle_draft, tangle_passages, tangle_reroute

import ./geometry { Point, Segment, cutting_is_meeting, meeting_is_mutual, turn }

// One straight stretch of a camera's cable. Segment 0 starts at the outlet.
pub data Strand { camera: Size, segment: Size }

// A place where one cable lies over another. It follows the upper cable as that's dragged along the
// lower one. If the two share a run, it's at the end of that which is nearer the lower cable's
// camera. Once it has cleared it never changes, and says where it was last.
pub data Crossing {
  upper: Strand,
  lower: Strand,
  at: Point,
  formed: Size,    // The first frame in which it's there.
  cleared: Size?,  // The first frame in which it's gone.
} where upper.camera != lower.camera

// A cable on the floor, from its outlet to its camera.
pub type Path = List<Point> where it.size >= 1

// A crossing's number is its place in `crossings`, which keeps those that have cleared too.
pub type Tangle { pub readonly paths: List<Path>, pub readonly crossings: List<Crossing> = [] }
  // **One record.** Two strands have one record if they cross cleanly, and at most one if they only
  // touch. They have none if they're apart, or if one starts at its outlet on the other.
  claim every pair: Pair { pair.may_have(pair.records(@crossings), @paths) }

// Lays the cables. Where two cross, the one with the higher layer is on top, or else the later one.
pub fn Tangle.new(take paths: List<Path>, layers: [Int]) -> Tangle {
  require layers.size == paths.size
  claim result.paths == old paths
  claim every crossing in result.crossings { crossing.cleared is none }

  var crossings = List<Crossing>()
  for camera, layer in layers {
    invariant every pair: Pair {
      if pair.top(layers) < camera {
        pair.may_have(pair.records(crossings), paths)
      } else {
        pair.records(crossings) == 0
      }
    }

    path = paths[camera]
    layout = Layout { paths, camera, path }
    survey = layout.survey(0, path.size - 2, [])
    prove every pair: Pair {
      if pair.top(layers) == camera {
        pair.may_have(pair.times_met(camera, survey.crossings), paths)
      }
    } by {
      count_surveyed(pair, survey, layout, 0, path.size - 2, paths)
    }

    spec before = crossings
    for at, contact in survey.crossings {
      invariant every pair: Pair {
        pair.records(crossings)
          == pair.records(before)
            + if pair.top(layers) == camera {
              pair.times_met(camera, survey.crossings[..at])
            } else {
              0
            }
      }

      meeting = contact.meeting
      other = meeting.other.camera
      if (layer, camera) > (layers[other], other) { crossings.push(meeting.on_top(camera, 0)) }
    }
  }

  Tangle { paths, crossings }
}

// Returns how things would be if every other cable were wound back to its outlet.
pub fn Tangle.with_only(self, camera: Size) -> Tangle {
  var paths: List<Path> = @paths.map(path => [path[0]])
  paths[camera] = @paths[camera]
  Tangle { paths }
}

// The crossing with this number is still there, and this camera's cable is underneath in it.
pub spec fn Tangle.is_underneath_at(self, camera: Int, number: Int) -> Bool {
  0 <= number < @crossings.size
    and @crossings[number].cleared is none
    and @crossings[number].lower.camera == camera
}

// Returns the number of the crossing nearest the camera in which its cable is underneath.
pub fn Tangle.pin(self, camera: Size) -> Size? {
  claim if result is some(number) { @is_underneath_at(camera, number) }
  claim if result is none {
    every number in 0..@crossings.size { not @is_underneath_at(camera, number) }
  }

  var nearest: Size? = none, furthest_along = (0, 0)
  for number, crossing in @crossings {
    if crossing.cleared is not none or crossing.lower.camera != camera { continue }
    along = (crossing.lower.segment, @segment(crossing.lower).progress(crossing.at))
    if nearest is none or along > furthest_along { (nearest, furthest_along) = (number, along) }
  }

  nearest
}

fn Tangle.segment(self, strand: Strand) -> Segment {
  segment_of(@paths[strand.camera], strand.segment)
}

// Returns the crossing in which a camera's cable has come to lie on top here.
fn Meeting.on_top(self, camera: Size, frame: Size) -> Crossing {
  upper = Strand { camera, segment: @segment }
  Crossing { upper, lower: @other, at: @at, formed: frame, cleared: none }
}

// Every crossing that was there before has the same number, the same first frame, and the same
// cable on top of the same other one. One that had cleared hasn't changed at all.
pub spec fn keeps_order(before: [Crossing], after: [Crossing]) -> Bool {
  before.size <= after.size and every number, crossing in before {
    after[number].upper.camera == crossing.upper.camera
      and after[number].lower.camera == crossing.lower.camera
      and after[number].formed == crossing.formed
      and (crossing.cleared is none or after[number] == crossing)
  }
}

// The crossings that were there keep their order. Any that has formed or cleared since has this
// camera's cable on top, and gives this frame. So the cable hasn't come out from under another, and
// no crossing has given way to one that's the other way up.
pub spec fn only_laid_on_top(
  before: [Crossing],
  after: [Crossing],
  camera: Int,
  frame: Int,
) -> Bool {
  keeps_order(before, after) and every number, crossing in after {
    is_new = number >= before.size
    was_cleared = not is_new and before[number].cleared is not none
    (not is_new or (crossing.upper.camera == camera and crossing.formed == frame))
      and if crossing.cleared is some(cleared) and not was_cleared {
        crossing.upper.camera == camera and cleared == frame
      }
  }
}

// Only this camera's cable has moved, and it's still plugged in at the same place.
pub spec fn Tangle.moved_only(self, camera: Int, before: Tangle) -> Bool {
  @paths.size == before.paths.size and every index, path in @paths {
    if index == camera { path[0] == before.paths[index][0] } else { path == before.paths[index] }
  }
}

pub fn Tangle.end(self, camera: Size) -> Point {
  require camera < @paths.size

  @paths[camera][@paths[camera].size - 1]
}

// Lays more cable, from its end to `to`. The camera rolls there first, so the way has to be clear
// of other cables.
pub fn Tangle.extend(edit self, camera: Size, to: Point) {
  require camera < @paths.size
  proved require @is_clear_way(camera, to)

  @paths[camera].push(to)
}

// A cable from this one's end to `to` would meet no other.
pub spec fn Tangle.is_clear_way(self, camera: Size, to: Point) -> Bool {
  camera < @paths.size and every other, path in @paths {
    other == camera or Segment { from: @end(camera), to }.misses(path)
  }
}
