// Where the cables lie, and which lies over which.

import ./geometry { Point, Segment }

// One straight stretch of a camera's cable. Segment 0 starts at the outlet.
pub data Strand { camera: Size, segment: Size }

// A place where one cable lies over another. It follows the upper cable as that's dragged along the
// lower one. Once it has cleared it never changes, and says where it was last.
pub data Crossing {
  upper: Strand,
  lower: Strand,
  at: Point,
  formed: Size,    // The first frame in which it's there.
  cleared: Size?,  // The first frame in which it's gone.
} where upper.camera != lower.camera

// A cable on the floor, from its outlet to its camera.
pub type Path = List<Point> where it.size >= 1

// A crossing's number is its place in `crossings`, which keeps those that have cleared too.
pub type Tangle { pub readonly paths: List<Path>, pub readonly crossings: List<Crossing> = [] }

// A place where `segment` of the cable in hand crosses another.
data Meeting { segment: Size, other: Strand, at: Point }

// Lays the cables. Where two cross, the one with the higher layer is on top, or else the later one.
pub fn Tangle.new(take paths: List<Path>, layers: [Int]) -> Tangle {
  require layers.size == paths.size

  var tangle = Tangle { paths }
  for camera, layer in layers {
    for meeting in tangle.meetings(camera, 0, tangle.paths[camera]) {
      other = meeting.other.camera
      if (layer, camera) > (layers[other], other) { tangle.form(camera, meeting, 0) }
    }
  }

  tangle
}

// Returns the number of the crossing nearest the camera in which its cable is underneath.
pub fn Tangle.pin(self, camera: Size) -> Size? {
  var nearest: Size? = none, furthest_along = (0, 0)
  for number, crossing in @crossings {
    if crossing.cleared is not none or crossing.lower.camera != camera { continue }
    along = (crossing.lower.segment, @segment(crossing.lower).progress(crossing.at))
    if nearest is none or along > furthest_along { (nearest, furthest_along) = (number, along) }
  }

  nearest
}

fn Tangle.segment(self, strand: Strand) -> Segment {
  path = @paths[strand.camera]
  Segment { from: path[strand.segment], to: path[strand.segment + 1] }
}

// Returns where other cables would cross `stretch`, if it were this camera's cable from segment
// `first` on.
fn Tangle.meetings(self, camera: Size, first: Size, stretch: [Point]) -> List<Meeting> {
  var found = List<Meeting>()
  for i in 1..stretch.size {
    own = Segment { from: stretch[i - 1], to: stretch[i] }
    segment = first + i - 1
    for other_camera, path in @paths {
      if other_camera == camera { continue }
      for j in 1..path.size {
        // Cables that leave the same wall box meet there, but neither lies on the other.
        if segment == 0 and j == 1 and own.from == path[0] { continue }

        // It has to be the same cable that's nudged, whichever of the two is asking.
        other = Segment { from: path[j - 1], to: path[j] }
        place = if camera < other_camera {
          own.crossing_with(other)
        } else {
          other.crossing_with(own)
        }

        if place is some(at) {
          found.push(Meeting {
            segment,
            other: Strand { camera: other_camera, segment: j - 1 },
            at,
          })
        }
      }
    }
  }

  found
}

// Records that a camera's cable has come to lie on top at `meeting`.
fn Tangle.form(edit self, camera: Size, meeting: Meeting, frame: Size) {
  upper = Strand { camera, segment: meeting.segment }
  @crossings.push(Crossing {
    upper,
    lower: meeting.other,
    at: meeting.at,
    formed: frame,
    cleared: none,
  })
}
