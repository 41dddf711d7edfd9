// How a cable follows its camera. It's paid out from a coil at the camera while that lasts. After
// that the cable on the floor is pulled straighter, from the camera backward, to win more.

import ./floor { Bend, Floor }
import ./geometry {
  Length, Point, Segment, laid_by_way_of, laid_micrometers, micrometers, micrometers_per_millimeter,
  path_micrometers, straight_is_shortest, turn,
}
import ./tangle { Tangle, only_laid_on_top }

// A pulled cable peels off the line that it lay on about this many millimeters at a time, so it
// doesn't jump across the floor to win slack that isn't needed yet.
const first_peel = 250

// A pinned cable stays put for this many millimeters beyond the crossing.
const pinned_stretch = 50

// A peel has to win this many micrometers, so that pulling soon comes to an end.
const least_gain = 1000

// Who is pulling on a cable, where, and in which frame.
pub data Pull { camera: Size, floor: read Floor, frame: Size }

// Only this cable has moved, between the same two ends. It's no longer than it was, and it has gone
// on top of what it met.
pub spec fn Pull.has_dragged(self, before: Tangle, after: Tangle) -> Bool {
  @camera < before.paths.size
    and after.moved_only(@camera, before)
    and after.paths[@camera].last() == before.paths[@camera].last()
    and laid_micrometers(after.paths[@camera]) <= laid_micrometers(before.paths[@camera])
    and only_laid_on_top(before.crossings, after.crossings, @camera, @frame)
}

pub fn fits(path: [Point], length: Length) -> Bool {
  path_micrometers(path) <= length * micrometers_per_millimeter
}

// Lays cable behind a camera that has rolled along `leg` as far as `to`.
pub fn Pull.pay_out(self, edit tangle: Tangle, leg: Segment, to: Point) {
  proved require tangle.is_clear_way(@camera, to)
  claim tangle.moved_only(@camera, old tangle) and tangle.end(@camera) == to
  claim only_laid_on_top((old tangle).crossings, tangle.crossings, @camera, @frame)

  tangle.extend(@camera, to)
  corner = tangle.paths[@camera].size - 2
  if corner == 0 { return }

  // A straight run is kept as one segment. As many short ones, each rounded to the millimeter, it
  // would zigzag and use up too much cable. That rounding mustn't put it across a cable beside it.
  bend = Bend.of(tangle.paths[@camera], corner)
  if continues(leg, bend) and @floor.obstacle(@camera, bend.area()) is none {
    _ = tangle.reroute(@camera, corner, [], @frame, may_cross: false)
  }
}

// Returns true if the bend runs forward along the leg, to within a millimeter.
fn continues(leg: Segment, bend: Bend) -> Bool {
  turn(leg.from, leg.to, bend.from).abs() <= leg.millimeters()
    and leg.progress(bend.from) <= leg.progress(bend.corner)
}

// Pulls until no more than `length` is on the floor. Returns false if the cable goes tight first.
pub fn Pull.drag(self, edit tangle: Tangle, length: Length) -> Bool {
  require @camera < tangle.paths.size
  claim @has_dragged(old tangle, tangle)
  claim result == (laid_micrometers(tangle.paths[@camera]) <= length * 1000)

  @drag_to(edit tangle, length * micrometers_per_millimeter)
}

// Does the same for an `aim` in micrometers, which may be less than nothing.
pub fn Pull.drag_to(self, edit tangle: Tangle, aim: Int) -> Bool {
  require @camera < tangle.paths.size
  claim @has_dragged(old tangle, tangle)
  claim result == (laid_micrometers(tangle.paths[@camera]) <= aim)
  claim before Pull.ease_nearest_bend(_, pulled) { laid_micrometers(pulled.paths[@camera]) > aim }

  while path_micrometers(tangle.paths[@camera]) > aim {
    if not @ease_nearest_bend(edit tangle) { return false }
  }

  true
}

// Returns the end of the pinned stretch, if that's what really holds a tight cable, and not its
// last bend. The bend after a pin may have been left just because it has too little to give.
pub fn Pull.pinned_anchor(self, tangle: Tangle) -> Point? {
  pin = tangle.crossings[try tangle.pin(@camera)]
  path = tangle.paths[@camera]
  corner = path.size - 2
  onward = Segment { from: pin.at, to: path[corner] }
  is_loose = pin.lower.segment + 1 == corner
    and onward.millimeters() > pinned_stretch
    and @floor.snag(@camera, Bend.of(path, corner)) is none
  if is_loose { onward.point_at(pinned_stretch, onward.millimeters()) } else { none }
}

// Each call that returns true has made the cable shorter, or left it as long with fewer points.
fn Pull.ease_nearest_bend(self, edit tangle: Tangle) -> Bool {
  require @camera < tangle.paths.size
  claim @has_dragged(old tangle, tangle)
  claim result or identical(tangle, old tangle)

  pin = tangle.pin(@camera).map(number => tangle.crossings[number])
  first_corner = if pin is some(crossing) { crossing.lower.segment + 1 } else { 1 }
  for corner in reverse first_corner..tangle.paths[@camera].size - 1 {
    pinned_at = if corner == first_corner { pin?.at } else { none }
    if @ease(edit tangle, corner, pinned_at) { return true }
  }

  false
}

// Cuts across one bend, by as little as wins some slack. The segment that leads to it may be
// pinned.
fn Pull.ease(self, edit tangle: Tangle, corner: Size, pinned_at: Point?) -> Bool {
  require @camera < tangle.paths.size
  claim @has_dragged(old tangle, tangle)
  claim result or identical(tangle, old tangle)

  bend = Bend.of(tangle.paths[@camera], corner)
  if @floor.snag(@camera, bend) is not none { return false }

  behind = Segment { from: bend.corner, to: pinned_at else bend.from }.millimeters()
  var distance = first_peel
  while distance * 2 <= behind {
    if @peel(edit tangle, corner, distance) { return true }
    distance *= 2
  }

  if pinned_at is none { return @straighten(edit tangle, corner) }
  behind > pinned_stretch and @peel(edit tangle, corner, behind - pinned_stretch)
}

// Pulls the cable tight from `distance` millimeters before a bend to the point after it.
fn Pull.peel(self, edit tangle: Tangle, corner: Size, distance: Size) -> Bool {
  require @camera < tangle.paths.size
  claim @has_dragged(old tangle, tangle)
  claim result or identical(tangle, old tangle)

  bend = Bend.of(tangle.paths[@camera], corner)
  back = Segment { from: bend.corner, to: bend.from }

  // Rounding puts `start` just off the cable, and so shifts the stretch before it. Whatever touches
  // that stretch rules out one side. If both sides are touched, a point that's nearer the bend may
  // round by less.
  for nearer in reverse 1..=distance {
    starts = back.points_around(nearer, back.millimeters())
    for start in starts {
      sliver = Bend { from: bend.from, corner: start, to: bend.corner }
      if @floor.obstacle(@camera, sliver.area()) is not none { continue }

      via = [start] + @floor.corners_in_the_way(@camera, Bend { ..bend, from: start })
      if gain(bend, via) < least_gain { return false }
      proof laid_by_way_of(tangle.paths[@camera], corner, via)
      if tangle.reroute(@camera, corner, via, @frame, may_cross: false) { return true }
      if @is_rounded_across(tangle, corner, via, starts) { continue }
      if tangle.reroute(@camera, corner, via, @frame) { return true }
    }
  }

  false
}

// Returns true if just shifting the cable to the start of `via` would put it across another, which
// it would stay off if the peel began at a different one of `starts`.
fn Pull.is_rounded_across(
  self,
  tangle: Tangle,
  corner: Size,
  via: [Point],
  starts: [Point],
) -> Bool {
  shifted = [via[0], tangle.paths[@camera][corner]]
  tangle.newly_crossed(@camera, corner, shifted).any(cable => {
    starts.any(start => not tangle.newly_crossed(@camera, corner, [start] + via[1..]).has(cable))
  })
}

// Pulls the cable tight between the points on either side of a bend.
fn Pull.straighten(self, edit tangle: Tangle, corner: Size) -> Bool {
  require @camera < tangle.paths.size
  claim @has_dragged(old tangle, tangle)
  claim result or identical(tangle, old tangle)

  bend = Bend.of(tangle.paths[@camera], corner)
  via = @floor.corners_in_the_way(@camera, bend)
  proof laid_by_way_of(tangle.paths[@camera], corner, via)
  proof straight_is_shortest(bend.from, bend.corner, bend.to)
  (via.is_empty() or gain(bend, via) > 0) and tangle.reroute(@camera, corner, via, @frame)
}

// Returns the micrometers that are won by going by `via` in place of the bend's corner.
fn gain(bend: Bend, via: [Point]) -> Int {
  before = micrometers(bend.from, bend.corner) + micrometers(bend.corner, bend.to)
  before - path_micrometers([bend.from] + via + [bend.to])
}
