// Watches random shows whose scenery changes, and holds every frame to rules 2, 4, 9 and 10 of
// NOTES.md. The geometry here shares nothing with the library's.

import studio { CameraState, Concern, Plan, Point, Rehearsal, Scenery, Thing }
import ./measures { covers, distance_to_path, pieces_passed_through }
import ./playback { concerns_in, played, snags_among }
import ./random_plans { Studio, random_show, with_scene_changes }
import ./snags { caught_on }

fn changing_show(seed: Int, kind: Studio) -> Plan {
  with_scene_changes(random_show(seed, kind, is_tended: seed % 2 == 0), seed, kind)
}

fn distance_to(piece: Scenery, point: Point) -> F64 {
  if covers(piece, F64(point.x), F64(point.y)) { return 0.0 }
  distance_to_path(point, piece.outline + [piece.outline[0]])
}

// Is positive if the point is on the inner side of the edge from `a` to `b`.
fn depth(a: Point, b: Point, point: Point) -> F64 {
  F64((b.x - a.x) * (point.y - a.y) - (b.y - a.y) * (point.x - a.x))
}

// Cuts off what's outside each side in turn, and returns true if any of the segment is left.
fn goes_inside(piece: Scenery, from: Point, to: Point) -> Bool {
  var enters = 0.0, leaves = 1.0
  for i, a in piece.outline {
    b = piece.outline[(i + 1) % piece.outline.size]
    (start, end) = (depth(a, b, from), depth(a, b, to))
    if start <= 0.0 and end <= 0.0 { return false }
    if start <= 0.0 { enters = max(enters, start / (start - end)) }
    if end <= 0.0 { leaves = min(leaves, start / (start - end)) }
  }

  enters < leaves
}

fn is_cut_by(piece: Scenery, cable: [Point]) -> Bool {
  for i in 1..cable.size {
    if goes_inside(piece, cable[i - 1], cable[i]) { return true }
  }

  false
}

// The obstacle is in the piece's place, with these others on the floor.
fn is_in_the_way(
  plan: Plan,
  cameras: [CameraState],
  obstacle: Thing,
  piece: Scenery,
  others: [Scenery],
) -> Bool {
  match obstacle {
    // The corners of the largest octagon stick out by 21 mm.
    :camera(index) =>
      distance_to(piece, cameras[index].position) < F64(plan.cameras[index].radius + 21)
    :cable(index) => is_cut_by(piece, cameras[index].cable)
      or not pieces_passed_through(others + [piece], cameras[index].cable).is_empty()
    :scenery(_) | :wall => false
  }
}

// A piece that's due is on the floor, or else is delayed by something that really was in its way.
fn expect_scenery_as_planned(plan: Plan, now: Rehearsal, before: [CameraState]) {
  (frame, on_floor) = (now.current_frame(), now.scenery())
  expect on_floor == Set.of(on_floor).keys().sorted()
  for number, piece in plan.scenery {
    delays = now.delays().filter(delay => delay.piece == number and delay.last_frame == frame)
    is_due = piece.set <= frame < (piece.struck else frame + 1)
    expect Int(on_floor.has(number)) + delays.size == Int(is_due)
    for delay in delays {
      expect delay.first_frame == piece.set
      expect is_in_the_way(
        plan,
        before,
        delay.obstacle,
        piece,
        on_floor.map(each => plan.scenery[each]),
      )
    }
  }
}

fn expect_clear_of(plan: Plan, pieces: [Scenery], cameras: [CameraState]) {
  for index, state in cameras {
    for piece in pieces {
      expect distance_to(piece, state.position) >= F64(plan.cameras[index].radius) - 0.000_001
      expect not is_cut_by(piece, state.cable)
    }
  }
}

fn expect_nothing_absent_is_blamed(plan: Plan, now: Rehearsal) {
  absent = List
    .filled_by(plan.scenery.size, number => number)
    .filter(number => not now.scenery().has(number))
    .map(number => Thing.scenery(number))
  (cables, warnings) = (now.cameras().map(state => state.cable), now.warnings())
  for camera in 0..4 {
    concerns = concerns_in(warnings, camera, now.current_frame())
    expect not absent.any(thing => concerns.has(:blocked(thing)))
    expect snags_among(concerns) == caught_on(plan, cables, camera, absent)
  }
}

test "no change of scenery breaks a rule" (seed: Int, kind: Studio) {
  set_time_limit(120s)
  plan = changing_show(seed, kind)
  finished = played(plan)
  var watched = Rehearsal.new(plan)
  for frame in 0..=finished.current_frame() {
    (before, were_on_floor) = (watched.cameras(), watched.scenery())
    watched.play_to(frame)
    pieces = watched.scenery().map(number => plan.scenery[number])
    expect_scenery_as_planned(plan, watched, before)
    expect_clear_of(plan, pieces, watched.cameras())
    expect_nothing_absent_is_blamed(plan, watched)
    if watched.scenery() != were_on_floor {
      expect_clear_of(plan, pieces, before)
      expect before.all(state => pieces_passed_through(pieces, state.cable).is_empty())
    }
  }

  // Only the one that was played to its end at once could skip frames.
  expect watched.is_over() and watched.warnings() == finished.warnings()
  expect watched.delays() == finished.delays() and watched.cameras() == finished.cameras()

  for _ in 0..10 { watched.play_to(watched.current_frame() + 1) }
  expect watched.scenery() == finished.scenery() and watched.cameras() == finished.cameras()
}

test "while nobody pulls, no change of scenery moves a cable" (seed: Int, kind: Studio) {
  var plan = with_scene_changes(random_show(seed, kind, is_tended: false), seed, kind)
  for edit camera in plan.cameras { camera.moves.clear() }
  var rehearsal = Rehearsal.new(plan)
  laid = rehearsal.cameras()
  rehearsal.play_to_end()
  expect rehearsal.cameras() == laid
}

test "random pieces do stop cameras, catch cables, and wait for both" {
  set_time_limit(120s)
  var concerns = List<Concern>(), obstacles = List<Thing>(), set_late = 0
  for seed in 0..40 {
    plan = changing_show(seed, :aligned)
    rehearsal = played(plan)
    obstacles.append(rehearsal.delays().map(delay => delay.obstacle))
    set_late += rehearsal.delays().count(delay => rehearsal.scenery().has(delay.piece))
    concerns.append(rehearsal.warnings().map(warning => warning.concern).filter(concern => {
      concern is :blocked(:scenery(piece)) | :snagged(:scenery(piece))
        and plan.scenery[piece].set > 0
    }))
  }

  expect concerns.any(concern => concern is :blocked(_))
    and concerns.any(concern => concern is :snagged(_))
  expect obstacles.has(:camera(0)) and obstacles.has(:cable(0)) and set_late > 0
}
