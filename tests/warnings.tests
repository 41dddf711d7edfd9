// Watches random rehearsals a frame at a time, and holds their warnings to rules 5 and 6 of
// NOTES.md.

import math { pi, tau }
import random
import studio { Camera, CameraState, Concern, Plan, Point, Rehearsal, Shot, Warning }
import ./measures { distance }
import ./playback { concerns_in, played, snags_among }
import ./random_plans { Studio, random_show }
import ./snags { caught_on }

// Points around a pedestal or along a cable, no more than 50 mm apart.
type Dots = List<(F64, F64)>

fn pedestal_dots(center: Point, radius: Int) -> Dots {
  List.filled_by(32, i => {
    bearing = tau * F64(i) / 32.0
    (F64(center.x) + F64(radius) * bearing.cos(), F64(center.y) + F64(radius) * bearing.sin())
  })
}

fn cable_dots(path: [Point]) -> Dots {
  var dots: Dots = []
  for i in 1..path.size {
    (from, x, y) = (path[i - 1], path[i].x - path[i - 1].x, path[i].y - path[i - 1].y)
    count = 1 + (x.abs() + y.abs()) / 50
    for j in 0..=count {
      part = F64(j) / F64(count)
      dots.push((F64(from.x) + F64(x) * part, F64(from.y) + F64(y) * part))
    }
  }

  dots
}

// Returns how many millimeters into the picture the furthest dot is, going by bearings.
fn intrusion(dots: Dots, eye: Point, shot: Shot, nearest: Int) -> F64 {
  heading = F64(shot.subject.y - eye.y).atan2(F64(shot.subject.x - eye.x))
  var furthest = -F64.infinity()
  for (x, y) in dots {
    range = (x - F64(eye.x)).hypot(y - F64(eye.y))
    turned = ((y - F64(eye.y)).atan2(x - F64(eye.x)) - heading).abs()
    off_center = min(turned, tau - turned)
    ahead = range * off_center.cos()
    within_angle = range * max(F64(shot.angle) * pi / 360.0 - off_center, -pi / 2.0).sin()
    furthest = max(furthest, min(within_angle, min(ahead - F64(nearest), F64(shot.depth) - ahead)))
  }

  furthest
}

fn expect_sightings(
  plan: Plan,
  frame: Int,
  cameras: [CameraState],
  viewer: Int,
  concerns: [Concern],
) {
  on_air = plan.shots.filter(shot => shot.camera == viewer and shot.from <= frame < shot.until)
  if on_air.is_empty() {
    expect not concerns.any(concern => concern is :sees(_))
    return
  }

  eye = cameras[viewer].position
  for index, camera in cameras {
    var of_pedestal = -F64.infinity(), of_cable = -F64.infinity()
    for shot in on_air {
      if index != viewer {
        dots = pedestal_dots(camera.position, plan.cameras[index].radius)
        of_pedestal = max(of_pedestal, intrusion(dots, eye, shot, 0))
      }

      if shot.floor_from is some(nearest) {
        of_cable = max(of_cable, intrusion(cable_dots(camera.cable), eye, shot, nearest))
      }
    }

    expect_sighting(concerns.has(:sees(:camera(index))), of_pedestal)
    expect_sighting(concerns.has(:sees(:cable(index))), of_cable)
  }
}

// A near miss may go either way, by half the gap between dots or the corner of an octagon.
fn expect_sighting(is_warned: Bool, depth: F64) {
  if depth > 0.01 { expect is_warned }
  if depth < -50.0 { expect not is_warned }
}

fn expect_holdups(
  camera: Camera,
  frame: Int,
  before: CameraState,
  now: CameraState,
  concerns: [Concern],
) {
  for number, move in camera.moves {
    expect concerns.has(:late(number)) == (move.due <= frame and now.arrivals.size <= number)
  }

  if now.arrivals != before.arrivals {
    expect now.arrivals == before.arrivals + [frame]
    expect now.position == (camera.moves[before.arrivals.size].route.last() else before.position)
  }

  stops = concerns.count(concern => concern is :blocked(_) | :out_of_cable | :pinned(_))
  rolled = distance(before.position, now.position)
  if camera.moves.get(before.arrivals.size) is some(move) and move.start < frame {
    expect rolled <= F64(move.speed) / 25.0 + 3.0 and stops <= 1
    if now == before { expect stops == 1 }
  } else {
    expect rolled == 0.0 and stops == 0
  }
}

test "the warnings at the end tell what happened in every frame" (seed: Int, kind: Studio) {
  set_time_limit(120s)
  plan = random_show(seed, kind, each(false, true))
  finished = played(plan)
  var watched = Rehearsal.new(plan)
  warnings = finished.warnings()
  expect warnings.map(warning => warning.first_frame).is_sorted()

  for frame in 0..=finished.current_frame() {
    before = watched.cameras()
    watched.play_to(frame)
    now = watched.cameras()
    for index, camera in plan.cameras {
      concerns = concerns_in(warnings, index, frame)
      expect_sightings(plan, frame, now, index, concerns)
      expect_holdups(camera, frame, before[index], now[index], concerns)
      expect snags_among(concerns) == caught_on(plan, now.map(state => state.cable), index)
    }
  }

  // Only the one that was played to its end at once could skip frames.
  expect watched.is_over() and watched.warnings() == warnings
  expect watched.cameras() == finished.cameras() and watched.crossings() == finished.crossings()
}

test "cutting shots into shorter ones changes no warning" (seed: Int, kind: Studio) {
  set_time_limit(120s)
  plan = random_show(seed, kind, is_tended: false)
  var rng = random.new(seed), shots = List<Shot>()
  for shot in plan.shots {
    var cuts = List.filled_by(rng.below(20), _ => rng.between(shot.from, shot.until))
    cuts = [shot.from] + cuts.sorted() + [shot.until]
    for i in reverse 1..cuts.size {
      shots.push(Shot { ..shot, from: cuts[i - 1], until: cuts[i] })
    }
  }

  (whole, cut) = (played(plan), played(Plan { ..plan, shots }))
  expect cut.warnings() == whole.warnings() and cut.current_frame() == whole.current_frame()
}

fn warnings_with_floor_from(take plan: Plan, millimeters: Int) -> List<Warning> {
  for edit shot in plan.shots { shot.floor_from = millimeters }
  played(plan).warnings()
}

test "a floor that's in shot from 0 mm ahead is like one from 1 mm" (seed: Int, kind: Studio) {
  set_time_limit(120s)
  plan = random_show(seed, kind, is_tended: false)
  expect warnings_with_floor_from(plan, 0) == warnings_with_floor_from(plan, 1)
}

test "the crossings at the end tell which were there in every frame" (seed: Int, kind: Studio) {
  set_time_limit(120s)
  plan = random_show(seed, kind, each(false, true))
  finished = played(plan)
  var watched = Rehearsal.new(plan)
  crossings = finished.crossings()
  for frame in 0..=finished.current_frame() {
    watched.play_to(frame)
    now = watched.crossings()
    for number, crossing in crossings {
      has_cleared = crossing.cleared is some(cleared) and cleared <= frame
      expect (number < now.size) == (crossing.formed <= frame)
      expect (now.get(number)?.cleared is not none) == has_cleared
    }
  }
}

test "nothing new happens once a rehearsal is over" (seed: Int, kind: Studio) {
  set_time_limit(120s)
  var rehearsal = Rehearsal.new(random_show(seed, kind, each(false, true)))
  rehearsal.play_to_end()
  (cameras, warning_count) = (rehearsal.cameras(), rehearsal.warnings().size)
  for _ in 0..100 { rehearsal.play_to(rehearsal.current_frame() + 1) }
  expect rehearsal.cameras() == cameras and rehearsal.warnings().size == warning_count
}
