// Shoves cameras about at random, and holds every roll and pull to rules 1 to 4 of NOTES.md, and
// every stop to rule 6. The geometry is the tests' own, and shares nothing with the library's.

import random
import ../src/drag { Pull }
import ../src/floor { Bend, Thing }
import ../src/geometry { Point, Segment }
import ../src/plan { Camera, Plan }
import ../src/refusal { Stop }
import ../src/sketch { at, box, camera_on, plan_for }
import ../src/stage { Stage }
import ../src/tangle { Crossing, Strand }
import ./measures { distance, distance_to_path, length, offset }
import ./passings { expect_one_record_for_each_crossing, uncleared }
import ./random_plans { Studio, random_plan, somewhere }
import ./snags { caught_on }

fn angle(from: (F64, F64), to: (F64, F64)) -> F64 {
  (from.0 * to.1 - from.1 * to.0).atan2(from.0 * to.0 + from.1 * to.1)
}

fn winding(path: [Point], center: Point) -> F64 {
  var total = 0.0
  for i in 1..path.size {
    total += angle(offset(center, path[i - 1]), offset(center, path[i]))
  }

  total
}

// A cable's winding around a thing changes only as its ends go around that. If the cable jumped
// over the thing, this would be out by a whole turn.
fn keeps_its_side(before: [Point], center_before: Point, after: [Point], center: Point) -> Bool {
  at_outlet = angle(offset(center_before, before[0]), offset(center, after[0]))
  at_camera =
    angle(offset(center_before, before[before.size - 1]), offset(center, after[after.size - 1]))
  (winding(after, center) - winding(before, center_before) - at_camera + at_outlet).abs() < 0.001
}

fn expect_nothing_collides(plan: Plan, before: Stage, after: Stage) {
  for index, camera in plan.cameras {
    (old_path, path) = (before.tangle.paths[index], after.tangle.paths[index])
    (position, radius) = (after.position(index), F64(camera.radius) - 0.000_001)
    expect path[0] == camera.cable.outlet and length(path) <= F64(camera.cable.length) + 0.000_001
    expect distance_to_path(position, box(0, 0, 10_000, 10_000) + [at(0, 0)]) >= radius

    for other, neighbor in plan.cameras {
      if other == index { continue }
      expect distance(position, after.position(other)) >= radius + F64(neighbor.radius)
      expect distance_to_path(position, after.tangle.paths[other]) >= radius
      expect keeps_its_side(old_path, before.position(other), path, after.position(other))
    }

    for scenery in plan.scenery {
      corners = scenery.outline
      expect distance_to_path(position, corners + [corners[0]]) >= radius

      // These are just inside the three corners that every piece has.
      for (corner, x, y) in [(0, 3, 1), (1, -1, 1), (2, -1, -3)] {
        inside = at(corners[corner].x + x, corners[corner].y + y)
        expect keeps_its_side(old_path, inside, path, inside)
      }
    }
  }
}

// Returns how many times, on balance, each cable passes over each other.
fn expect_crossings_are_recorded(stage: Stage) -> Map<(Int, Int), Int> {
  for record in uncleared(stage.tangle) {
    for strand in [record.upper, record.lower] {
      path = stage.tangle.paths[strand.camera]
      expect distance_to_path(record.at, path[strand.segment..=strand.segment + 1]) < 1.0
    }
  }

  expect_one_record_for_each_crossing(stage.tangle)
}

fn expect_order_is_kept(mover: Int, frame: Int, before: Stage, after: Stage) {
  for number, crossing in after.tangle.crossings {
    earlier = before.tangle.crossings.get(number) else {
      expect crossing.upper.camera == mover and crossing.formed == frame
      expect crossing.cleared is none or crossing.cleared == frame
      continue
    }

    expect (crossing.upper.camera, crossing.lower.camera, crossing.formed)
      == (earlier.upper.camera, earlier.lower.camera, earlier.formed)
    if earlier.cleared is not none { expect crossing == earlier }
    if crossing.cleared != earlier.cleared {
      expect crossing.upper.camera == mover and crossing.cleared == frame
    }
  }
}

// Returns how near two paths of one segment each come.
fn gap(a: [Point; 2], b: [Point; 2]) -> F64 {
  if straddles(a, b) and straddles(b, a) { return 0.0 }
  min(
    min(distance_to_path(a[0], b), distance_to_path(a[1], b)),
    min(distance_to_path(b[0], a), distance_to_path(b[1], a)),
  )
}

fn straddles(segment: [Point; 2], line: [Point; 2]) -> Bool {
  along = offset(line[0], line[1])
  angle(along, offset(line[0], segment[0])) * angle(along, offset(line[0], segment[1])) < 0.0
}

fn gap_to_path(segment: [Point; 2], path: [Point]) -> F64 {
  var nearest = distance_to_path(path[0], segment)
  for i in 1..path.size { nearest = min(nearest, gap(segment, [path[i - 1], path[i]])) }
  nearest
}

// Returns how much room a round pedestal would leave between itself and a thing as it rolled.
fn clearance(plan: Plan, stage: Stage, camera: Int, to: Point, thing: Thing) -> F64 {
  way = [stage.position(camera), to]
  from_center = match thing {
    :wall => F64(min(min(to.x, to.y), min(plan.width - to.x, plan.depth - to.y)))
    :cable(other) => gap_to_path(way, stage.tangle.paths[other])
    :camera(other) => distance_to_path(stage.position(other), way) - F64(plan.cameras[other].radius)
    :scenery(index) => {
      corners = plan.scenery[index].outline
      gap_to_path(way, corners + [corners[0]])
    }
  }

  from_center - F64(plan.cameras[camera].radius)
}

// Returns how much cable lies between a crossing and the lower cable's camera.
fn distance_to_camera(stage: Stage, crossing: Crossing) -> F64 {
  length([crossing.at] + stage.tangle.paths[crossing.lower.camera][crossing.lower.segment + 1..])
}

fn expect_stop_is_explained(plan: Plan, stage: Stage, camera: Int, to: Point, stop: Stop) {
  match stop {
    :blocked(thing) => {
      // The corners of the largest octagon stick out by 21 mm, and two may meet.
      expect thing != :camera(camera) and thing != :cable(camera)
      expect clearance(plan, stage, camera, to, thing)
        < if thing is :camera(_) { 42.0 } else { 21.0 }
    }
    :pinned(number) => {
      (pins, blamed) = (
        uncleared(stage.tangle).filter(crossing => crossing.lower.camera == camera),
        stage.tangle.crossings[number],
      )

      // A crossing's place is rounded to the millimeter.
      expect pins.has(blamed)
      expect pins.all(
        pin => distance_to_camera(stage, pin) > distance_to_camera(stage, blamed) - 2.0
      )
    }
    :out_of_cable => {
      path = stage.tangle.paths[camera] + [to]
      expect length(path) > F64(plan.cameras[camera].cable.length) - 1.0
    }
  }
}

fn random_leg(edit rng: random.Rng, studio: Studio, from: Point) -> Segment {
  reach = 1500 / studio.grid
  to = at(
    from.x + rng.between(-reach, reach) * studio.grid,
    from.y + rng.between(-reach, reach) * studio.grid,
  )

  Segment { from, to }
}

// Takes in up to `most` millimeters of some camera's cable, as an assistant would.
fn tug(edit rng: random.Rng, plan: Plan, edit stage: Stage, most: Size, frame: Size) {
  (camera, before) = (rng.below(4), stage)
  _ = stage.take_in(camera, stage.laid(camera) - rng.below(most * 1000), frame)
  expect_nothing_collides(plan, before, stage)
  expect_order_is_kept(camera, frame, before, stage)
  for other, path in stage.tangle.paths {
    expect other == camera or path == before.tangle.paths[other]
    expect length(path) <= length(before.tangle.paths[other]) + 0.000_001
    expect Set.of(stage.snags(other)) == caught_on(plan, stage.tangle.paths, other)
  }
}

// Returns the stage after the rolls, and why each one that was refused was.
fn shove(seed: Int, studio: Studio, rolls: Int, is_tended: Bool = false) -> (Stage, List<Stop>) {
  var rng = random.new(seed)
  plan = random_plan(edit rng, studio)
  var stage = Stage.new(plan), stops = List<Stop>()
  net_passes = expect_crossings_are_recorded(stage)
  for frame in 1..=rolls {
    if is_tended {
      tug(edit rng, plan, edit stage, if frame % 10 == 0 { 30_000 } else { 500 }, frame)
      expect expect_crossings_are_recorded(stage) == net_passes or studio.has_floor_outlets
    }

    camera = rng.below(4)
    leg = random_leg(edit rng, studio, stage.position(camera))

    // Some legs are taken in one stride, and some in many, as they are in a rehearsal.
    strides = if rng.chance(0.8) { 1 } else { 2 + rng.below(20) }
    for stride in 1..=strides {
      (before, next) = (stage, leg.point_at(stride, strides))
      if stage.roll(camera, leg, next, frame)?.stop is some(stop) {
        expect stage.tangle == before.tangle
        expect_stop_is_explained(plan, stage, camera, next, stop)
        stops.push(stop)
        break
      }

      expect stage.position(camera) == next
      expect_nothing_collides(plan, before, stage)
      expect expect_crossings_are_recorded(stage) == net_passes or studio.has_floor_outlets
      expect_order_is_kept(camera, frame, before, stage)
      for other in 0..4 {
        expect Set.of(stage.snags(other)) == caught_on(plan, stage.tangle.paths, other)
      }
    }
  }

  (stage, stops)
}

test "no roll breaks a rule" (seed: Int, studio: Studio) {
  set_time_limit(120s)
  _ = shove(seed, studio, 400)
}

test "no pull by an assistant breaks a rule" (seed: Int, studio: Studio) {
  set_time_limit(120s)
  _ = shove(seed, studio, 200, is_tended: true)
}

// Rounding to the millimeter matters most here, and cables often touch pedestals and each other.
fn jostle(seed: Int, is_tended: Bool) {
  var rng = random.new(seed), plan = plan_for([])
  size = [20, 60, 900][rng.below(3)]
  while plan.cameras.size < 4 {
    path = List.filled_by(2 + rng.below(4), _ => at(rng.below(size), rng.below(size)))
    cable_length = (length(path).to_int() else panic("it's a number")) + 1 + rng.below(size)
    plan.cameras.push(Camera { ..camera_on(path, cable_length), radius: 1 + rng.below(size / 10) })
    _ = Stage.new(plan) catch _ { plan.cameras.truncate(rng.below(plan.cameras.size)) }
  }

  var stage = Stage.new(plan)
  for frame in 1..=300 {
    if is_tended {
      tug(edit rng, plan, edit stage, size / 10, frame)
      _ = expect_crossings_are_recorded(stage)
    }

    (camera, before) = (rng.below(4), stage)
    (from, reach) = (stage.position(camera), 1 + rng.below(size / 3))
    to = at(from.x + rng.between(-reach, reach), from.y + rng.between(-reach, reach))
    if stage.roll(camera, Segment { from, to }, to, frame) is not none { continue }
    expect_nothing_collides(plan, before, stage)
    _ = expect_crossings_are_recorded(stage)
    expect Set.of(stage.snags(camera)) == caught_on(plan, stage.tangle.paths, camera)
  }
}

test "no roll breaks a rule among tiny cameras that are crowded together" (seed: Int) {
  set_time_limit(120s)
  jostle(seed, is_tended: false)
}

test "no pull breaks a rule among tiny cameras that are crowded together" (seed: Int) {
  set_time_limit(120s)
  jostle(seed, is_tended: true)
}

// Returns the crossings as they'd be if each camera had the number that's given for it, in order.
fn renumbered(stage: Stage, number: [Int]) -> List<Crossing> {
  var crossings = uncleared(stage.tangle)
  for edit crossing in crossings {
    crossing = Crossing {
      ..crossing,
      upper: Strand { ..crossing.upper, camera: number[crossing.upper.camera] },
      lower: Strand { ..crossing.lower, camera: number[crossing.lower.camera] },
    }
  }

  crossings.sorted_by(
    each => (each.upper.camera, each.upper.segment, each.lower.camera, each.lower.segment)
  )
}

test "renumbering the cameras changes no roll" (seed: Int, studio: Studio) {
  set_time_limit(120s)
  var rng = random.new(seed), number = [0, 1, 2, 3]
  var plan = random_plan(edit rng, studio)
  for index in 0..4 { plan.cameras[index].cable.layer = index }
  rng.shuffle(edit number)

  var stage = Stage.new(plan)
  var twin = Stage.new(Plan { ..plan, cameras: number.map(index => plan.cameras[index]) })
  for frame in 1..=200 {
    (ours, theirs) = (renumbered(stage, [0, 1, 2, 3]), renumbered(twin, number))
    expect ours.size == theirs.size
    for i, crossing in ours {
      expect Crossing { ..theirs[i], at: crossing.at } == crossing
      expect distance(crossing.at, theirs[i].at) < 1.5
    }

    // A crossing that's just halfway between two millimeters may be rounded either way. A cable
    // that's pinned there then lies a little differently.
    if ours != theirs { return }

    camera = rng.below(4)
    leg = random_leg(edit rng, studio, twin.position(camera))
    _ = twin.roll(camera, leg, leg.to, frame)
    _ = stage.roll(number[camera], leg, leg.to, frame)
    expect twin.tangle.paths[camera] == stage.tangle.paths[number[camera]]
  }
}

test "random rolls do form and clear crossings, and stop for every reason" {
  set_time_limit(120s)
  studio = each(Studio.all)
  var crossings = List<Crossing>(), stops = List<Stop>()
  for seed in 0..40 {
    (stage, refusals) = shove(seed, studio, 400)
    crossings.extend(stage.tangle.crossings)
    stops.append(refusals)
  }

  expect crossings.count(crossing => crossing.formed > 0) >= 10
  expect crossings.count(crossing => crossing.cleared is not none) >= 10
  expect stops.has(:out_of_cable) and stops.any(stop => stop is :pinned(_))
  expect stops.has(:blocked(:wall)) and stops.has(:blocked(:scenery(0)))
  expect stops.has(:blocked(:camera(0))) and stops.has(:blocked(:cable(0)))
}

test "a cable is only called tight when it's caught at every bend" (seed: Int, studio: Studio) {
  set_time_limit(120s)
  (stage, _) = shove(seed, studio, 100)
  for camera in 0..4 {
    var alone = stage.tangle.with_only(camera)
    if Pull { camera, floor: stage.floor, frame: 0 }.drag(edit alone, 1) { continue }
    path = alone.paths[camera]
    for corner in 1..path.size - 1 {
      expect stage.floor.snag(camera, Bend.of(path, corner)) is not none
    }
  }
}

test "on a bare floor, a camera can go wherever a straight cable would reach" (seed: Int) {
  var rng = random.new(seed)
  var stage = Stage.new(plan_for([camera_on([at(0, 0), at(3000, 4000)], 8000)]))
  for frame in 1..=50 {
    to = somewhere(edit rng, :loose)
    stop = stage.roll(0, Segment { from: stage.position(0), to }, to, frame)?.stop
    expect stop == if to.x * to.x + to.y * to.y <= 8000 * 8000 { none } else { some(:out_of_cable) }
  }
}

test "a cable is only held fast once the slack beyond its pin is won" (seed: Int, studio: Studio) {
  set_time_limit(120s)
  var stage = shove(seed, studio, 20).0
  for camera in 0..4 {
    _ = stage.take_in(camera, 0, 21)
    path = stage.tangle.paths[camera]
    pin = stage.tangle.pin(camera).map(number => stage.tangle.crossings[number])
    first = (pin?.lower.segment else 0) + 1
    for corner in first..path.size - 1 {
      if stage.floor.snag(camera, Bend.of(path, corner)) is not none { continue }
      bend = Bend { ..Bend.of(path, corner), from: pin?.at else panic("nothing holds this bend") }
      tight = [bend.from] + stage.floor.corners_in_the_way(camera, bend) + [bend.to]

      // The 50 mm that a pin holds may lead straight away from the camera, and its ends are
      // rounded.
      expect corner == first and length([bend.from, bend.corner, bend.to]) - length(tight) < 105.0
    }
  }
}
