// Draws routes at every angle and speed, with things as near to them and cables as short as whole
// millimeters allow, and holds the cameras to rule 11 of NOTES.md.

import random
import studio { Camera, Length, Move, Plan, Point, Rehearsal, Scenery, Thing }
import ../src/geometry { Segment, turn }
import ../src/shape { octagon }
import ../src/sketch { at, box, camera_on, on_circle, plan_for }
import ./measures { distance, distance_to_path, length }

// Camera 0 rolls straight from `from` to `to`.
data Run { from: Point, to: Point, radius: Length, speed: Length }

// Many are nearly along an axis or a diagonal, where rounding errs the same way for longest.
fn random_bearing(edit rng: random.Rng) -> F64 {
  if rng.chance(0.3) { 45.0 * F64(rng.below(8)) + rng.float() - 0.5 } else { 360.0 * rng.float() }
}

fn Run.random(edit rng: random.Rng) -> Run {
  from = at(5000, 5000)
  Run {
    from,
    to: on_circle(from, rng.between(10, [30, 300, 1000][rng.below(3)]), random_bearing(edit rng)),
    radius: rng.between(1, [5, 500][rng.below(2)]),
    speed: rng.between(20, [60, 2000, 100_000][rng.below(3)]),
  }
}

fn Run.plan(self) -> Plan {
  move = Move { start: 0, due: 10_000, speed: @speed, route: [@to] }
  plan_for([Camera { ..camera_on([@from, @from], 20_000, [move]), radius: @radius }])
}

// Returns how far a point is to the left (1) or the right (-1) of the route.
fn Run.offset(self, side: Int, point: Point) -> F64 {
  F64(side * turn(@from, @to, point)) / distance(@from, @to)
}

// Returns the corner of a pedestal that's furthest to one side.
fn Run.outer_corner(self, side: Int, center: Point, radius: Length) -> Point {
  octagon(center, radius).max_by(corner => @offset(side, corner)) else panic("it has eight")
}

// Returns how far a pedestal reaches to either side of its center.
fn Run.reach(self, radius: Length) -> F64 { @offset(1, @outer_corner(1, @from, radius)) }

// Returns a point beside the route, `part` of the way along. It leaves camera 0 `room` millimeters,
// and less than one more.
fn Run.beside(self, side: Int, part: F64, room: F64) -> Point {
  (x, y, least) = (F64(@to.x - @from.x), F64(@to.y - @from.y), @reach(@radius) + room)
  out = F64(side) * least / distance(@from, @to)
  left = (F64(@from.x) + x * part - y * out).floor().to_int() else panic("it's a number")
  bottom = (F64(@from.y) + y * part + x * out).floor().to_int() else panic("it's a number")
  [at(left, bottom), at(left + 1, bottom), at(left, bottom + 1), at(left + 1, bottom + 1)]
      .filter(point => @offset(side, point) >= least)
      .min_by(point => @offset(side, point))
    else panic("one of them is further out")
}

// Lines one side of the route with flats, spikes, cables and cameras, which all leave this `room`.
fn Run.line(self, edit rng: random.Rng, edit plan: Plan, side: Int, room: F64) {
  for _ in 0..1 + rng.below(5) {
    (start, end) = (rng.float() * 1.4 - 0.2, rng.float() * 1.4 - 0.2)
    (near, next) = (@beside(side, start, room), @beside(side, end, room))
    (far, radius) = (@beside(side, end, 2000.0), rng.between(1, 300))
    var more = plan
    match rng.below(4) {
      0 => more.scenery.push(Scenery { outline: [near, next, far] })
      1 => more.scenery.push(Scenery { outline: [near, far, @beside(side, start, 2000.0)] })
      2 => more.cameras.push(camera_on([near, next, far], 20_000))
      else => {
        center = @beside(side, start, room + @reach(radius) + 0.000_001)
        more.cameras.push(Camera { ..camera_on([center, center], 1), radius })
      }
    }

    _ = Rehearsal.new(more) catch _ { continue }
    plan = more
  }
}

// Plays a frame at a time, so as to check that camera 0 stays within 2 mm of its route.
fn Run.watch(self, plan: Plan) -> Rehearsal {
  var rehearsal = Rehearsal.new(plan), last = @from, rested = 0
  while rested < 10 {
    rehearsal.play_to(rehearsal.current_frame() + 1)
    position = rehearsal.cameras()[0].position
    expect distance_to_path(position, [@from, @to]) <= 2.0
    (last, rested) = (position, if position == last { rested + 1 } else { 0 })
  }

  rehearsal.play_to_end()
  rehearsal
}

fn Rehearsal.blockers(self) -> List<Thing> {
  @warnings().filter_map(each => if each.concern is :blocked(thing) { some(thing) } else { none })
}

fn random_side(edit rng: random.Rng) -> Int {
  if rng.chance(0.5) { 1 } else { -1 }
}

test "a route that overlaps nothing takes as long as on a bare floor, with 2 mm to spare" (
  seed: Int,
) {
  var rng = random.new(seed)
  (run, side) = (Run.random(edit rng), random_side(edit rng))
  var plan = run.plan()
  room = if rng.chance(0.7) { 0.0 } else { rng.float() }
  run.line(edit rng, edit plan, side, room)
  run.line(edit rng, edit plan, -side, 2.0 - room)

  rehearsal = run.watch(plan)
  expect rehearsal.blockers() == []
  expect rehearsal.cameras()[0].arrivals == run.watch(run.plan()).cameras()[0].arrivals
}

test "a camera stops for what's a millimeter into its route, and not for what's beside it" (
  seed: Int,
) {
  var rng = random.new(seed)
  (run, side) = (Run.random(edit rng), random_side(edit rng))
  var plan = run.plan()
  run.line(edit rng, edit plan, side, 0.0)

  // The nearest corner of a second pedestal is 1 to 2 mm into the route, on either side.
  (its_side, radius) = (random_side(edit rng), rng.between(5, 300))
  meeting = run.beside(its_side, 0.5 + 0.4 * rng.float(), -2.0 - run.reach(run.radius))
  center = run.outer_corner(its_side, run.outer_corner(its_side, meeting, run.radius), radius)
  plan.cameras.push(Camera { ..camera_on([center, center], 1), radius })
  _ = Rehearsal.new(plan) catch _ { return }

  rehearsal = run.watch(plan)
  expect rehearsal.blockers() == [:camera(plan.cameras.size - 1)]
  expect rehearsal.cameras()[0].arrivals == []
}

test "a camera that has waited rolls away from whatever was put against it" (seed: Int) {
  var rng = random.new(seed)
  (run, side) = (Run.random(edit rng), random_side(edit rng))

  // It waits for a small piece that's halfway. A second piece is set in the meantime.
  var plan = run.plan()
  (x, y) = ((run.from.x + run.to.x) / 2, (run.from.y + run.to.y) / 2)
  plan.scenery.push(Scenery { outline: box(x - 2, y - 2, x + 2, y + 2), struck: 6000 })
  var waiting = Rehearsal.new(plan) catch _ { return }
  waiting.play_to(5000)

  // That touches the pedestal, and runs past the mark, which it may touch too.
  from = waiting.cameras()[0].position
  away = Run { ..run, from, to: run.beside(side, 1.0, F64(rng.below(3)) - run.reach(run.radius)) }
  corner = away.outer_corner(side, from, run.radius)
  end = at(corner.x + away.to.x - from.x, corner.y + away.to.y - from.y)
  plan.scenery.push(Scenery { outline: [corner, end, run.beside(side, 1.0, 2000.0)], set: 5500 })

  rehearsal = run.watch(plan)
  expect rehearsal.blockers() == [:scenery(0)] and rehearsal.scenery() == [1]
  expect rehearsal.cameras()[0].arrivals.size == 1
}

// Returns a point that's nearly square to the route from one of its ends. A cable from there is
// near full stretch for longest. Some are a whole number of millimeters away, and so leave none to
// spare.
fn Run.anchor(self, edit rng: random.Rng) -> Point {
  (end, range) = (if rng.chance(0.5) { @from } else { @to }, rng.between(1500, 3000))
  bearing = F64(@to.y - @from.y).atan2(F64(@to.x - @from.x)).to_degrees()
  square = bearing + 90.0 * F64(random_side(edit rng)) + 40.0 * (rng.float() - 0.5) * rng.float()
  on_circle(end, range, if rng.chance(0.3) { (square / 90.0).round() * 90.0 } else { square })
}

fn round_up(millimeters: F64) -> Length {
  millimeters.ceil().to_int(1, 20_000) else panic("it's on the floor")
}

// Gives camera 0 a cable that lies along `path`, and then straight to the camera.
fn Run.plan_with_cable(self, path: [Point], reach: Length) -> Plan {
  var plan = @plan()
  plan.cameras[0].cable = camera_on(path + [@from], reach).cable
  plan
}

fn Run.expect_to_arrive(self, plan: Plan) {
  rehearsal = @watch(plan)
  expect rehearsal.warnings().all(warning => warning.concern is :snagged(_))
  expect rehearsal.cameras()[0].arrivals == @watch(@plan()).cameras()[0].arrivals
}

test "a camera arrives just if its cable reaches both ends of its route" (seed: Int) {
  var rng = random.new(seed)
  run = Run.random(edit rng)
  outlet = run.anchor(edit rng)
  needed = round_up(max(distance(outlet, run.from), distance(outlet, run.to)))
  run.expect_to_arrive(run.plan_with_cable([outlet], needed))

  if distance(outlet, run.from) > F64(needed - 1) { return }
  short = run.watch(run.plan_with_cable([outlet], needed - 1))
  expect short.warnings().map(warning => warning.concern) == [:out_of_cable, :late(0)]
  expect short.cameras()[0].arrivals == []
}

test "a camera arrives on a cable that just reaches, as that wraps or unwraps a corner" (
  seed: Int,
) {
  var rng = random.new(seed)
  (run, side) = (Run.random(edit rng), random_side(edit rng))
  outlet = run.anchor(edit rng)

  // A thin spike points at the line from the outlet to the middle of the route.
  line = Run { ..run, from: outlet, to: run.beside(1, rng.float(), -run.reach(run.radius)) }
  tip = line.beside(side, 0.2 + 0.4 * rng.float(), -line.reach(run.radius))
  spike = [tip, line.beside(side, 0.3, 1200.0), line.beside(side, 0.31, 1200.0)]
  paths = [run.from, run.to].map(end => {
    [outlet] + [tip].filter(corner => side * turn(outlet, end, corner) < 0) + [end]
  })

  // Each stretch of a cable is measured to the next micrometer.
  needed = round_up(max(length(paths[0]), length(paths[1])) + 0.002)
  var plan = run.plan_with_cable(paths[0][..paths[0].size - 1], needed)
  plan.scenery.push(Scenery { outline: spike })
  if spike.any(corner => distance_to_path(corner, [run.from, run.to]) < 550.0) { return }
  run.expect_to_arrive(plan)
}

test "a pinned camera at full stretch rolls back in" (seed: Int) {
  var rng = random.new(seed)
  run = Run.random(edit rng)
  outlet = run.anchor(edit rng)

  // Another cable lies across it, near the outlet.
  cable = Run { ..run, from: outlet, to: run.from, radius: 1 }
  (left, right) = (cable.beside(1, 0.1, 100.0), cable.beside(-1, 0.1, 100.0))
  var plan = run.plan_with_cable([outlet], round_up(distance(outlet, run.from)))
  plan.cameras.push(Camera { ..camera_on([left, right], 300), radius: 1 })

  // The pin holds the cable for 50 mm, and may keep back a millimeter of its slack.
  pin = Rehearsal.new(plan).crossings()[0].at
  held = Segment { from: pin, to: run.from }.point_at(50, round_up(distance(pin, run.from)))
  if length([outlet, held, run.to]) > F64(plan.cameras[0].cable.length) - 1.5 { return }
  run.expect_to_arrive(plan)
}
