// Short ways to write geometry and plans in tests.

import ./geometry { Coordinate, Length, Point }
import ./plan { Assistant, Cable, Camera, Duty, Frame, Move, Plan, Scenery, Shot }

pub fn at(x: Coordinate, y: Coordinate) -> Point { Point { x, y } }

// A point on a grid so small that generated figures often touch or line up.
pub type Near = Int where 0 <= it <= 4
pub data Spot { x: Near, y: Near }

pub fn Spot.point(self) -> Point { at(@x, @y) }

pub fn box(
  left: Coordinate,
  bottom: Coordinate,
  right: Coordinate,
  top: Coordinate,
) -> List<Point> {
  [at(left, bottom), at(right, bottom), at(right, top), at(left, top)]
}

// Returns the nearest point to the place on a circle that's this many degrees from the x axis.
pub fn on_circle(center: Point, radius: Length, degrees: F64) -> Point {
  angle = degrees.to_radians()
  at(center.x + nearest(F64(radius) * angle.cos()), center.y + nearest(F64(radius) * angle.sin()))
}

fn nearest(number: F64) -> Int { number.round().to_int() else panic("it's a number") }

// A camera with a radius of 400 mm, at the end of `path`, which is how its cable lies.
pub fn camera_on(path: [Point], length: Length, moves: [Move] = []) -> Camera {
  cable = Cable { outlet: path[0], length, route: path[1..path.size - 1], layer: 0 }
  Camera { position: path[path.size - 1], radius: 400, cable, moves }
}

pub fn on_layer(layer: Int, take camera: Camera) -> Camera {
  camera.cable.layer = layer
  camera
}

// A move at a meter a second, which is 40 mm a frame.
pub fn roll(start: Frame, due: Frame, route: [Point]) -> Move {
  Move { start, due, speed: 1000, route }
}

// A shot 90° wide and 6 m deep, which doesn't show the floor.
pub fn shot(camera: Size, from: Frame, until: Frame, subject: Point) -> Shot {
  Shot { camera, from, until, subject, angle: 90, depth: 6000, floor_from: none }
}

pub fn duty(camera: Size, from: Frame, until: Frame) -> Duty { Duty { camera, from, until } }

pub fn assistant(duties: [Duty], speed: Length = 1000) -> Assistant { Assistant { speed, duties } }

// A bare floor that's 10 m square, at 25 frames a second.
pub fn plan_for(cameras: [Camera]) -> Plan {
  Plan { width: 10_000, depth: 10_000, frames_per_second: 25, scenery: [], cameras, shots: [] }
}

// A floor that's 14 m by 10 m, at 25 frames a second.
pub fn wide_plan(cameras: [Camera], scenery: [Scenery] = [], assistants: [Assistant] = []) -> Plan {
  Plan { ..plan_for(cameras), width: 14_000, scenery, assistants }
}
