import ./sketch { at, box }

// Scenery 0 is a box from (40, 10) to (60, 30), and camera 1 stands to its right.
fn furnished() -> Floor {
  var floor = Floor.new(100, 80)
  floor.set(0, Shape.around(box(40, 10, 60, 30)))
  floor.place(1, Shape.around(box(70, 5, 80, 20)))
  floor
}

fn bend(from: Point, corner: Point, to: Point) -> Bend { Bend { from, corner, to } }

test "the floor holds what stays within its walls" {
  expect furnished().holds(at(10, 70), 10) and furnished().holds(at(90, 10), 10)
  expect not furnished().holds(each(at(9, 40), at(91, 40), at(50, 9), at(50, 71)), 10)
}

test "a camera is an obstacle to all but itself, until it moves" {
  var floor = furnished()
  expect floor.obstacle(0, [at(75, 0), at(75, 50)]) == :camera(1)
  expect floor.obstacle(1, [at(75, 0), at(75, 50)]) is none
  floor.place(1, Shape.around(box(80, 5, 90, 20)))
  expect floor.obstacle(0, [at(75, 0), at(75, 50)]) is none
}

test "a cable that's pulled tight catches on what's inside its bend" {
  (left, top, right) = (at(0, 0), at(50, 80), at(100, 0))
  caught: List<Point> = [at(40, 30), at(60, 30), at(80, 20)]
  expect furnished().corners_in_the_way(0, bend(left, top, right)) == caught
  expect furnished().corners_in_the_way(0, bend(right, top, left)) == caught.reversed()
  expect furnished().corners_in_the_way(1, bend(left, top, right)) == caught[..2]
  expect furnished().corners_in_the_way(0, bend(at(0, 30), top, at(100, 30))).is_empty()
}

test "a cable is snagged on a corner that it bends around, and not one that it bends away from" {
  expect furnished().snag(0, bend(at(0, 0), at(40, 30), at(100, 40))) == :scenery(0)
  expect furnished().snag(0, bend(at(0, 40), at(40, 30), at(50, 70))) is none
  expect furnished().snag(0, bend(at(0, 0), at(40, 35), at(100, 40))) is none
}
