import ./sketch { at }

// Returns the upper camera, the lower one and the place of each crossing that hasn't cleared.
fn Tangle.uncleared(self) -> List<(Int, Int, Point)> {
  @crossings
    .filter(crossing => crossing.cleared is none)
    .map(crossing => { (crossing.upper.camera, crossing.lower.camera, crossing.at) })
}

const eastward: Path = [at(0, 50), at(100, 50)]
const northward: Path = [at(30, 0), at(30, 100)]

test "the cable with the higher layer is laid on top, or else the later one" {
  expect Tangle.new([eastward, northward], [0, 0]).uncleared() == [(1, 0, at(30, 50))]
  expect Tangle.new([eastward, northward], [1, 0]).uncleared() == [(0, 1, at(30, 50))]
}

test "cables don't cross at an outlet that they share" {
  ends = [at(0, 0), at(100, 0), at(100, 100), at(0, 100), at(50, 100)]
  tangle = Tangle.new(ends.map(end => [at(50, 50), end]), [0, 0, 0, 0, 0])
  expect tangle.crossings.is_empty()
}

test "a cable's pin is the crossing nearest its camera in which it's underneath" {
  zigzag: Path = [at(20, 0), at(20, 100), at(60, 100), at(60, 0), at(40, 0), at(40, 70)]
  tangle = Tangle.new([eastward, zigzag, [at(80, 0), at(80, 100)]], [1, 2, 0])
  expect tangle.crossings[tangle.pin(0) else panic("it's pinned")].at == at(60, 50)
  expect tangle.pin(1) is none
}

// Camera 0's cable is a roof over (50, 100), which is then pulled flat along y = 0 in frame 7.
fn flattened_across(other: Path) -> Tangle {
  var tangle = Tangle.new([[at(0, 0), at(50, 100), at(100, 0)], other], [1, 0])
  expect tangle.reroute(0, 1, [], 7)
  tangle
}

test "a crossing slides along the lower cable, around its bends, and keeps its number" {
  tangle = flattened_across([at(0, 50), at(60, 50), at(60, -20)])
  expect tangle.uncleared() == [(0, 1, at(60, 0))]
  expect tangle.crossings is [Crossing { formed: 0, lower: Strand { segment: 1, .. }, .. }]
}

test "a cable that's dragged onto a loop of another lies on top of it twice" {
  tangle = flattened_across([at(30, -20), at(50, 20), at(70, -20)])
  expect tangle.uncleared() == [(0, 1, at(60, 0)), (0, 1, at(40, 0))]
  expect tangle.crossings.all(crossing => crossing.formed == 7)
}

test "both crossings clear when it's dragged off a loop" {
  tangle = flattened_across([at(0, 50), at(100, 50)])
  expect tangle.crossings.map(crossing => crossing.cleared) == [7, 7]
}

test "one crossing forms or clears as it's dragged over an outlet in the floor" {
  expect flattened_across([at(50, 20), at(50, -20)]).uncleared() == [(0, 1, at(50, 0))]
  expect flattened_across([at(50, 20), at(0, 20)]).crossings is [Crossing { cleared: some(7), .. }]
}

test "a crossing slides to the nearer of two places where the new path meets one strand" {
  // The lower cable's outlet is under the roof's right side, and its camera is off to the left.
  var tangle = Tangle.new([[at(0, 0), at(50, 100), at(100, 0)], [at(75, 40), at(0, 40)]], [1, 0])
  expect tangle.reroute(0, 1, [at(10, 0), at(50, 80), at(90, 0)], 7)
  expect tangle.crossings.map(each => (each.at, each.formed, each.cleared))
    == [(at(30, 40), 0, none), (at(70, 40), 7, none)]
}

test "a cable isn't dragged from under another" {
  var tangle = Tangle.new([[at(0, 0), at(50, 100), at(100, 0)], eastward], [0, 1])
  before = tangle
  expect not tangle.reroute(0, 1, [], 7)
  expect tangle == before
}

test "a cable stays underneath while the part beyond its pin is dragged" {
  var tangle = Tangle.new([[at(0, 0), at(80, 80), at(100, 0)], northward], [0, 1])
  expect tangle.reroute(0, 1, [at(40, 40)], 7)
  expect tangle.uncleared() == [(1, 0, at(30, 30))] and tangle.crossings.size == 1
}

test "a crossing slides to the end of a run that the upper cable is dragged into" {
  stepped: Path = [at(30, -20), at(30, 0), at(70, 0), at(70, 90)]
  (other, end) = each((stepped, at(70, 0)), (stepped.reversed(), at(30, 0)))
  tangle = flattened_across(other)
  expect tangle.uncleared() == [(0, 1, end)] and tangle.crossings.size == 1
}

test "crossings clear as the upper cable comes to lie alongside, unless the two are hooked" {
  loop_below: Path = [at(30, -20), at(30, 0), at(70, 0), at(70, -20)]
  sagging: Path = [at(0, 0), at(50, -10), at(100, 0)]
  var tangle = Tangle.new([sagging, loop_below], [1, 0])
  var hooked = copy tangle
  expect tangle.reroute(0, 1, [], 7) and tangle.crossings.map(each => each.cleared) == [7, 7]

  first = hooked.crossings[0]
  hooked.crossings[0] = Crossing { ..first, upper: first.lower, lower: first.upper }
  expect not hooked.reroute(0, 1, [], 7)
}

test "a crossing keeps its number on a cable that also passes the dragged one's outlet" {
  // From its camera, the other goes out of the swept floor at the outlet, and then across it again.
  other: Path = [at(60, -20), at(60, 120), at(-20, 120), at(0, 0), at(20, 10), at(20, -20)]
  tangle = flattened_across(other)
  expect tangle.crossings.map(each => (each.at, each.formed, each.cleared))
    == [(at(60, 0), 0, none), (at(20, 0), 7, none)]
}

test "a crossing further along keeps to its segment, whether that's over or under" {
  kinked: Path = [at(0, 0), at(5, 9), at(10, 0), at(20, 0), at(40, 20)]
  is_over = each(true, false)
  var tangle = Tangle.new([kinked, northward], [if is_over { 1 } else { -1 }, 0])
  expect tangle.reroute(0, 1, [], 7)
  crossing = tangle.crossings[0]
  expect (if is_over { crossing.upper } else { crossing.lower }) == Strand { camera: 0, segment: 2 }
}
