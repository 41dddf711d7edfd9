import ./sketch { at }

// Returns the upper camera, the lower one and the place of each crossing that hasn't cleared.
fn Tangle.standing(self) -> List<(Int, Int, Point)> {
  @crossings
    .filter(crossing => crossing.cleared is none)
    .map(crossing => { (crossing.upper.camera, crossing.lower.camera, crossing.at) })
}

const eastward: Path = [at(0, 50), at(100, 50)]
const northward: Path = [at(30, 0), at(30, 100)]

test "the cable with the higher layer is laid on top, or else the later one" {
  expect Tangle.new([eastward, northward], [0, 0]).standing() == [(1, 0, at(30, 50))]
  expect Tangle.new([eastward, northward], [1, 0]).standing() == [(0, 1, at(30, 50))]
}

test "cables don't cross at an outlet that they share" {
  ends = [at(0, 0), at(100, 0), at(100, 100), at(0, 100), at(50, 100)]
  tangle = Tangle.new(ends.map(end => [at(50, 50), end]), [0, 0, 0, 0, 0])
  expect tangle.crossings.is_empty()
}

test "a cable's pin is the crossing nearest its camera in which it's underneath" {
  zigzag: Path = [at(20, 0), at(20, 100), at(60, 100), at(60, 0), at(40, 0), at(40, 70)]
  tangle = Tangle.new([eastward, zigzag, [at(80, 0), at(80, 100)]], [1, 2, 0])
  expect tangle.crossings[tangle.pin(0) else panic("it's pinned")].at == at(60, 50)
  expect tangle.pin(1) is none
}
