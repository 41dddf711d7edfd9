test "a warning runs for as long as its concern is noted in every frame" {
  var journal = Journal.new()
  for frame in [3, 4, 4, 5, 7] { journal.note(0, :out_of_cable, frame) }
  expect journal.warnings.map(each => (each.first_frame, each.last_frame)) == [(3, 5), (7, 7)]
}

test "each camera and each concern has its own warnings" {
  var journal = Journal.new()
  for frame in 1..=2 {
    journal.note(0, :pinned(0), frame)
    journal.note(0, :pinned(1), frame)
    journal.note(1, :pinned(0), frame)
  }

  expect journal.warnings.size == 3 and journal.warnings.all(each => each.last_frame == 2)
}
