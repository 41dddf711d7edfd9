// Tells a crossing that slides from one that clears as another forms, by following the lower cable
// through the floor that a drag sweeps.

part of tangle

// A place where another cable crosses the edge of the floor that a drag sweeps. On the old path
// that's a crossing which has a number, and on the new path it has none yet.
data Passage { meeting: Meeting, number: Size? }

// Returns the places where another cable gets in or out of the swept floor by way of the dragged
// one's outlet, and so makes no passage. Those on the new path have been found already.
fn Splice.outlets_passed(self, before: Layout, on_new_path: [Meeting]) -> List<Meeting> {
  if not @touches.any(touch => touch.segment == 0) { return [] }
  on_new_path + before.survey(@corner - 1, @corner, []).outlets
}

// Follows each other cable from its camera, which is never in the swept floor, so that it goes in
// and out by turns. One that's left over goes in and ends at its outlet. At each of `outlets` it
// goes in or out without a crossing.
fn Tangle.follow(self, take passages: List<Passage>, outlets: [Meeting]) -> List<Change> {
  claim every change in result { comes_from(old passages, change) }
  claim every crossings: List<Crossing> {
    every camera: Size { amount_to(result, old passages, crossings, camera) }
  }

  passages.sort_by(passage => @order_along(passage.meeting))

  var changes = List<Change>(), done = 0
  while done < passages.size {
    invariant done <= passages.size and every change in changes { comes_from(passages, change) }
    invariant every crossings: List<Crossing> {
      every camera: Size { amount_to(changes, passages[..done], crossings, camera) }
    }

    turns = @turns_before(passages, done, outlets)
    comes_out = passages.get(done + 1)?.meeting.other.camera == passages[done].meeting.other.camera
      and turns % 2 == 0
      and @turns_before(passages, done + 1, outlets) == turns + 1
    visit = passages[done..done + if comes_out { 2 } else { 1 }]
    changes.append(changes_for_visit(visit))
    done += visit.size
  }

  changes
}

// Orders meetings by the other cable, and then along that from its camera.
fn Tangle.order_along(self, meeting: Meeting) -> (Int, Int, Int) {
  other = meeting.other
  (other.camera, -other.segment, -@segment(other).progress(meeting.at))
}

// Returns how many times a cable has gone in or out before one of its passages, which are in order.
fn Tangle.turns_before(self, passages: [Passage], index: Size, outlets: [Meeting]) -> Int {
  meeting = passages[index].meeting
  cable = meeting.other.camera
  passages[..index].count(passage => passage.meeting.other.camera == cable) + outlets.count(
    each => each.other.camera == cable and @order_along(each) < @order_along(meeting)
  )
}

// A cable that runs from the old path to the new one carries its crossing along. Otherwise the drag
// has come off it, or has gone onto it.
fn changes_for_visit(visit: [Passage]) -> List<Change> {
  proved require every passage in visit {
    passage.meeting.other.camera == visit[0].meeting.other.camera
  }

  claim every change in result { comes_from(visit, change) }
  claim every crossings: List<Crossing> {
    every camera: Size { amount_to(result, visit, crossings, camera) }
  }

  if visit is [a, b] {
    if a.number is some(number) and b.number is none { return [:slides(number, b.meeting)] }
    if b.number is some(number) and a.number is none { return [:slides(number, a.meeting)] }
  }

  visit.map(passage => passage.alone())
}

// Returns what becomes of a passage that isn't paired with one on the other path.
fn Passage.alone(self) -> Change {
  if @number is some(number) { :clears(number) } else { :forms(@meeting) }
}
