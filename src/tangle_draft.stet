// A roll is tried out on a draft of the tangle. That leaves out the crossings that have cleared, so
// a roll takes no longer late in a show.

part of tangle

// The numbers are those of the crossings that haven't cleared, in order.
pub spec fn Tangle.has_standing(self, numbers: [Size]) -> Bool {
  covers(numbers, @crossings) and every number in numbers { @crossings[number].cleared is none }
}

// The numbers are in order, and leave out only crossings that have cleared.
spec fn covers(numbers: [Size], crossings: [Crossing]) -> Bool {
  (every i, number in numbers {
    number < crossings.size and every j in 0..i { numbers[j] < number }
  }) and every number, crossing in crossings { crossing.cleared is not none or numbers.has(number) }
}

// `picked` has the crossings with these numbers.
spec fn are_picked(picked: [Crossing], numbers: [Size], crossings: [Crossing]) -> Bool {
  picked.size == numbers.size and every i, number in numbers { crossings.get(number) == picked[i] }
}

// Returns a tangle whose crossing n is the one that `standing[n]` names here.
pub fn Tangle.draft(self, standing: [Size]) -> Tangle {
  proved require @has_standing(standing)
  claim result.paths == @paths and are_picked(result.crossings, standing, @crossings)

  crossings = standing.map(number => @crossings[number])
  prove every pair: Pair { pair.records(crossings) == pair.records(@crossings) } by {
    count_picked(pair, crossings, standing, @crossings)
  }

  Tangle { paths: @paths, crossings }
}

// Takes over a draft in which a camera has rolled, and brings `standing` up to date.
pub fn Tangle.adopt(
  edit self,
  take draft: Tangle,
  edit standing: List<Size>,
  camera: Size,
  frame: Size,
) {
  proved require @has_standing(standing)
  proved require only_laid_on_top(
    standing.map(number => @crossings[number]),
    draft.crossings,
    camera,
    frame,
  )
  claim @paths == (old draft).paths and @has_standing(standing)
  claim only_laid_on_top(old @crossings, @crossings, camera, frame)

  for i, crossing in draft.crossings {
    invariant standing.size == max(i, (old standing).size) and (old standing).is_prefix_of(standing)
    invariant covers(standing, @crossings)
    invariant are_picked(draft.crossings[..i], standing[..i], @crossings)

    if standing.get(i) is some(number) {
      @crossings[number] = crossing
    } else {
      standing.push(@crossings.size)
      @crossings.push(crossing)
    }
  }

  prove every pair: Pair { pair.records(draft.crossings) == pair.records(@crossings) } by {
    count_picked(pair, draft.crossings, standing, @crossings)
  }

  standing.retain(number => @crossings[number].cleared is none)
  @paths = take draft.paths
}

// Leaving out crossings that have cleared loses no record.
proof fn count_picked(pair: Pair, picked: [Crossing], numbers: [Size], crossings: [Crossing]) {
  require covers(numbers, crossings) and are_picked(picked, numbers, crossings)
  decreases crossings.size
  claim pair.records(picked) == pair.records(crossings)

  spec last = crossings.size - 1
  if last >= 0 {
    spec rest = if numbers.last() == last { numbers.size - 1 } else { numbers.size }
    count_picked(pair, picked[..rest], numbers[..rest], crossings[..last])
  }
}
