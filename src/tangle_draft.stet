// A roll is tried out on a draft of the tangle. That leaves out the crossings that have cleared, so
// a roll takes no longer late in a show.

part of tangle

// The numbers are those of the crossings that haven't cleared, in order.
pub spec fn Tangle.has_uncleared(self, numbers: [Size]) -> Bool {
  covers(numbers, @crossings) and every number in numbers { @crossings[number].cleared is none }
}

// The numbers are in order, and leave out only crossings that have cleared.
spec fn covers(numbers: [Size], crossings: [Crossing]) -> Bool {
  (every i, number in numbers {
    number < crossings.size and every j in 0..i { numbers[j] < number }
  }) and every number, crossing in crossings { crossing.cleared is not none or numbers.has(number) }
}

// `picked` has the crossings with these numbers.
spec fn are_picked(picked: [Crossing], numbers: [Size], crossings: [Crossing]) -> Bool {
  picked.size == numbers.size and every i, number in numbers { crossings.get(number) == picked[i] }
}

// Returns a tangle whose crossing n is the one that `uncleared[n]` names here.
pub fn Tangle.draft(self, uncleared: [Size]) -> Tangle {
  proved require @has_uncleared(uncleared)
  claim result.paths == @paths and are_picked(result.crossings, uncleared, @crossings)

  crossings = uncleared.map(number => @crossings[number])
  prove every pair: Pair { pair.records(crossings) == pair.records(@crossings) } by {
    count_picked(pair, crossings, uncleared, @crossings)
  }

  Tangle { paths: @paths, crossings }
}

// Takes over a draft in which a camera has rolled, and brings `uncleared` up to date.
pub fn Tangle.adopt(
  edit self,
  take draft: Tangle,
  edit uncleared: List<Size>,
  camera: Size,
  frame: Size,
) {
  proved require @has_uncleared(uncleared)
  proved require only_laid_on_top(
    uncleared.map(number => @crossings[number]),
    draft.crossings,
    camera,
    frame,
  )
  claim @paths == (old draft).paths and @has_uncleared(uncleared)
  claim only_laid_on_top(old @crossings, @crossings, camera, frame)

  for i, crossing in draft.crossings {
    invariant uncleared.size == max(i, (old uncleared).size)
      and (old uncleared).is_prefix_of(uncleared)
    invariant covers(uncleared, @crossings)
    invariant are_picked(draft.crossings[..i], uncleared[..i], @crossings)

    if uncleared.get(i) is some(number) {
      @crossings[number] = crossing
    } else {
      uncleared.push(@crossings.size)
      @crossings.push(crossing)
    }
  }

  prove every pair: Pair { pair.records(draft.crossings) == pair.records(@crossings) } by {
    count_picked(pair, draft.crossings, uncleared, @crossings)
  }

  uncleared.retain(number => @crossings[number].cleared is none)
  @paths = take draft.paths
}

// Leaving out crossings that have cleared loses no record.
proof fn count_picked(pair: Pair, picked: [Crossing], numbers: [Size], crossings: [Crossing]) {
  require covers(numbers, crossings) and are_picked(picked, numbers, crossings)
  decreases crossings.size
  claim pair.records(picked) == pair.records(crossings)

  spec last = crossings.size - 1
  if last >= 0 {
    spec rest = if numbers.last() == last { numbers.size - 1 } else { numbers.size }
    count_picked(pair, picked[..rest], numbers[..rest], crossings[..last])
  }
}
