// Sets and strikes the scenery, a frame at a time. A piece waits until its place is clear, so that
// it never lands on a camera or a cable.

import ./floor { Floor, Solid, Thing }
import ./plan { Frame, Scenery }
import ./shape { Shape }
import ./stage { Stage, has_only_due_scenery }

pub type Stagehands {
  changes: Map<Frame, List<Size>>,  // The numbers of the pieces that come or go in each frame.
  last_change: Frame,
  waiting: List<Wait> = [],  // These are in the order in which they fell due.
  past_delays: List<Delay> = [],
}

// A piece of scenery that was due in every frame from the first to the last, but wasn't on the
// floor, because its place wasn't clear.
pub data Delay {
  piece: Size,
  obstacle: Thing,  // A camera or a cable that was still in its way in the last frame.
  first_frame: Frame,
  last_frame: Frame,
}

// A piece that has been due since frame `since`, and isn't on the floor yet.
data Wait { piece: Size, shape: Shape, since: Frame, obstacle: Thing }

fn Wait.delay(self, last_frame: Frame) -> Delay {
  Delay { piece: @piece, obstacle: @obstacle, first_frame: @since, last_frame }
}

// They know of just the plan's changes.
pub spec fn Stagehands.are_for(self, scenery: [Scenery]) -> Bool {
  lists_changes(@changes, scenery)
}

spec fn lists_changes(changes: Map<Frame, List<Size>>, scenery: [Scenery]) -> Bool {
  every frame: Frame {
    every piece: Size {
      (changes.get(frame) else []).has(piece)
        == (piece < scenery.size and scenery[piece].changes_in(frame))
    }
  }
}

pub spec fn Stagehands.are_waiting_with(self, piece: Size) -> Bool {
  any wait in @waiting { wait.piece == piece }
}

// Only what's due in this frame is on the floor, and the rest of that is waiting.
pub spec fn Stagehands.are_up_to(self, frame: Frame, floor: Floor, scenery: [Scenery]) -> Bool {
  @agree_with(scenery, floor, frame)
    and every number, piece in scenery { not piece.is_due(frame) or @account_for(number, floor) }
}

spec fn Stagehands.agree_with(self, scenery: [Scenery], floor: Floor, frame: Frame) -> Bool {
  has_only_due_scenery(floor, scenery, frame) and every wait in @waiting { wait.is_for(scenery) }
}

spec fn Stagehands.account_for(self, piece: Size, floor: Floor) -> Bool {
  floor.has_piece(piece) or @are_waiting_with(piece)
}

spec fn Wait.is_for(self, scenery: [Scenery]) -> Bool {
  @piece < scenery.size
    and 0 < @since
    and @since == scenery[@piece].set
    and Shape.of_outline(scenery[@piece].outline) == @shape
}

pub fn Stagehands.new(scenery: [Scenery]) -> Stagehands {
  claim result.are_for(scenery) and result.waiting.is_empty()

  var changes = Map<Frame, List<Size>>(), last_change: Frame = 0
  for number, piece in scenery {
    invariant lists_changes(changes, scenery[..number])

    for frame in piece.changes() {
      changes.get_or_insert(frame, []).push(number)
      last_change = max(last_change, frame)
    }
  }

  Stagehands { changes, last_change }
}

// Returns true if the plan has no piece set or struck after `frame`.
pub fn Stagehands.have_ended(self, frame: Frame) -> Bool { @last_change <= frame }

// Changes the scenery from what it was in the frame before. Striking comes first, since that may
// open a seam.
pub fn Stagehands.work(edit self, edit stage: Stage, scenery: [Scenery], frame: Frame) {
  require frame > 0
  proved require @are_for(scenery) and @are_up_to(frame - 1, stage.floor, scenery)
  claim @are_for(scenery) and @are_up_to(frame, stage.floor, scenery)
  claim stage.changed_only_scenery(old stage)

  changing = @changes.get(frame) else []
  coming = changing.filter(piece => scenery[piece].is_due(frame))
  strike_all(edit stage, changing.filter(piece => not scenery[piece].is_due(frame)))
  @try_again(edit stage, scenery, frame)
  @set_all(edit stage, coming, scenery, frame)
}

fn strike_all(edit stage: Stage, pieces: [Size]) {
  claim stage.changed_only_scenery(old stage)
    and has_lost_just(stage.floor, (old stage).floor, pieces)

  for piece in pieces { stage.strike(piece) }
}

spec fn has_lost_just(floor: Floor, before: Floor, pieces: [Size]) -> Bool {
  every solid: Solid {
    floor.solids.has(solid)
      == (before.solids.has(solid) and not (solid.thing is :scenery(piece) and pieces.has(piece)))
  }
}

// Sets each waiting piece whose place is clear now, and gives up on any that has been struck.
fn Stagehands.try_again(edit self, edit stage: Stage, scenery: [Scenery], frame: Frame) {
  require frame > 0
  proved require @agree_with(scenery, stage.floor, frame)
  claim @agree_with(scenery, stage.floor, frame) and stage.changed_only_scenery(old stage)
  claim every number, piece in scenery {
    if piece.is_due(frame) and (old self).account_for(number, (old stage).floor) {
      @account_for(number, stage.floor)
    }
  }

  waits = replace(edit @waiting, [])
  for done, wait in waits {
    invariant @agree_with(scenery, stage.floor, frame)
    invariant every solid in (old stage).floor.solids { stage.floor.solids.has(solid) }
    invariant every earlier in waits[..done] {
      not scenery[earlier.piece].is_due(frame) or @account_for(earlier.piece, stage.floor)
    }

    has_ended = not scenery[wait.piece].is_due(frame)
      or @set_or_wait(edit stage, wait.piece, wait.shape, wait.since)
    if has_ended { @past_delays.push(wait.delay(frame - 1)) }
  }
}

// Sets the pieces that fall due in this frame, or else has them wait.
fn Stagehands.set_all(
  edit self,
  edit stage: Stage,
  pieces: [Size],
  scenery: [Scenery],
  frame: Frame,
) {
  require frame > 0
  proved require @agree_with(scenery, stage.floor, frame)
  proved require every piece in pieces {
    piece < scenery.size and scenery[piece].set == frame and scenery[piece].is_due(frame)
  }

  claim @agree_with(scenery, stage.floor, frame) and stage.changed_only_scenery(old stage)
  claim every piece: Size {
    if pieces.has(piece) or (old self).account_for(piece, (old stage).floor) {
      @account_for(piece, stage.floor)
    }
  }

  for piece in pieces {
    invariant @agree_with(scenery, stage.floor, frame)

    shape = Shape.of_outline(scenery[piece].outline) else panic("every outline was checked")
    _ = @set_or_wait(edit stage, piece, shape, frame)
  }
}

// Returns true if the piece's place was clear, so that it's on the floor now.
fn Stagehands.set_or_wait(
  edit self,
  edit stage: Stage,
  piece: Size,
  shape: Shape,
  since: Frame,
) -> Bool {
  claim every other: Size {
    @account_for(other, stage.floor)
      == (other == piece or (old self).account_for(other, (old stage).floor))
  }

  obstacle = stage.set(piece, shape) else return true
  @waiting.push(Wait { piece, shape, since, obstacle })
  false
}

// Returns every delay as of `frame`, oldest first, or else in the plan's order.
pub fn Stagehands.delays(self, frame: Frame) -> List<Delay> {
  delays = @past_delays + @waiting.map(wait => wait.delay(frame))
  delays.sorted_by(delay => (delay.first_frame, delay.piece))
}
