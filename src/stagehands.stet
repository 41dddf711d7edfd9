// Sets and strikes the scenery, a frame at a time. A piece waits until its place is clear, so that
// it never lands on a camera or a cable.

import ./plan { Frame, Scenery }
import ./shape { Shape }
import ./stage { Stage }

pub type Stagehands {
  changes: Map<Frame, List<Size>>,  // The numbers of the pieces that come or go in each frame.
  last_change: Frame,
  waiting: List<Wait> = [],  // These are in the order in which they fell due.
}

// A piece that's due, and isn't on the floor yet.
data Wait { piece: Size, shape: Shape }

pub fn Stagehands.new(scenery: [Scenery]) -> Stagehands {
  var changes = Map<Frame, List<Size>>(), last_change: Frame = 0
  for number, piece in scenery {
    for frame in piece.changes() {
      changes.get_or_insert(frame, []).push(number)
      last_change = max(last_change, frame)
    }
  }

  Stagehands { changes, last_change }
}

// Returns true if the plan has no piece set or struck after `frame`.
pub fn Stagehands.have_ended(self, frame: Frame) -> Bool { @last_change <= frame }

// Changes the scenery from what it was in the frame before. Striking comes first, since that may
// open a seam.
pub fn Stagehands.work(edit self, edit stage: Stage, scenery: [Scenery], frame: Frame) {
  for piece in @changes.get(frame) else [] {
    if scenery[piece].is_due(frame) {
      shape = Shape.of_outline(scenery[piece].outline) else panic("every outline was checked")
      @waiting.push(Wait { piece, shape })
    } else {
      stage.strike(piece)
    }
  }

  for wait in replace(edit @waiting, []) {
    if scenery[wait.piece].is_due(frame) and stage.set(wait.piece, wait.shape) is not none {
      @waiting.push(wait)
    }
  }
}
