// Sets and strikes the scenery, a frame at a time. A piece waits until its place is clear, so that
// it never lands on a camera or a cable.

import ./floor { Thing }
import ./plan { Frame, Scenery }
import ./shape { Shape }
import ./stage { Stage }

pub type Stagehands {
  changes: Map<Frame, List<Size>>,  // The numbers of the pieces that come or go in each frame.
  last_change: Frame,
  waiting: List<Wait> = [],  // These are in the order in which they fell due.
  past_delays: List<Delay> = [],
}

// A piece of scenery that was due in every frame from the first to the last, but wasn't on the
// floor, because its place wasn't clear.
pub data Delay {
  piece: Size,
  obstacle: Thing,  // A camera or a cable that was still in its way in the last frame.
  first_frame: Frame,
  last_frame: Frame,
}

// A piece that has been due since frame `since`, and isn't on the floor yet.
data Wait { piece: Size, shape: Shape, since: Frame, obstacle: Thing }

fn Wait.delay(self, last_frame: Frame) -> Delay {
  Delay { piece: @piece, obstacle: @obstacle, first_frame: @since, last_frame }
}

pub fn Stagehands.new(scenery: [Scenery]) -> Stagehands {
  var changes = Map<Frame, List<Size>>(), last_change: Frame = 0
  for number, piece in scenery {
    for frame in piece.changes() {
      changes.get_or_insert(frame, []).push(number)
      last_change = max(last_change, frame)
    }
  }

  Stagehands { changes, last_change }
}

// Returns true if the plan has no piece set or struck after `frame`.
pub fn Stagehands.have_ended(self, frame: Frame) -> Bool { @last_change <= frame }

// Changes the scenery from what it was in the frame before. Striking comes first, since that may
// open a seam.
pub fn Stagehands.work(edit self, edit stage: Stage, scenery: [Scenery], frame: Frame) {
  require frame > 0

  changing = @changes.get(frame) else []
  for piece in changing {
    if not scenery[piece].is_due(frame) { stage.strike(piece) }
  }

  for wait in replace(edit @waiting, []) {
    if scenery[wait.piece].is_due(frame) and stage.set(wait.piece, wait.shape) is some(obstacle) {
      @waiting.push(Wait { ..wait, obstacle })
    } else {
      @past_delays.push(wait.delay(frame - 1))
    }
  }

  for piece in changing {
    if not scenery[piece].is_due(frame) { continue }
    shape = Shape.of_outline(scenery[piece].outline) else panic("every outline was checked")
    if stage.set(piece, shape) is some(obstacle) {
      @waiting.push(Wait { piece, shape, since: frame, obstacle })
    }
  }
}

// Returns every delay as of `frame`, oldest first, or else in the plan's order.
pub fn Stagehands.delays(self, frame: Frame) -> List<Delay> {
  delays = @past_delays + @waiting.map(wait => wait.delay(frame))
  delays.sorted_by(delay => (delay.first_frame, delay.piece))
}
