// Takes in one camera's cable, a frame at a time, for whichever assistant is on duty with it.

import ./geometry { Length, micrometers_per_millimeter }
import ./plan { Frame, FrameRate }
import ./roster { Shift }
import ./stage { Stage }

pub type Tender {
  pub readonly camera: Size,
  pub readonly last_pulled: Frame? = none,  // The latest frame in which it moved the cable.
  aim: Aim? = none,  // It's none while nobody is on duty, and once the cable has been held fast.
}

// There were `laid` micrometers on the floor at the end of frame `since`.
data Aim { laid: Int, since: Frame, speed: Length }

// Returns the micrometers to leave on the floor in `frame`.
fn Aim.at(self, frame: Frame, rate: FrameRate) -> Int {
  won = (frame - @since).mul_div(@speed * micrometers_per_millimeter, rate, :ceiling)
  @laid - (won else panic("an aim starts afresh as soon as it's out of reach"))
}

// Returns the first frame in which `laid` micrometers are too many, if a rehearsal can get so far.
fn Aim.first_below(self, laid: Int, rate: FrameRate) -> Frame? {
  frames_met = (i128(@laid - laid) * rate).floor_div(@speed * micrometers_per_millimeter)
  Frame.of(@since + frames_met + 1)
}

pub fn Tender.new(camera: Size) -> Tender { Tender { camera } }

// Gets ready for a frame. This comes before the camera's turn, so that whatever the camera then
// pays out has to be won back.
pub fn Tender.take_aim(edit self, stage: Stage, on_duty: Shift?, frame: Frame) {
  require frame > 0

  match on_duty {
    none => @aim = none
    some(shift) => if @aim is none or shift.duty.from == frame {
      @aim = Aim { laid: stage.laid(@camera), since: frame - 1, speed: shift.speed }
    }
  }
}

// Pulls until this frame's aim is met, or else gives that aim up, so idle time is never saved.
pub fn Tender.work(edit self, edit stage: Stage, frame: Frame, rate: FrameRate) {
  require @camera < stage.rigs.size

  aim = @aim?.at(frame, rate) else return
  if stage.laid(@camera) <= aim { return }
  if stage.take_in(@camera, aim, frame) { @last_pulled = frame }
  if stage.laid(@camera) > aim { @aim = none }
}

// Returns the next frame that can't be skipped on this cable's account, if no cue comes first and
// nothing else moves.
pub fn Tender.next_frame(self, stage: Stage, frame: Frame, rate: FrameRate) -> Frame? {
  // Nobody has tried the cable in frame 0, and a pull may have freed a camera or another cable.
  if frame == 0 or @last_pulled == frame { return frame + 1 }
  (try @aim).first_below(stage.laid(@camera), rate)
}
