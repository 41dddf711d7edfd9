// Takes in one camera's cable, a frame at a time, for whichever assistant is on duty with it.

import ./geometry { Length, laid_micrometers, micrometers_per_millimeter }
import ./plan { Frame, FrameRate }
import ./roster { Shift }
import ./stage { Stage }

pub type Tender {
  pub readonly camera: Size,
  pub readonly last_pulled: Frame? = none,  // The latest frame in which it moved the cable.
  aim: Aim? = none,  // It's none while nobody is on duty, and once the cable has been held fast.
}

// There were `laid` micrometers on the floor at the end of frame `since`.
data Aim { laid: Int, since: Frame, speed: Length }

// With `laid` micrometers on the floor in `frame`, the coil has grown at the assistant's speed.
spec fn Aim.is_met(self, laid: Int, frame: Int, rate: Int) -> Bool {
  (@laid - laid) * rate >= (frame - @since) * @speed * 1000
}

// Returns the micrometers to leave on the floor in `frame`.
fn Aim.at(self, frame: Frame, rate: FrameRate) -> Int {
  claim every laid: Int { (laid <= result) == @is_met(laid, frame, rate) }

  won = (frame - @since).mul_div(@speed * micrometers_per_millimeter, rate, :ceiling)
  @laid - (won else panic("an aim starts afresh as soon as it's out of reach"))
}

// Returns the next frame in which `laid` micrometers are too many, if a rehearsal can get so far.
fn Aim.next_unmet(self, laid: Int, now: Frame, rate: FrameRate) -> Frame? {
  require laid <= @at(now, rate)
  claim if result is some(first) { first > now }
  claim every frame: Frame {
    @is_met(laid, frame, rate) == if result is some(first) { frame < first } else { true }
  }

  frames_met = (i128(@laid - laid) * rate).floor_div(@speed * micrometers_per_millimeter)
  Frame.of(@since + frames_met + 1)
}

pub fn Tender.new(camera: Size) -> Tender { Tender { camera } }

pub spec fn Tender.is_aiming(self) -> Bool { @aim is not none }

// Gets ready for a frame. This comes before the camera's turn, so that whatever the camera then
// pays out has to be won back.
pub fn Tender.take_aim(edit self, stage: Stage, on_duty: Shift?, frame: Frame) {
  require frame > 0
  claim @is_aiming() == (on_duty is not none)

  match on_duty {
    none => @aim = none
    some(shift) => if @aim is none or shift.duty.from == frame {
      @aim = Aim { laid: stage.laid(@camera), since: frame - 1, speed: shift.speed }
    }
  }
}

// Pulls until this frame's aim is met, or else gives that aim up, so idle time is never saved.
pub fn Tender.work(edit self, edit stage: Stage, frame: Frame, rate: FrameRate) {
  require @camera < stage.rigs.size
  claim stage.has_taken_in(old stage, @camera, frame)
  claim @last_pulled == frame or identical(stage, old stage)
  claim @last_pulled == old @last_pulled or (@last_pulled == frame and (old self).is_aiming())

  // Nothing is pulled if the aim is met already.
  spec laid = laid_micrometers((old stage).tangle.paths[old @camera])
  claim if (old @aim) is some(goal) and goal.is_met(laid, frame, rate) {
    identical(stage, old stage)
  }

  aim = @aim?.at(frame, rate) else return
  if stage.laid(@camera) <= aim { return }
  if stage.take_in(@camera, aim, frame) { @last_pulled = frame }
  if stage.laid(@camera) > aim { @aim = none }
}

// Returns the next frame that can't be skipped on this cable's account, if no cue comes first and
// nothing else moves.
pub fn Tender.next_frame(self, stage: Stage, frame: Frame, rate: FrameRate) -> Frame? {
  claim if result is some(next) { next > frame }

  // Nobody has tried the cable in frame 0, and a pull may have freed a camera or another cable.
  if frame == 0 or @last_pulled == frame { return frame + 1 }
  (try @aim).next_unmet(stage.laid(@camera), frame, rate)
}
