// The warnings so far. A concern that lasts for many frames in a row is one warning.

import ./floor { Thing }
import ./plan { Frame, Shot }

// What's wrong for a camera.
pub type Concern =
  | blocked(Thing)  // It has stopped short of this.
  | out_of_cable  // It has stopped because its cable is tight.
  | pinned(Size)  // It has stopped because its cable is held down at the crossing with this number.
  | snagged(Thing)  // Its cable is caught around a corner of this. It may still be rolling.
  | late(Size)  // Its move with this number is due, and isn't over.
  | sees(Thing)  // It's on air, and has this camera or cable in view.
  | trapped_slack(Size)  // It's tended, and has slack behind the crossing with this number.

pub data Note { camera: Size, concern: Concern }

// A concern that held in every frame from the first to the last, both included.
pub data Warning { camera: Size, concern: Concern, first_frame: Frame, last_frame: Frame }

pub type Journal {
  pub readonly warnings: List<Warning> = [],
  latest: Map<(Size, Concern), Size> = Map(),  // Where each concern's newest warning is.
  current: List<Size> = [],                    // Where the latest frame's warnings are.
}
  claim every warning in @warnings {
    warning.first_frame <= warning.last_frame and warning.concern is not :late(_)
  }
  claim every key, index in @latest {
    index < @warnings.size and (@warnings[index].camera, @warnings[index].concern) == key
  }

// One of the warnings says that the camera had this concern in this frame.
pub spec fn is_warned(warnings: [Warning], camera: Int, concern: Concern, frame: Int) -> Bool {
  any warning in warnings {
    warning.camera == camera
      and warning.concern == concern
      and warning.first_frame <= frame <= warning.last_frame
  }
}

// The two lists say the same of each frame up to and including `last_frame`.
pub spec fn has_same_past(before: [Warning], after: [Warning], last_frame: Int) -> Bool {
  every camera: Size {
    every concern: Concern {
      every frame in 0..=last_frame {
        is_warned(after, camera, concern, frame) == is_warned(before, camera, concern, frame)
      }
    }
  }
}

pub spec fn Journal.ends_by(self, frame: Int) -> Bool {
  every warning in @warnings { warning.last_frame <= frame }
}

// This is the latest frame, and just its warnings are the current ones.
pub spec fn Journal.is_at(self, frame: Int) -> Bool {
  @ends_by(frame) and every index: Size {
    @current.has(index) == (index < @warnings.size and @warnings[index].last_frame == frame)
  }
}

// Every warning of equipment in view lies wholly within its camera's shots.
pub spec fn sees_only_on_air(warnings: [Warning], shots: [Shot]) -> Bool {
  every warning in warnings {
    if warning.concern is :sees(_) {
      every frame in warning.first_frame..=warning.last_frame {
        is_on_air(shots, warning.camera, frame)
      }
    }
  }
}

pub spec fn is_on_air(shots: [Shot], camera: Int, frame: Int) -> Bool {
  any shot in shots {
    shot.camera == camera and shot.from <= frame and frame < shot.until
  }
}

pub fn Journal.new() -> Journal { Journal {} }

// Records the concerns of a frame, which has to be after all that have been noted.
pub fn Journal.note_all(edit self, notes: [Note], frame: Frame) {
  proved require @ends_by(frame - 1) and every note in notes { note.concern is not :late(_) }
  claim @is_at(frame) and has_same_past(old @warnings, @warnings, frame - 1)
  claim every note: Note {
    is_warned(@warnings, note.camera, note.concern, frame)
      == (is_warned(old @warnings, note.camera, note.concern, frame) or notes.has(note))
  }

  claim every shots: List<Shot> {
    are_on_air = every note in notes {
      note.concern is not :sees(_) or is_on_air(shots, note.camera, frame)
    }

    if sees_only_on_air(old @warnings, shots) and are_on_air { sees_only_on_air(@warnings, shots) }
  }

  @current.clear()
  for note in notes { @note(note.camera, note.concern, frame) }
}

// Records one concern. Lateness isn't kept here, but worked out from the arrivals.
fn Journal.note(edit self, camera: Size, concern: Concern, frame: Frame) {
  require concern is not :late(_)
  proved require @is_at(frame)
  claim @is_at(frame) and has_same_past(old @warnings, @warnings, frame - 1)
  claim every who: Size {
    every what: Concern {
      is_warned(@warnings, who, what, frame)
        == (is_warned(old @warnings, who, what, frame) or (who == camera and what == concern))
    }
  }

  claim every shots: List<Shot> {
    if sees_only_on_air(old @warnings, shots)
        and (concern is not :sees(_) or is_on_air(shots, camera, frame)) {
      sees_only_on_air(@warnings, shots)
    }
  }

  if @latest.get((camera, concern)) is some(index) and @warnings[index].last_frame >= frame - 1 {
    @warnings[index].last_frame = max(@warnings[index].last_frame, frame)
    @current.push(index)
  } else {
    @current.push(@warnings.size)
    @latest[(camera, concern)] = @warnings.size
    @warnings.push(Warning { camera, concern, first_frame: frame, last_frame: frame })
  }
}

// Records that all the concerns of `frame` went on until `last_frame`.
pub fn Journal.prolong(edit self, frame: Frame, last_frame: Frame) {
  require frame <= last_frame
  proved require @is_at(frame)
  claim @is_at(last_frame) and has_same_past(old @warnings, @warnings, frame)
  claim every who: Size {
    every what: Concern {
      is_warned(@warnings, who, what, last_frame) == is_warned(old @warnings, who, what, frame)
    }
  }

  claim every shots: List<Shot> {
    has_no_cut = every shot in shots { shot.until <= frame or last_frame < shot.until }
    if sees_only_on_air(old @warnings, shots) and has_no_cut { sees_only_on_air(@warnings, shots) }
  }

  for index in @current { @warnings[index].last_frame = last_frame }
}

// Returns the warnings of both lists, oldest first.
pub fn in_order(first: [Warning], second: [Warning]) -> List<Warning> {
  claim every warning in result { first.has(warning) or second.has(warning) }
  claim every note: Note {
    every frame: Frame {
      is_warned(result, note.camera, note.concern, frame)
        == (is_warned(first, note.camera, note.concern, frame)
          or is_warned(second, note.camera, note.concern, frame))
    }
  }

  (first + second).sorted_by(warning => warning.first_frame)
}
