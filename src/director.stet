// Keeps track of which shots are on air, so that no frame has to look through them all.

import ./plan { Frame, Shot }

// Shots are given by their places in the plan.
pub type Director {
  pub readonly on_air: List<Size> = [],  // These are in the plan's order.
  coming: List<Size>,                    // The next to begin is last.
  last_cut: Frame,
}

// No shot that goes on after `frame` has been lost, and none has been put on air early.
pub spec fn Director.keeps_track(self, shots: [Shot], frame: Int) -> Bool {
  (every number in @on_air { number < shots.size and shots[number].from <= frame })
    and (every number in @coming { number < shots.size })
    and (every i, number in @coming {
      every j in 0..i { shots[@coming[j]].from >= shots[number].from }
    })
    and every number, shot in shots {
      shot.until <= frame or @on_air.has(number) or @coming.has(number)
    }
}

// Just the shots of this frame are on air.
pub spec fn Director.is_at(self, shots: [Shot], frame: Int) -> Bool {
  every number: Size {
    @on_air.has(number)
      == (number < shots.size and shots[number].from <= frame < shots[number].until)
  }
}

// Returns a director who hasn't yet cut to frame 0.
pub fn Director.new(shots: [Shot]) -> Director {
  claim result.keeps_track(shots, 0)

  Director {
    coming: List
      .filled_by(shots.size, number => Size(number))
      .sorted_by(number => -shots[number].from),
    last_cut: shots.map(shot => shot.until).max() else 0,
  }
}

// Puts the shots of `frame` on air. That may be any number of frames on from the last.
pub fn Director.cut_to(edit self, shots: [Shot], frame: Frame) {
  proved require @keeps_track(shots, frame)
  claim @keeps_track(shots, frame) and @is_at(shots, frame)

  while @coming.last() is some(number) and shots[number].from <= frame {
    @on_air.push(number)
    _ = @coming.pop()
  }

  @on_air.retain(number => frame < shots[number].until)
  @on_air.sort()
}

// Returns true if no shot ends after `frame`.
pub fn Director.has_ended(self, frame: Frame) -> Bool { @last_cut <= frame }
