// Short ways to play a plan, and to read its warnings, in tests.

import studio { Concern, Plan, Rehearsal, Thing, Warning }

// Returns a rehearsal that has been played to its end.
pub fn played(plan: Plan) -> Rehearsal {
  var rehearsal = Rehearsal.new(plan)
  rehearsal.play_to_end()
  rehearsal
}

// Returns the camera, the concern and the first and last frames of every warning.
pub fn said(rehearsal: Rehearsal) -> List<(Int, Concern, Int, Int)> {
  rehearsal.warnings().map(each => (each.camera, each.concern, each.first_frame, each.last_frame))
}

// Returns the concern and the first and last frames of each of one camera's warnings.
pub fn said_of(rehearsal: Rehearsal, camera: Size) -> List<(Concern, Int, Int)> {
  own = rehearsal.warnings().filter(each => each.camera == camera)
  own.map(each => (each.concern, each.first_frame, each.last_frame))
}

// Returns what the warnings say of one camera in one frame.
pub fn concerns_in(warnings: [Warning], camera: Int, frame: Int) -> List<Concern> {
  held =
    warnings.filter(each => each.camera == camera and each.first_frame <= frame <= each.last_frame)
  held.map(warning => warning.concern)
}

pub fn snags_among(concerns: [Concern]) -> Set<Thing> {
  Set.of(concerns.filter_map(each => if each is :snagged(thing) { some(thing) } else { none }))
}
