// Takes in the slack of a cable, and finds any that can't be taken in because it's behind a pin.

part of stage

// Pins may hold back this many millimeters of a tended cable without a warning.
const harmless_slack = 250

// Only this camera's cable has been dragged, in this frame, between the same two ends. There's no
// more of it on the floor than there was.
pub spec fn Stage.has_taken_in(self, before: Stage, camera: Size, frame: Int) -> Bool {
  camera < @rigs.size
    and @follows(before)
    and @tangle.moved_only(camera, before.tangle)
    and @position(camera) == before.position(camera)
    and laid_micrometers(@tangle.paths[camera]) <= laid_micrometers(before.tangle.paths[camera])
    and only_laid_on_top(before.tangle.crossings, @tangle.crossings, camera, frame)
}

// Pulls a camera's cable into its coil, until no more than `aim` micrometers are on the floor or
// it's held fast. Returns true if the cable has changed.
pub fn Stage.take_in(edit self, camera: Size, aim: Int, frame: Frame) -> Bool {
  require camera < @rigs.size
  claim @has_taken_in(old self, camera, frame)
  claim result or identical(self, old self)

  var draft = @tangle.draft(@uncleared)
  _ = Pull { camera, floor: @floor, frame }.drag_to(edit draft, aim)
  if draft.paths[camera] == @tangle.paths[camera] { return false }

  @check_clear_of_pedestals(camera, draft.paths[camera])
  @tangle.adopt(draft, edit @uncleared, camera, frame)
  true
}

// Returns the number of the pin nearest a camera, if its cable's pins trap too much slack.
pub fn Stage.slack_trap(self, camera: Size) -> Size? {
  require camera < @rigs.size
  claim if result is some(number) { @tangle.is_underneath_at(camera, number) }

  var draft = @tangle.draft(@uncleared)
  pin = try draft.pin(camera)
  pull = Pull { camera, floor: @floor, frame: 0 }
  _ = pull.drag_to(edit draft, 0)

  // The cable goes tight along the same line from here as from where it lies. It only has to be
  // pulled until it has given more than what's harmless.
  var alone = draft.with_only(camera)
  harmless = path_micrometers(draft.paths[camera]) - harmless_slack * micrometers_per_millimeter
  if pull.drag_to(edit alone, harmless - 1) { @uncleared[pin] } else { none }
}
