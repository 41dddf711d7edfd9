// What the tests of the stage's parts share.

import ./sketch { at, camera_on, plan_for }

const west = camera_on([at(0, 5000), at(2000, 5000)], 6000)

fn with_scenery(cameras: [Camera], outline: [Point]) -> Plan {
  Plan { ..plan_for(cameras), scenery: [Scenery { outline }] }
}

fn Stage.roll_to(edit self, camera: Size, to: Point) -> Stop? {
  @roll(camera, Segment { from: @position(camera), to }, to, 1)?.stop
}
