// Assistants at work, on a floor that's 14 m by 10 m.

import studio { Assistant, Camera, CameraState, Concern, Frame, Move, Plan, Rehearsal, Scenery }
import ../src/sketch { assistant, at, box, camera_on, duty, on_layer, roll, wide_plan }
import ./playback { played, said }

// This has 7,000 mm on the floor, and needs 5,000.
const elbow = camera_on([at(0, 0), at(4000, 0), at(4000, 3000)], 10_000)

// Unless others are given, one assistant tends camera 0 from frame 0 until frame 300.
fn tended(cameras: [Camera], assistants: [Assistant] = [assistant([duty(0, 0, 300)])]) -> Plan {
  wide_plan(cameras, assistants: assistants)
}

// Plays on to `frame`, and returns camera 0.
fn Rehearsal.first_at(edit self, frame: Frame) -> CameraState {
  @play_to(frame)
  @cameras()[0]
}

test "a camera's state names its assistant in just the frames of a duty" {
  crew = [assistant([duty(0, 140, 150), duty(0, 100, 125)]), assistant([duty(0, 125, 130)])]
  var rehearsal = Rehearsal.new(tended([elbow], crew))
  for frame in 0..=160 {
    rehearsal.play_to(frame)
    expect rehearsal.cameras()[0].assistant == match frame {
      100..=124 | 140..=149 => some(0)
      125..=129 => some(1)
      else => none
    }
  }
}

test "a rehearsal waits for every duty to end, however far off, unless it's empty" {
  until = each(300, 1_000_000_000_000, 1 << 53)
  expect played(tended([elbow], [assistant([duty(0, 0, until)])])).current_frame() == until
  expect played(tended([elbow], [assistant([duty(0, until, until)])])).current_frame() == 0
}

test "an assistant takes in a resting camera's slack at their own speed" {
  var rehearsal = Rehearsal.new(tended([elbow]))
  expect rehearsal.first_at(0).coiled == 3000
  expect 4000 <= rehearsal.first_at(25).coiled <= 4500
  for frame in 50..=300 {
    state = rehearsal.first_at(frame)
    expect state.coiled == 5000 and state.cable == [at(0, 0), at(4000, 3000)]
    expect rehearsal.is_over() == (frame == 300)
  }

  expect said(rehearsal) == []
}

test "a cable is only taken in during a duty" {
  var rehearsal = Rehearsal.new(tended([elbow], [assistant([duty(0, 100, 125)])]))
  laid = rehearsal.first_at(0)
  expect rehearsal.first_at(99) == laid
  expect rehearsal.first_at(100).coiled > 3000
  last = rehearsal.first_at(124)
  expect 4000 <= last.coiled <= 4500 and rehearsal.first_at(999).cable == last.cable
}

const backing = camera_on([at(0, 5000), at(8000, 5000)], 30_000, [roll(0, 300, [at(4000, 5000)])])

test "an assistant who's as fast as a camera that backs up leaves no loop" {
  var rehearsal = Rehearsal.new(tended([backing]))
  for frame in 0..=100 {
    state = rehearsal.first_at(frame)
    expect state.coiled == 30_000 - state.position.x
  }

  expect rehearsal.cameras() is [CameraState { coiled: 26_000, arrivals: [100], .. }]
}

test "a slower assistant catches up later, and with none the loop stays" {
  var rehearsal = Rehearsal.new(tended([backing], [assistant([duty(0, 0, 300)], speed: 500)]))
  arrived = rehearsal.first_at(100)
  expect arrived.arrivals == [100] and 24_000 <= arrived.coiled <= 25_000
  expect rehearsal.first_at(200).coiled == 26_000
  expect played(tended([backing], [])).cameras()[0].coiled == 18_000
}

test "the time for which a cable was tight isn't saved up" {
  later = Camera { ..backing, moves: [roll(1000, 1300, [at(4000, 5000)])] }
  crew = [assistant([duty(0, 0, 2000)], speed: 500)]
  var rested = Rehearsal.new(tended([later], crew)), fresh = Rehearsal.new(tended([backing], crew))
  for frame in 0..=200 {
    expect rested.first_at(1000 + frame).cable == fresh.first_at(frame).cable
  }
}

test "an assistant who has overshot waits for their aim, and that takes no time to play" {
  // The first pull wins 239.601 mm, which is as many seconds' work.
  rate = each(1000, 1_000_000_000_000)
  plan = tended([elbow], [assistant([duty(0, 0, 1 << 53)], speed: 1)])
  var rehearsal = Rehearsal.new(Plan { ..plan, frames_per_second: rate })
  last_met = 239_601 * (rate / 1000)
  expect rehearsal.first_at(1).coiled == 3239 and rehearsal.first_at(last_met).coiled == 3239
  expect rehearsal.first_at(last_met + 1).coiled > 3239
  expect rehearsal.first_at(1 << 53).coiled == 5000
}

test "the extremes of speed, frame rate and duty work together" {
  (speed, rate, coiled) = each((1, Size.largest(), 3239), (1_000_000, 1, 5000))
  plan = tended([elbow], [assistant([duty(0, each(0, (1 << 53) - 1), 1 << 53)], speed)])
  expect played(Plan { ..plan, frames_per_second: rate }).cameras()[0].coiled == coiled
}

test "a duty that follows straight on has its own aim" {
  crew = [assistant([duty(0, 0, 2), duty(0, 2, 3)], speed: 1)]
  expect played(tended([elbow], crew)).cameras()[0].cable[1] == at(3500, 0)
}

const waiting =
  camera_on([at(14_000, 1000), at(8000, 1000)], 12_000, [roll(0, 300, [at(3500, 1000)])])

test "a camera that's waiting for a cable goes on as soon as that's taken in" {
  (cameras, waiter, freed) = each(([elbow, waiting], 1, 150), ([waiting, elbow], 0, 151))
  var rehearsal = Rehearsal.new(tended(cameras, [assistant([duty(1 - waiter, 150, 300)])]))
  rehearsal.play_to(freed - 1)
  expect rehearsal.cameras()[waiter].position == at(4400, 1000)
  expect said(rehearsal) == [(waiter, :blocked(:cable(1 - waiter)), 91, freed - 1)]
  rehearsal.play_to(freed)
  expect rehearsal.cameras()[waiter].position.x < 4400
  rehearsal.play_to_end()
  expect rehearsal.cameras()[waiter].arrivals is [arrival] and arrival < 200
  expect played(tended(cameras, [])).cameras()[waiter].arrivals == []
}

test "a cable that's taken in around a pillar is snagged on it" {
  pillar = Scenery { outline: box(2500, 1000, 3000, 2500) }
  rehearsal = played(Plan { ..tended([elbow]), scenery: [pillar] })
  state = rehearsal.cameras()[0]
  expect state.cable == [at(0, 0), at(3000, 1000), at(4000, 3000)] and state.coiled == 4601
  expect said(rehearsal) is [(0, :snagged(:scenery(0)), _, 300)]
}

// The sample's first draft, but with 30 m cables, and everyone rolls back afterward.
fn morning_show(assistants: [Assistant]) -> Plan {
  cameras = [
    ([at(4000, 0), at(1000, 3000), at(1500, 6000)][..], at(8500, 6200)),
    ([at(6000, 0), at(3000, 5000)][..], at(10_000, 5200)),
    ([at(7000, 0), at(4700, 4600)][..], at(11_400, 4600)),
    ([at(8000, 0), at(6300, 5000)][..], at(13_000, 3800)),
  ].map(((path, mark)) => camera_on(path, 30_000, [
    Move { start: 100, due: 475, speed: 900, route: [mark] },
    Move { start: 1000, due: 1750, speed: 900, route: path.last_items(1) },
  ]))

  outlines = [
    box(1500, 8200, 4500, 9200),
    box(9500, 8000, 12_500, 9000),
    box(9800, 1800, 10_300, 2300),
  ]
  wide_plan(cameras, outlines.map(outline => Scenery { outline }), assistants)
}

test "with an assistant each, the morning show's cameras go at once on 30 m cables" {
  rehearsal = played(morning_show(List.filled_by(4, camera => assistant([duty(camera, 0, 1750)]))))
  expect rehearsal.cameras().map(state => state.arrivals)
    == [[295, 1195], [295, 1195], [287, 1187], [290, 1190]]
  expect rehearsal.crossings() == []
  expect said(rehearsal) is [(3, :snagged(:scenery(2)), first, last)] and 100 < first < last < 1190

  unaided = played(morning_show([])).cameras()
  expect unaided[1].arrivals == [] and unaided[2].arrivals == []
}

const detour = camera_on([at(1000, 4000), at(1000, 1000), at(8000, 1000), at(8000, 4000)], 20_000)
const across_detour = on_layer(1, camera_on([at(4000, 0), at(4000, 8000)], 8000))

test "slack behind a pin stays on the floor, and is warned of in just the frames of a duty" {
  (from, until) = each((0, 300), (100, 1_000_000_000_000))
  rehearsal = played(tended([detour, across_detour], [assistant([duty(0, from, until)])]))
  state = rehearsal.cameras()[0]
  expect state.cable == [at(1000, 4000), at(1000, 1000), at(4050, 1000), at(8000, 4000)]
  expect state.coiled == 8989
  expect said(rehearsal) == [(0, :trapped_slack(0), from, until - 1)]
  expect rehearsal.crossings().map(crossing => crossing.at) == [at(4000, 1000)]
}

test "a crossing slides as its upper cable is taken in" {
  rehearsal = played(tended([on_layer(2, detour), across_detour]))
  state = rehearsal.cameras()[0]
  expect state.cable == [at(1000, 4000), at(8000, 4000)] and state.coiled == 13_000
  expect said(rehearsal) == []
  expect rehearsal.crossings() is [crossing]
    and (crossing.at, crossing.formed, crossing.cleared) == (at(4000, 4000), 0, none)
}

const arch = camera_on([at(0, 2000), at(4000, 5000), at(8000, 2000)], 20_000)
const across_arch = camera_on([at(0, 4000), at(10_000, 4000)], 10_000)

test "an assistant clears crossings while no camera rolls" {
  rehearsal = played(tended([on_layer(1, arch), across_arch]))
  expect rehearsal.crossings().size == 2
  expect rehearsal.crossings().all(crossing => crossing.cleared is some(1..=50))
  expect rehearsal.cameras()[0].cable == [at(0, 2000), at(8000, 2000)]
}

test "an assistant can't pull a cable out from under another, and the nearest pin is named" {
  plan = tended([arch, on_layer(1, across_arch)])
  rehearsal = played(plan)
  expect rehearsal.cameras().map(state => state.cable)
    == Rehearsal.new(plan).cameras().map(state => state.cable)
  expect said(rehearsal) is [(0, :trapped_slack(number), 0, 299)]
    and rehearsal.crossings()[number].at == at(5333, 4000)
}

test "one assistant goes on as soon as another has pulled the pin off" {
  // The arch's tip lies over the last leg of camera 0's cable.
  under = camera_on([at(0, 9000), at(0, 4000), at(10_000, 4000)], 20_000)
  crew = [assistant([duty(0, 0, 900)]), assistant([duty(1, 500, 900)], speed: 1_000_000)]
  rehearsal = played(tended([under, arch], crew))
  expect said(rehearsal) is [(0, :trapped_slack(_), 0, 499)]
  expect rehearsal.cameras()[0].cable == [at(0, 9000), at(10_000, 4000)]
}

test "250 mm of trapped slack isn't a warning, and any more is" {
  (tip, count) = each((at(875, 4000), 0), (at(875, 4001), 1))
  doubled = camera_on([at(1000, 4000), tip, at(2000, 4000), at(6000, 4000)], 20_000)
  expect said(Rehearsal.new(tended([doubled, across_detour]))).size == count
}
