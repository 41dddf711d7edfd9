// Rolls one camera along random routes on a bare floor, where nothing can hold it up.

import random
import studio { Move, Plan, Point, Rehearsal }
import ../src/sketch { at, camera_on, plan_for }

// Returns x and y of the place that's `distance` along the path, and how much of the path is ahead.
fn walk(path: [Point], distance: F64) -> (F64, F64, F64) {
  var x = F64(path[0].x), y = F64(path[0].y), left = distance, ahead = 0.0
  for i in 1..path.size {
    (across, up) = (F64(path[i].x - path[i - 1].x), F64(path[i].y - path[i - 1].y))
    length = across.hypot(up)
    if length == 0.0 { continue }
    step = min(left, length)
    (x, y) = (x + across * step / length, y + up * step / length)
    (left, ahead) = (left - step, ahead + length - step)
  }

  (x, y, ahead)
}

test "a camera keeps its speed in every frame, however its route is divided" (seed: Int) {
  var rng = random.new(seed), path: List<Point> = [at(5000, 5000)]
  reach = [1, 5, 40][rng.below(3)]
  for _ in 0..rng.below(100) {
    last = path[path.size - 1]
    path.push(at(last.x + rng.between(-reach, reach), last.y + rng.between(-reach, reach)))
  }

  (speed, rate) = (rng.between(5, 100) * reach, rng.between(1, 60))
  move = Move { start: 0, due: 0, speed, route: path[1..] }
  camera = camera_on([at(0, 5000), path[0]], 20_000, [move])
  var rehearsal = Rehearsal.new(Plan { ..plan_for([camera]), frames_per_second: rate })
  loop {
    frame = rehearsal.current_frame() + 1
    rehearsal.play_to(frame)
    (state, distance) = (rehearsal.cameras()[0], F64(frame * speed) / F64(rate))

    // The distance that's due, the route's length and the position are each rounded.
    (x, y, ahead) = walk(path, distance)
    expect (F64(state.position.x) - x).hypot(F64(state.position.y) - y) < 3.0
    if state.arrivals == [frame] {
      expect ahead < 0.001
      return
    }

    expect walk(path, max(distance - 1.1, 0.0)).2 > 0.0
  }
}
