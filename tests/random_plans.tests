// Cluttered studios and the shows in them, made from a seed.

import random
import ../src/geometry { Point, path_micrometers }
import ../src/plan { Assistant, Cable, Camera, Move, Plan, Scenery, Shot }
import ../src/sketch { assistant, at, box, duty, plan_for }
import ../src/stage { Stage }

// On a coarse grid, cables often touch, overlap and share corners. In a bundle, most follow some
// of an earlier one's route.
pub table Studio             | grid: Int | has_floor_outlets: Bool | is_bundled: Bool {
  loose                      | 1         | false                   | false
  aligned                    | 500       | false                   | false
  aligned_with_floor_outlets | 500       | true                    | false
  bundled                    | 500       | false                   | true
  bundled_with_floor_outlets | 500       | true                    | true
}

pub fn somewhere(edit rng: random.Rng, studio: Studio) -> Point {
  cells = 9000 / studio.grid
  at(500 + rng.below(cells) * studio.grid, 500 + rng.below(cells) * studio.grid)
}

// Returns a plan for four cameras that can be laid out. It has no moves or shots.
pub fn random_plan(edit rng: random.Rng, studio: Studio) -> Plan {
  var plan = plan_for([])
  for _ in 0..rng.below(4) {
    corner = somewhere(edit rng, studio)
    outline = box(corner.x, corner.y, corner.x + 499, corner.y + 499)
    plan.scenery.push(Scenery { outline: outline[..3 + rng.below(2)] })
  }

  while plan.cameras.size < 4 {
    on_wall = at(2000 + 2000 * plan.cameras.size, 0)
    outlet = if studio.has_floor_outlets { at(3000 + 4000 * rng.below(2), 5000) } else { on_wall }
    var route = List.filled_by(rng.below(4), _ => somewhere(edit rng, studio))
    if studio.is_bundled and rng.chance(0.9) and rng.choice(plan.cameras) is some(earlier) {
      route = earlier.cable.route.first_items(1 + rng.below(4)) + route.first_items(1)
      if rng.chance(0.2) { route.reverse() }
    }

    position = somewhere(edit rng, studio)
    needed = path_micrometers([outlet] + route + [position]) / 1000
    cable = Cable { outlet, length: needed + 1 + rng.below(3000), route, layer: rng.below(3) }
    plan.cameras.push(Camera { position, radius: 125 * (1 + rng.below(2)), cable, moves: [] })
    _ = Stage.new(plan) catch _ { _ = plan.cameras.pop() }
  }

  plan
}

// Returns such a plan with moves and shots, and with assistants if it `is_tended`.
pub fn random_show(seed: Int, kind: Studio, is_tended: Bool) -> Plan {
  var rng = random.new(seed)
  var plan = random_plan(edit rng, kind)
  for edit camera in plan.cameras {
    camera.moves = List.filled_by(rng.below(4), _ => Move {
      start: rng.below(40),
      due: rng.below(80),
      speed: 100 + rng.below(8000),
      route: List.filled_by(rng.below(3), _ => somewhere(edit rng, kind)),
    })
  }

  plan.shots = List.filled_by(rng.below(6), _ => {
    from = rng.below(80)
    Shot {
      camera: rng.below(4),
      from,
      until: from + rng.below(20),
      subject: somewhere(edit rng, kind),
      angle: 1 + rng.below(179),
      depth: 3000 + rng.below(9000),
      floor_from: if rng.chance(0.5) { some(1 + rng.below(2500)) } else { none },
    }
  })

  if is_tended { plan.assistants = random_crew(edit rng) }
  plan
}

// Returns up to four assistants, whose duties with four cameras often follow straight on.
fn random_crew(edit rng: random.Rng) -> List<Assistant> {
  var crew = List.filled_by(1 + rng.below(4), _ => {
    top_speed = [100, 3000, 50_000][rng.below(3)]
    assistant([], 1 + rng.below(top_speed))
  })

  var free_from = [0; 4]
  for _ in 0..rng.below(12) {
    (who, camera) = (rng.below(crew.size), rng.below(4))
    earliest = max(free_from[camera], crew[who].duties.last()?.until else 0)
    from = earliest + if rng.chance(0.5) { 0 } else { rng.below(20) }
    free_from[camera] = from + rng.below(50)
    crew[who].duties.push(duty(camera, from, free_from[camera]))
  }

  for edit member in crew { rng.shuffle(edit member.duties) }
  crew
}

// Has most of the plan's scenery struck, and adds pieces that are set wherever they may fall. On a
// coarse grid, those often touch cables and each other. Several often change in one frame.
pub fn with_scene_changes(take plan: Plan, seed: Int, studio: Studio) -> Plan {
  var rng = random.new(seed +% 1)
  for edit piece in plan.scenery {
    if rng.chance(0.7) { piece.struck = 5 * rng.below(30) }
  }

  for _ in 0..rng.below(12) {
    (corner, size, set) =
      (somewhere(edit rng, studio), 500 * rng.between(1, 3), 5 * rng.between(1, 20))
    outline = box(corner.x, corner.y, corner.x + size, corner.y + size)
    struck = if rng.chance(0.6) { some(set + 5 * rng.below(20)) } else { none }
    plan.scenery.push(Scenery { outline: outline[..3 + rng.below(2)], set, struck })
  }

  rng.shuffle(edit plan.scenery)
  plan
}
