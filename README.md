# Studio cameras and their cables

A library that rehearses wheeled camera moves with trailing cables, for a planner written in C++. You give it the floor, the outlets, the moves and the shots. It rolls each camera a frame at a time, pays out or drags its cable, and remembers which cable lies over which. It returns the positions, the crossings and these warnings, each with its first and last frame:

| Warning | The camera |
|-|-|
| `blocked` | has stopped short of another camera, its cable, scenery or a wall |
| `out_of_cable` | has stopped because its cable is tight |
| `pinned` | has stopped because another cable lies on its own and traps the slack |
| `snagged` | has its cable caught around scenery or another camera |
| `late` | hasn't finished a move that's due |
| `sees` | is on air, and has a camera or a cable in view |

## Try it
This builds the library, and a small planner that rehearses a morning show's move from the sofa to the kitchen. [planner.txt](hosts/cpp/planner.txt) has what it prints: the cameras tangle if all four go at once, and arrive if they go in turn.

```sh
stet release studio.stet --lib c -o out
cc -O2 -c out/studio_rt.c -o out/studio_rt.o
cc -O2 -c out/studio_try.c -o out/studio_try.o
c++ -std=c++17 -O2 -Iout -Ihosts/cpp hosts/cpp/planner.cpp \
  out/studio_rt.o out/studio_try.o out/libstudio.a -pthread -o out/planner
out/planner
```

## Use it
Include [studio.hpp](hosts/cpp/studio.hpp), and build as above. Lengths are in millimeters, times are in frames, and cameras are numbered from 0. [plan.stet](src/plan.stet) describes each field, as does the generated studio.h.

```cpp
#include <iostream>

#include "studio.hpp"

int main() {
  studio::Plan plan{10000, 8000, 25};  // 10 m by 8 m, at 25 frames a second.

  studio::Cable cable{{0, 4000}, 5000};             // Its outlet, and its length.
  studio::Move move{0, 150, 1000, {{7000, 4000}}};  // From frame 0, due by 150, at 1 m/s.
  plan.cameras.push_back({{2000, 4000}, 400, cable, {move}});  // Its pedestal's radius is 400.

  studio::Rehearsal rehearsal(plan);
  rehearsal.play_to(25);
  std::cout << rehearsal.cameras()[0].position.x << "\n";  // 3000

  rehearsal.play_to_end();
  for (const studio::Warning &warning : rehearsal.warnings()) {
    if (warning.concern.kind == studio_Concern_out_of_cable) {
      std::cout << "out of cable from frame " << warning.first_frame << "\n";  // 76
    }
  }
}
```

A plan that can't be laid out throws `studio::BadPlan`, which names the part. A number that's out of range, such as a length over a kilometer, throws `studio::Stopped`. A rehearsal only goes forward, so to go back, start another. Four rolling cameras take about 10 µs a frame, or 3 seconds for a three-hour show.

## What's proved
- Each cable that you're given runs from its outlet to its camera, and is no longer than the plan says.
- Throughout a roll, a camera's round pedestal stays off every other camera's cable, and it ends inside the walls. That it isn't stopped needlessly is only tested.
- A crossing keeps its number, and the same cable stays on top in it. A dragged cable is on top in each crossing that it makes. Finding the crossings, and telling when one has cleared, are only tested.
- Every frame of a `sees` warning is one in which that camera is on air. What's in view is only tested.
- The moves that are picked out as late are just those that ended after they were due, or are due and unfinished. Recording the arrivals, and listing those warnings with the right frames, are only tested.

That a crossing names two different cables is checked whenever one is recorded.

## What's only tested
Random rolls and rehearsals are checked at every step, against geometry that the tests work out for themselves:
- Cameras keep out of scenery and each other, and cables never pass through scenery, cameras or each other.
- There's exactly one record for each place where two cables cross.
- Whatever is in an on-air shot is warned of, and a camera that can't move says why.
- On a bare floor, a camera can go wherever a straight cable would reach.

Speeds, pins, snags and the C++ wrapper have example tests. That no plan makes the library panic or loop forever is tested too, and not proved. The cables are a geometric model with no friction or stiffness, and [NOTES.md](NOTES.md) has its rules.
