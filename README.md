# Studio cameras and their cables

This library lets a television crew try out a show's camera moves before anyone rolls a camera. It finds out whether the cameras will arrive in time, whether their cables will tangle, and whether one will get into another's shot. It's written in Stet, and a planner that's written in C++ calls it.

You give it the floor and its scenery, the outlets, the moves, the shots and any cable assistants. It rolls each camera a frame at a time, pays out, drags or takes in its cable, and remembers which cable lies over which. It returns the positions, the crossings and these warnings, each with its first and last frame:

| Warning | The camera |
|-|-|
| `blocked` | has stopped short of another camera, its cable, scenery or a wall |
| `out_of_cable` | has stopped because its cable is tight |
| `pinned` | has stopped because another cable lies on its own and traps the slack |
| `snagged` | has its cable caught around scenery or another camera |
| `late` | hasn't finished a move that's due |
| `sees` | is on air, and has a camera or a cable in view |
| `trapped_slack` | has an assistant, but cables that lie on its own hold back more than 250 mm of slack |

## Rehearse a move
This program sends a camera to a mark that's 7 m from its outlet, on a cable that's 5 m long. Lengths are in millimeters, times are in frames, and cameras are numbered from 0. Save it as example.cpp in the project's top folder.

```cpp
#include <iostream>

#include "studio.hpp"

int main() {
  studio::Plan plan{10000, 8000, 25};  // 10 m by 8 m, at 25 frames a second.

  studio::Cable cable{{0, 4000}, 5000};             // Its outlet, and its length.
  studio::Move move{0, 150, 1000, {{7000, 4000}}};  // From frame 0, due by 150, at 1 m/s.
  plan.cameras.push_back({{2000, 4000}, 400, cable, {move}});  // Its pedestal's radius is 400.

  studio::Rehearsal rehearsal(plan);
  rehearsal.play_to(25);
  std::cout << "after a second, x is " << rehearsal.cameras()[0].position.x << "\n";

  rehearsal.play_to_end();
  for (const studio::Warning &warning : rehearsal.warnings()) {
    if (warning.concern.kind == studio_Concern_out_of_cable) {
      std::cout << "out of cable from frame " << warning.first_frame << "\n";
    }
  }
}
```

You need `stet`, a C compiler and a C++17 compiler. The first three commands build the library, and the others build and run the program.

```sh
stet release studio.stet --lib c -o out
cc -O2 -c out/studio_rt.c -o out/studio_rt.o
cc -O2 -c out/studio_try.c -o out/studio_try.o
c++ -std=c++17 -O2 -Iout -Ihosts/cpp example.cpp \
  out/studio_rt.o out/studio_try.o out/libstudio.a -pthread -o out/example
out/example
```

The program prints:

```text
after a second, x is 3000
out of cable from frame 76
```

For a whole show, build [hosts/cpp/planner.cpp](hosts/cpp/planner.cpp) in place of example.cpp. It rehearses a morning show's move from the sofa to the kitchen, and [planner.txt](hosts/cpp/planner.txt) has what it prints. The cameras tangle if all four go at once, and arrive if they go in turn. With 30 m cables and three assistants, they can all go at once.

## Plan a show
[studio.hpp](hosts/cpp/studio.hpp) has every call. [plan.stet](src/plan.stet) describes each field of a plan, as does the generated studio.h, and [NOTES.md](NOTES.md) has the finer rules.

### Assistants
A camera leaves its cable wherever it has been, unless an assistant takes in the slack. Each assistant has a speed, which is how fast the camera's coil grows, and any number of duties:

```cpp
// At 1 m/s, with camera 0 in frames 0 to 99, and then with camera 1 in frames 100 to 299.
plan.assistants.push_back({1000, {{0, 0, 100}, {1, 100, 300}}});
```

A camera's state gives the number of the `assistant` who's on duty with it, if there is one. Two duties can't share a frame if they have the same assistant or the same camera.

**Assistants take up no floor, are never in shot, and go from camera to camera in no time.** So leave them room, and leave a gap between duties for the walk.

### Scenery that's set or struck
A piece is on the floor from the frame in which it's set, and is gone from the frame in which it's struck. Leave either out, and it's there from frame 0, or stays for good. Give the frames under the piece's number:

```cpp
plan.scenery.push_back({{5000, 3000}, {5200, 3000}, {5200, 7000}, {5000, 7000}});  // Piece 0, a flat.
plan.scenery.push_back({{8000, 1000}, {9000, 1000}, {9000, 2000}, {8000, 2000}});  // Piece 1, a table.
plan.scenery_frames[0].struck = 150;  // There in frames 0 to 149.
plan.scenery_frames[1] = {200, 500};  // Set in frame 200, and struck in frame 500.

studio::Rehearsal rehearsal(plan);
rehearsal.play_to(200);
std::vector<int64_t> to_draw = rehearsal.scenery();  // {1}, the pieces on the floor, in order.
```

**A piece is never set on a camera or a cable.** If one is in its place after frame 0, the piece waits until that's clear, which may be never. That isn't among the warnings, so check `rehearsal.delays()` too. Each delay gives the `piece`, the `first_frame` and `last_frame` of its wait, and the `obstacle` that was in its way last.

## Errors
- A plan that can't be laid out throws `studio::BadPlan`, which names the part. So does one with a piece that's struck before it's set.
- A number in the plan that's out of range, such as a length over a kilometer, throws `studio::Stopped`.
- A number in `plan.scenery_frames` that isn't in `plan.scenery` throws `std::invalid_argument`.
- `play_to` throws `std::invalid_argument` for a frame that's out of range, and leaves the rehearsal as it was.

## Limits
- A length can be up to a kilometer. A camera's or an assistant's speed can be from a millimeter to a kilometer a second.
- `play_to` takes any frame from 0 to 2^56, which is `studio_max_frame`, or 72,057,594,037,927,936. A rehearsal only goes forward, so to go back, start another.
- The cables are a geometric model, with no friction or stiffness.
- Cables that are drawn along one line are taken to lie side by side, so if you mean one to lie across the other, draw it crossing.
- A camera whose route overlaps nothing, and whose cable reaches, arrives at any speed. Positions are whole millimeters, so it may stand up to 2 mm off the drawn route to get by. **It may still stop where it's hemmed in on both sides with less than 2 mm to spare,** and the end of its cable's reach counts as a side.
- A pinned cable may keep back a millimeter of its slack.
- A cable that's kept pulled against a very slow camera can follow it onto its route, and then blocks it.

## How long it takes
- Four rolling cameras take 10 to 20 µs a frame, or 3 to 5 seconds for a three-hour show. Frames in which nothing can change take no time.
- Each bend in a cable adds to that, so long cables that are paid out along finely drawn curves, with 500 bends each, take about 30 times as long.
- An assistant on every camera about doubles the time of a frame. Trapped slack is found by a trial pull in each frame that's played, so a tended cable that's pinned can cost more. That's about 0.5 ms a frame with 500 bends, 8 ms with 2,000, and a few milliseconds in the worst knots.
- Shots and moves can be cut as finely as you like. Three hours with a shot for every frame take under a second, whether you play to the end or a frame at a time. But each call of `cameras()` or `warnings()` takes time for every move, so it's slow to call them in every frame of a show with very many moves.

## What's proved
These hold for every plan, in every call that returns. What the proofs leave out is under [What's only tested](#whats-only-tested).

**Cameras and cables**
- Each cable runs from its outlet to its camera, and is no longer than the plan says.
- Rolling or standing, a camera's round pedestal is inside the walls, and off the other cameras, their cables and the scenery that's on the floor.
- A move's arrival is only recorded with the camera at the last point of its route, and never changes afterward.

**Scenery**
- A piece is never on the floor before it's set, or once it's struck.
- In between, it's on the floor or else `delays()` lists it as still waiting. One that's set in frame 0 never waits.
- Setting or striking a piece moves no camera or cable, and changes no crossing.

**Assistants**
- An assistant moves only the cable that they're tending, only while on duty with it, and never lengthens what's on the floor.
- They pull nothing in a frame in which they've already met their aim, which is the length of cable that they mean to leave on the floor.
- A camera's state names an assistant in just the frames of their duties with it.

**Crossings**
- Wherever two cables cross away from their bends, exactly one crossing is listed that hasn't cleared.
- Two segments never have more than one such crossing. They have none if they're apart, or if one starts at its outlet on the other.
- The same cable stays on top in a crossing. Once that has cleared it never changes, so if the cables cross again, that's a new crossing.
- After frame 0, a crossing only forms or clears as the upper cable is dragged, by its camera or its assistant, and it records that frame. So nobody drags a cable out from under another, or swaps a crossing for one that's the other way up.

**Warnings**
- A move is warned of as late in just the frames from when it's due until its arrival.
- Every frame of a `sees` warning is one in which that camera is on air.
- Playing on never changes the warnings for an earlier frame.

The rest are proved of each frame that the library plays, which includes frame 0 and any that you play to, and not of those that it skips because nothing can change.
- Apart from lateness, the warnings are just the stops, snags, trapped slack and on-air sightings that the library found in that frame.
- No camera is said to be blocked by a piece of scenery, or snagged on one, before it's set or once it's struck.
- Slack is only said to be trapped during a duty.
- A `pinned` or `trapped_slack` warning names a crossing in which that camera's cable is the lower one.

## What's checked as it runs
If one of these fails, that's a bug in the library, and the call throws `studio::Stopped`.
- A dragged cable stays out from under the other cameras. The drag's geometry isn't proved, so this is checked on every roll, and whenever an assistant has pulled. With that check, it's proved that you're never given a camera that stands on another's cable.
- A crossing names two different cables.

## What's only tested
None of these is proved. Most are checked at every step of random rolls and rehearsals, against geometry that the tests work out for themselves. Assistants and changes of scenery are also held to a slow model in every frame, including those that the library skips. That model, and the test that assistants get all the slack on their side of a pin, use the library's own geometry.

**Cameras and cables**
- A camera follows its route, keeps its speed, and has its arrival recorded as soon as it gets there. On a bare floor, it can go wherever a straight cable would reach.
- A camera isn't stopped needlessly. It gets past whatever only touches its route, in the time that it would take on a bare floor, and stops for what's a millimeter into it. It arrives on the shortest cable that reaches, whether that's straight or bent around a corner.
- Cables never pass through scenery or each other, and never jump over a camera. They're never laid or dragged into a seam between two pieces.
- A pinned camera gets all the slack on its side of the pin, even if things touch one side of its cable.

**Scenery**
- A piece is given the shape of its outline, which is refused just if it has a dent that's deeper than 2 mm, or no area.
- A piece is never set on a cable, or where it would close a seam on one. It waits just while a camera or a cable is in its way.
- A delay names the right obstacle, and is still listed once it has ended. Pieces are listed in order.

**Assistants**
- An assistant takes in slack at the plan's speed, until the cable is held fast.
- Duties are refused just as NOTES.md says.

**Crossings**
- Cables that share a point or a run cross just where one changes sides, and only once in a run, in whatever order the cameras are listed. Rounding doesn't put one across its neighbor in a bundle.
- The right cable starts on top. A crossing gives the right point as `at`, and keeps its number as it slides.

**Warnings**
- No stop, snag, sighting or trapped slack is missed or falsely found.
- A camera that can't move says why, and what it names is really in its way. A crossing that's named is the nearest, and is really to blame.
- A frame that the library skips has the warnings that it would have had if it were played.
- Cutting a shot into shorter ones changes no warning.

**The library as a whole**
- No plan makes it panic or loop forever.
- Which slack is dragged first, the time that a long or finely cut show takes, and the C++ wrapper are tested only on examples.

To check all of this yourself, run `stet prove --thorough`, and then `stet test --thorough --scripts`.
