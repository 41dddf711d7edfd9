# Reviews

## 2027-01-07, at 5621f6e
One bug was found, and it's one of speed. No wrong answer, panic or endless loop was seen.

### Bug: a show with very many shots takes minutes
A shot's subject is a fixed point, so a planner has to give a pan, or a walking presenter, as many short shots.

**Input.** Two cameras rest for three hours, and one is on air throughout, with a shot for each frame.

```cpp
studio::Plan plan{14000, 10000, 25};
plan.cameras = {{{2000, 5000}, 400, {{0, 5000}, 12000}}, {{8000, 5000}, 400, {{14000, 5000}, 12000}}};
for (int64_t frame = 0; frame < 3 * 3600 * plan.frames_per_second; frame++) {
  plan.shots.push_back({0, frame, frame + 1, {9000, 5000}, 40, 9000});
}
studio::Rehearsal rehearsal(plan);
rehearsal.play_to_end();
```

**The right answer** is one warning, that camera 0 sees camera 1 in frames 0 to 269,999, within a few seconds. README.md gives 3 to 5 seconds for three hours of four rolling cameras, and names no limit on shots. Only one shot is on air at a time, and a show with a duty or a change of scenery in every frame is among the tests.

**What it did.** It gave that warning after 96 s, or 98 s with a subject that moves. At 50 frames a second, half an hour of the show took 9 s, an hour took 36 s, and three hours hadn't finished after nine minutes. The same three hours in four-second shots took 0.007 s. The rolling show of long_show_test.cpp went from 1.3 s to 12 s with its shots cut into five frames each, and to 72 s with one frame each, for the same answers.

### For the owner to decide
README.md or NOTES.md gives each of these, so they aren't counted as bugs, but they could mislead a crew.

1. **A show whose scenery can't be set may have no warning at all.** Take the ticket's case 2. With the flat set in frame 66, A is blocked and late. With it set in frame 67, when A is 40 mm into its place, A rolls right through, arrives in frame 150, and leaves its cable there, so the flat is never set. `warnings()` is empty, and only `delays()` tells. The ticket has a piece on the floor from the frame in which it's set. Should a delay be a warning? This is the open question in NOTES.md.
2. **A piece that's waiting doesn't keep other cameras out.** The ticket's flat is set in frame 10. Camera 0 stands at (5100, 6800), with 3200 mm of cable from (5100, 10000) and an assistant, and backs off to (5100, 9000) from frame 100. Alone, it delays the flat until frame 116. Add camera 1, which rolls from (2000, 4000) to (8000, 4000) from frame 0, on a cable from (0, 4000). It was clear of the flat in frame 10, but it goes through its place with no warning, and its cable then keeps the flat off for good. The delay names only cable 1, for frames 10 to 300, so nothing points to camera 0. Should a waiting piece stop newcomers, or a delay name what first held it up?

### What was tried
All of it went through the released library and studio.hpp.
- About a million random shows, with up to four cameras, assistants, bundled cables, floor outlets, and scenery that's round, slanted or touching, and is set and struck. Each frame was checked, by geometry written for this review, for a cable that's in a piece or a seam, or has jumped a piece or a camera.
- In those shows, the number of crossings was compared with a fresh layout that lists the cameras in reverse, and playing a frame at a time with playing to the end. Nothing moved once a show was over. No camera that ended out of cable had over 5 mm of slack, and none that ended pinned had over 400 mm on its side of the pin.
- 30,000 shows with looping routes, tiny pedestals and very fast cameras, with the same checks apart from jumps.
- By hand: a flat that's set just before and after a camera reaches it, a cable that's pulled through the point where two pieces meet, pinned cables in slanted bundles and between two corners, a camera on a shot's far edge in four directions, empty moves, negative frames, frame 2^53, a floor a kilometer wide, 1 to 100,000 frames a second, and cables with 2,000 bends.
- Rehearsals on four threads at once, among refused plans, and 300,000 rounds of queries. The answers were the same, and memory stayed flat.

## 2027-01-07, a second review, at bf61395
Three bugs were found. Two are wrong answers, in which a camera stops for good though it could go on, and one is of speed. The code is the same as in the review above, so its bug and its questions still stand.

### Bug 1: a camera that has waited is blocked for good by a cable that isn't in its way
**Input.** Camera 0 waits at the ticket's flat, which is struck in frame 300. Meanwhile an assistant draws camera 1's cable against the back corner of camera 0's pedestal.

```cpp
studio::Plan plan{14000, 10000, 25};
plan.scenery = {{{5000, 3000}, {5200, 3000}, {5200, 7000}, {5000, 7000}}};
plan.scenery_frames[0].struck = 300;
plan.cameras = {{{3000, 6000}, 400, {{3000, 0}, 20000}, {{0, 600, 1000, {{11500, 7500}}}}},
                {{2000, 8500}, 400, {{0, 3000}, 20000}, {{0, 600, 1000, {{8000, 9000}}}}}};
plan.assistants = {{1000, {{1, 100, 300}}}};
studio::Rehearsal rehearsal(plan);
rehearsal.play_to_end();
```

**The right answer** is that camera 0 goes on in frame 300, and arrives in about frame 475. It waits at (4600, 6282), and cable 1 lies from (0, 3000) by (4434, 6682) to (8000, 9000). That only touches the pedestal, and the route leads away from it by 23°. The ticket says that a camera that a struck piece held back goes on in that frame. NOTES.md says that things may touch, and that a stopped camera goes on as soon as it can. README.md says that what a stopped camera names is really in its way.

**What it did.** Camera 0 never moved again. It was `blocked` by cable 1 in frames 300 to 600, and `late`. Give it the same route as two moves, one to (4600, 6282) and one onward from frame 299, and it arrives in frame 475, past the very same cable.

Nothing has to be drawn touching for this to happen. In random shows, about 1 in 1,400 of the cameras that ended `blocked` named something that the rest of their route was clear of. A camera that's drawn within a millimeter of a slanted flat, and tracks along it, was also stopped for good in over half of the tries. One starts at (3500, 5988), with radius 400, and goes to (5200, 7488) at 1000 mm a second, beside (3000, 5000), (6400, 8000), (6400, 7800), (3000, 4800). It stops at (3529, 6014).

### Bug 2: a camera is out of cable on a route that its cable reaches
**Input.** The floor is bare, and the cable is just as long as the furthest mark needs.

```cpp
studio::Plan plan{14000, 10000, 25};
plan.cameras = {{{7300, 7900}, 400, {{0, 5000}, 7900}, {{0, 300, 1000, {{7900, 5000}}}}}};
```

**The right answer** is that it arrives in frame 75, with no warning. No point of the route is more than 7900 mm from the outlet, and README.md says that on a bare floor a camera can go wherever a straight cable would reach.

**What it did.** It stopped for good at (7899, 5003), `out_of_cable` from frame 74, and `late`. It also stops at 250, 500 and 2000 mm a second, but it arrives at 300, 700, 900, 1100 and 1500.

A slow camera at full stretch may not be able to come back in, either. One at (7700, 5000), with 7700 mm of cable from (0, 5000), is to go to (6600, 7400), which is 677 mm nearer the outlet. At 50 mm a second and 50 frames a second it's `out_of_cable` from frame 1, and never moves. At 100 mm a second it arrives. This bug is rare, and wasn't seen with a cable that had a millimeter to spare.

### Bug 3: `play_to_end` takes over a minute when a camera with very many moves is stuck
A move has one steady speed, so a planner has to give a camera that speeds up and slows down as many short moves.

**Input.** Three hours at 50 frames a second, with a move for each frame, on a cable that's too short.

```cpp
studio::Plan plan{14000, 10000, 50};
plan.cameras = {{{2000, 5000}, 400, {{0, 5000}, 3000}}};
for (int64_t frame = 0; frame < 540000; frame++) {
  int64_t x = 5000 - std::lround(3000 * std::cos((frame + 1) / 100.0));
  plan.cameras[0].moves.push_back({frame, frame + 1, 2000, {{x, 5000}}});
}
```

**The right answer** is that it's out of cable, and late for each move from then on, within a second or so. `play_to(540000)` gives those 539,917 warnings in 0.2 s, and with 12000 mm of cable `play_to_end` takes 0.2 s too.

**What it did.** `play_to_end` took 89 s, or 20 s at 25 frames a second.

### What was tried
All of it went through the released library and studio.hpp, and was aimed at what the review above left out.
- About 6,800 random shows, with 10 million frames in all. Each was grown by keeping only moves that arrive, so that its cables tangle deeply, and had shots, assistants and changes of scenery. Every frame was compared with separate geometry, for what's in view, snags, trapped slack, whether a pinned or tight cable has slack left, the speeds of cameras and assistants, the obstacle that a delay names, each crossing's `at`, and which cable starts on top. No wrong answer was seen, to within 5 mm of cable, or 115 mm beyond a pin.
- Whether what a blocked camera names is on the rest of its route, and cables that only just reach, at several speeds. These found bugs 1 and 2.
- The time of a frame with cameras stuck in those tangles, and in 65,000 shows with a pinned cable in a slanted bundle. None was slow.
- Three hours of small random moves, of circling, and of rolling beside 500 chairs, each of which took about 2 s or less. 20,000 rehearsals could be open at once.
